// Runs the view, and tells the app what was on the screen when each key was pressed.
//
// A key waits in the terminal while the program is busy, so by the time that it's read, a later
// frame may be up. To tell, whatever is waiting is read just before each frame is drawn.
import screen_io { ScreenIo }
import tasks
import extra/term_ui as ui
import ./app { App }
import ./sight { Screen, Sight }
import ./view

const bytes_per_read = 4096
const longest_wait_in_key = 1s  // This is from tui.InputParser.next_timeout.

pub fn run_view(edit app: App) -> ui.Ending {
  drop_typed_ahead()
  var screen = Screen()
  with Typing = Backlog {}, ScreenIo = Watched {} {
    ui.run_without_undo(ui.Options {}, (edit provider) => with ui.View = edit provider {
      // The view is given all of the keys from one read before the next is made.
      if Typing.take_seen() is some(seen) { screen.expect_input(edit app, seen) }
      view.show(edit app, edit screen)
      Typing.prepare(screen.sight(app))
    })
  }
}

// The terminal keeps what's typed while the bills load, and those keys would act on groups that she
// hasn't seen.
fn drop_typed_ahead() {
  while tasks.limit_waits(20ms, () => ScreenIo.read(bytes_per_read)) is :bytes(_) {}
}

data Keys { bytes: List<u8>, seen: Sight }

type Backlog {
  // What the view's latest pass shows, and what the terminal does.
  prepared: Sight = Sight {},
  drawn: Sight = Sight {},
  // These have been read from the terminal, and not yet given to the view.
  waiting: Deque<Keys> = Deque(),
  // What went with the keys that were given last, until the app has been told.
  seen: Sight? = none,
}

shared port Typing = Backlog { prepare, mark_drawn, mark_hidden, add, take_keys, take_seen }

fn Backlog.prepare(edit self, take sight: Sight) { @prepared = sight }

fn Backlog.mark_drawn(edit self) { @drawn = @prepared }

fn Backlog.mark_hidden(edit self) { @drawn = Sight {} }

fn Backlog.add(edit self, take bytes: List<u8>) { @waiting.push_back(Keys { bytes, seen: @drawn }) }

// A key goes with the frame that was up at its first byte. So if the view has only the start of
// one, as it does after an Esc, it gets a byte at a time, and isn't told of a later frame.
fn Backlog.take_keys(edit self, max_bytes: Size, is_mid_key: Bool) -> List<u8>? {
  var keys = try @waiting.pop_front()
  size = if is_mid_key { 1 } else { max_bytes }
  if keys.bytes.size > size {
    @waiting.push_front(Keys { bytes: keys.bytes.split_off(size), seen: keys.seen })
  }

  if not is_mid_key { @seen = keys.seen }
  keys.bytes
}

fn Backlog.take_seen(edit self) -> Sight? { @seen.take() }

// The terminal, with all of its keys passing through the backlog.
type Watched {}

Watched is ScreenIo {
  forward size, palette, is_full_screen, hold, release, write, wait_for_resize

  fn read(self, max_bytes: Size) -> ScreenIo.read {
    // The view has no timers, so it only limits this wait for the rest of a key.
    is_mid_key = tasks.deadline_left() <= longest_wait_in_key
    loop {
      if Typing.take_keys(max_bytes, is_mid_key) is some(bytes) { return :bytes(bytes) }
      outcome = ScreenIo.read(max_bytes)
      :bytes(typed) = outcome else return outcome
      Typing.add(typed)
    }
  }

  fn draw(self, text: Str) -> ScreenIo.draw {
    // The reading starts first, and goes on for as long as the terminal holds the frame up. Doing
    // it after the frame would also catch a key that was pressed in answer to it.
    outcome = tasks.cancel_when(() => ScreenIo.draw(text), read_until_canceled)
    if outcome is :done { Typing.mark_drawn() }
    outcome
  }

  fn suspend(self) -> ScreenIo.suspend {
    Typing.mark_hidden()
    ScreenIo.suspend()
  }
}

fn read_until_canceled() {
  loop {
    match ScreenIo.read(bytes_per_read) {
      :bytes(typed) => Typing.add(typed)
      :timed_out | :canceled => return
      // These mustn't cancel the frame. The view's own read will find that the input has ended.
      :closed | :malformed => {
        _ = tasks.sleep(forever)
        return
      }
    }
  }
}
