// main.tests types at the whole program. These cover what a simulated terminal doesn't do.
import ./app { Seen, Selection }
import ./helpers { charge_of, group_of }
import ./queue { Proposal }

shared type FakeTerminal { typed: Deque<List<u8>> = Deque() }

FakeTerminal is ScreenIo {
  forward size, palette, is_full_screen, hold, release, write

  fn read(edit self, _max_bytes: Size) -> ScreenIo.read {
    if @typed.pop_front() is some(bytes) { :bytes(bytes) } else { :closed }
  }

  fn draw(self, _text: Str) -> ScreenIo.draw { :done }

  fn wait_for_resize(self) -> ScreenIo.wait_for_resize { :resized }

  fn suspend(self) -> ScreenIo.suspend { :resumed }
}

with ScreenIo = FakeTerminal {}, Typing = Backlog {}

fn sight_of(team: Str) -> Sight {
  proposal = Proposal { group: group_of(:rise, team), count: 1, weight: 1 }
  selected = Selection { proposal, charges: Frozen.of([charge_of("{team}/dns/us", 1)]) }
  Sight { seen: Seen { selected } }
}

fn type_keys(keys: Str) { ScreenIo.typed.push_back(copy keys.bytes) }

fn draw(team: Str) {
  Typing.prepare(sight_of(team))
  with ScreenIo = Watched {} { _ = ScreenIo.draw(team) }
}

fn next_keys(max_bytes: Size) -> (Text, Sight?) {
  :bytes(bytes) = (with ScreenIo = Watched {} { ScreenIo.read(max_bytes) }) else return ("", none)
  (bytes.utf8_lossy(), Typing.take_seen())
}

test "keys come in order, each with the frame that was up, however few are read at a time" {
  for (team, keys) in [("web", "abc"), ("ads", "d"), ("ops", "e")] {
    draw(team)
    type_keys(keys)
  }

  for (keys, team) in [("ab", "web"), ("c", "web"), ("d", "ads"), ("e", "ops")] {
    expect next_keys(2) == (keys, sight_of(team))
  }
}

test "a frame that couldn't be drawn hasn't been seen" {
  draw("web")
  ScreenIo.draw.answer_next(:canceled)
  draw("ads")
  type_keys("e")
  expect next_keys(1) == ("e", sight_of("web"))
}

test "nothing is on the screen from Ctrl-Z until it's drawn again" {
  draw("web")
  with ScreenIo = Watched {} { _ = ScreenIo.suspend() }
  type_keys("e")
  draw("web")
  expect next_keys(1) == ("e", Sight {})
}
