// What a terminal sends for each key, paste and click that the tests make.

pub const up = "\x1b[A"
pub const down = "\x1b[B"
pub const home = "\x1b[H"
pub const end = "\x1b[F"
pub const page_down = "\x1b[6~"
pub const f1 = "\x1bOP"
pub const escape = "\x1b"
pub const backspace = "\x7f"
pub const ctrl_c = "\x03"
pub const ctrl_u = "\x15"
pub const ctrl_z = "\x1a"
pub const ctrl_underscore = "\x1f"

pub fn paste(text: Str) -> Text { "\x1b[200~{text}\x1b[201~" }

// Lines count from 1 at the top of the screen.
pub fn press_button(line: Int) -> Text { "\x1b[<0;10;{line}M" }

pub fn click(line: Int) -> Text { press_button(line) + "\x1b[<0;10;{line}m" }

// One notch down, over the list.
pub fn wheel(column: Int = 10) -> Text { "\x1b[<65;{column};9M" }

// For generated tests. One that can't take them all narrows this with a `where`.
pub table Key | text: Text {
  expected    | "e"
  owner       | "o"
  send_to_ann | "oAnn\r"
  note        | "n"
  undo        | "u"
  finer       | "b"
  regroup     | "g"
  causes      | "c"
  bridge      | "v"
  quit        | "q"
  enter       | "\r"
  escape      | escape
  backspace   | backspace
  clear_line  | ctrl_u
  up          | up
  down        | down
  end         | end
  alt_b       | escape + "b"
  paste       | paste("text")
  click       | click(9)
  wheel       | (wheel(10) + wheel(15)).repeat(2)
}

// These work on the queue, and never leave it or open a question.
pub type QueueKey = Key
  where it is :expected | :send_to_ann | :undo | :finer | :regroup | :causes | :up | :down | :escape

pub fn typed(keys: [Key]) -> Text { keys.map(key => key.text).join("") }
