// Why the program stops, and what it says then. App has the rule that nothing changes until she has
// seen that, and input.stet holds back her keys and clicks.

pub type Mishap = unseen_group | joined_escape | moved_row | not_saved(warning: Text)

pub fn Mishap.warning(self) -> Text {
  match self {
    :unseen_group =>
      "A key was ignored: it would have settled a group that wasn't drawn as selected."
    :joined_escape => "A key was ignored: Esc with a key right behind it can't be told from Alt."
    :moved_row => "A click was ignored: the list had changed since it was drawn."
    :not_saved(warning) => warning
  }
}

// The program can't know what she meant by the keys behind one that didn't work, so it stops until
// she has seen why. Stops are numbered, so that the sight of one doesn't count for the next.
pub data Stop { number: Size, mishap: Mishap }
