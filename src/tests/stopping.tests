// Once the program has stopped, nothing happens until she clears the warning. An Esc that's joined
// to the next key is here too. The other reasons are in typing_ahead, clicks and failed_saves.
import io
import tasks
import server/scenarios { main_host, read_file }
import ../helpers { charge_of, sample, sample_totals }
import ../journal
import ../main { with_bills }
import ../review { Decision }
import ./helpers/desk { Desk, four_charges }
import ./helpers/keys {
  Key, backspace, click, ctrl_c, ctrl_underscore, ctrl_z, down, escape, f1, page_down, paste,
  press_button, typed, up,
}
import ./helpers/machine {
  fill_disk, press, remove_review, sample_groups, saved_steps, screen_of, start, start_with_groups,
  stopped, type_each,
}

test "the screen says that a key was ignored whatever is typed behind it, until she presses Esc"
    with journal {
  var desk = four_charges()
  screen = desk.press_at_once("ee" + each("", "nLaunch\r", "v", "b", "u", "ue"))
  expect screen.contains("A key was ignored")
  expect desk.press_at_once(down) == screen
  expect not desk.press_at_once(escape).contains("ignored")
}

test "the keys behind an ignored e leave the earlier step as it was" with scenarios {
  (behind, later) = each(("u", ""), ("nwhy\r", ""), (escape, "u"))
  with_bills(sample, () => {
    session = start_with_groups(1)
    shown = type_each(session, [down + "e" + behind, later])
    expect saved_steps() == sample_groups[..1] and shown.contains(stopped)

    expect type_each(session, [escape, "e"]).contains("Unexplained +16,083.58")
    expect saved_steps()[1] == ("Fall in analytics / storage / us-east", "-15,120.00", "Expected")
  })
}

test "the keys behind an ignored Enter don't go into the owner's name" with scenarios {
  with_bills(sample, () => {
    session = start(sample_totals)
    shown = type_each(session, [down + "oKim\rnwhy?", "\r"])
    expect saved_steps().is_empty() and shown.contains(stopped)

    _ = type_each(session, [escape, "\r"])
    expect saved_steps() == [("Rise in service compute", "+30,091.30", "Sent to Kim")]
  })
}

// The ways to make the program stop, with keys that are typed together on a review of two steps.
table Slip           | keys: Text                  | is_disk_full: Bool {
  unseen_group       | down + "e"                  | false
  unseen_cause       | "ce"                        | false
  last_row           | page_down + page_down + "e" | false
  unseen_owner       | down + "oKim\r"             | false
  joined_escape      | escape + "n"                | false
  joined_in_question | "oKim" + escape + "n"       | false
  moved_row          | "c" + press_button(9)       | false
  unsaved_group      | "e"                         | true
  unsaved_owner      | "oKim\r"                    | true
  unsaved_note       | "n more\r"                  | true
  unsaved_undo       | "u"                         | true
  unsaved_reopening  | "v" + up + "u"              | true
}

// Returns the screen at the warning, after Esc and after Enter, and what's saved at each.
fn after_slip(slip: Slip, behind: Str, later: Str) -> List<(Text, Text?)> {
  remove_review()
  session = start_with_groups(2)
  if slip.is_disk_full { fill_disk() }
  _ = type_each(session, [slip.keys + behind])
  main_host().edit_disk(disk => { disk.free_bytes = Int.max_value() })
  outcomes =
    [later, escape, "\r"].map(keys => (type_each(session, [keys]), read_file("review.json")))

  session.signal(:kill)
  outcomes
}

test "once it has stopped, nothing does anything until she presses Esc with the warning in sight" (
  slip: Slip,
  behind: [Key; 5],
  later: [Key; 5],
) with scenarios {
  with_bills(sample, () => {
    outcomes = after_slip(slip, typed(behind), typed(later.filter(key => key is not :escape)))
    expect outcomes == after_slip(slip, "", "")
    expect outcomes[0].0.contains(stopped) and not outcomes[1].0.contains(stopped)
  })
}

test "the wheel doesn't move a list while it's stopped" with scenarios {
  with_bills(sample, () => {
    expect after_slip(:last_row, Key.wheel.text, Key.wheel.text) == after_slip(:last_row, "", "")
  })
}

test "an Esc that was pressed at one warning doesn't clear the next" with scenarios {
  with_bills(sample, () => {
    session = start_with_groups(1)
    shown = type_each(session, [down + "e", escape + paste("text") + "ce" + escape, "u"])
    expect shown.contains("causes") and shown.contains(stopped)
    expect saved_steps() == sample_groups[..1]
  })
}

test "an Esc that's typed ahead doesn't clear the warning when a click comes just behind it"
    with scenarios {
  with_bills(sample, () => {
    session = start_with_groups(1)
    session.type_text(down + "e" + escape)
    _ = tasks.sleep(20ms)
    expect screen_of(session).contains(stopped)
    expect type_each(session, [click(9), "u"]).contains(stopped)
    expect saved_steps() == sample_groups[..1]
  })
}

test "a warning can be cleared when it looks just like the one before it" with scenarios {
  with_bills(sample, () => {
    session = start_with_groups(1)
    first = type_each(session, [escape + "n"])
    expect type_each(session, [escape + escape + "n"]) == first and first.contains(stopped)
    expect not type_each(session, [escape]).contains(stopped)
  })
}

test "the warning is in sight on a screen that's too small for the rest" with scenarios {
  with_bills(sample, () => {
    session = start(sample_totals)
    session.resize(80, 8)
    _ = type_each(session, [""])
    shown = type_each(session, [each(down + "e", down + "o\r" + escape + "n")])
    expect shown.contains("A key was ignored") and shown.contains(stopped)
  })
}

test "however long the labels and the warning are, the screen says how to go on" with journal {
  name = "lengthy ".repeat(60)
  var desk = Desk([charge_of("{name}/{name}/{name}", 999_999_999_999_00, 5_00)])
  _ = desk.press(each("", "c", "o", "ev"))
  desk.app.stop_for(:not_saved("Not done: {name}"))
  screen = desk.press("")
  expect screen.contains("Not done: lengthy") and screen.contains("Press Esc to go on")
}

test "Ctrl-C and Ctrl-Z work while it's stopped" with scenarios {
  with_bills(sample, () => {
    session = start(sample_totals)
    press(session, down + "e", stopped)
    written = session.terminal_output().size
    _ = type_each(session, [ctrl_z])
    expect session.terminal_output().size > written
    session.type_text(ctrl_c)
    expect session.wait_for_exit(5s) == 130
  })
}

test "Ctrl-C prints no warning for a key that was ignored" with scenarios {
  with_bills(sample, () => {
    session = start(sample_totals)
    press(session, down + "e", stopped)
    session.type_text(ctrl_c)
    expect session.wait_for_exit(5s) == 130
    expect screen_of(session).is_blank() and read_file("review.json") is none
  })
}

test "an Esc that's joined to the next key doesn't let a note's letters empty the bridge"
    with scenarios {
  with_bills(sample, () => {
    session = start_with_groups(3)
    shown = type_each(session, ["v", up, up, "u" + escape + "n", "usual", "\r"])
    expect saved_steps() == sample_groups[1..3]
    expect shown.contains(stopped) and shown.contains("Unexplained +37,174.28")

    cleared = type_each(session, [escape])
    expect cleared.contains("╭ Bridge") and not cleared.contains(stopped)
    _ = type_each(session, [escape, "n", " usual", "\r"])
    expect saved_steps().map(step => step.2) == ["Expected: two", "Expected: three usual"]
  })
}

test "an Esc that's joined to the next key doesn't turn a note into an owner" with scenarios {
  with_bills(sample, () => {
    session = start(sample_totals)
    shown = type_each(session, ["eo" + escape + "n", "launch", "\r"])
    expect saved_steps() == [("Rise in region us-east", "+31,510.00", "Expected")]
    expect shown.contains(stopped) and shown.contains("Expected +31,510.00   With owners 0.00")

    expect type_each(session, [escape]).contains("which owner?")
    expect not type_each(session, [escape]).contains("which owner?")
    noted = type_each(session, ["n", "one two", escape + "b", "X", "\r"])
    expect saved_steps()[0].2 == "Expected: one Xtwo" and not noted.contains(stopped)
  })
}

// Every ASCII key, one that isn't, an arrow, a function key, and a paste.
fn keys_to_try() -> List<Text> {
  List.filled_by(128, code => "{Char(u8(code))}") + ["ł", up, f1, paste("text") + "\r"]
}

// Settles a group and presses some keys, and then types each burst. Returns the screen, and the
// decisions along with what's in the question.
fn after_keys(earlier: Str, bursts: [Text]) -> (Text, (List<Decision>, Text)) {
  io.remove("review.json")
  var desk = four_charges()
  var screen = desk.press("enone two\r" + earlier)
  for keys in bursts { screen = desk.press_at_once(keys) }
  (screen, (desk.decisions(), desk.app.answer))
}

test "whatever is right behind an Esc, both keys count or the program stops" with journal {
  set_time_limit(120s)
  (earlier, key) = (each("", "b", "v", "n", "o"), each(keys_to_try()))
  hurried = after_keys(earlier, [escape + key + "u"])
  edits_text = earlier is "n" | "o" and ["b", "d", "f", backspace, ctrl_underscore].has(key)
  if edits_text {
    expect hurried.0.contains("and press Enter")
  } else if hurried.0.contains("Press Esc to go on") {
    expect hurried.1 == after_keys(earlier, []).1
  } else {
    expect hurried == after_keys(earlier, [escape, key, "u"])
  }
}
