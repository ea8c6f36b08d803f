import ./harness { Desk, three_chapters }

const down = "\x1b[B"

const handbook = """
  # 1 Pay
  A **shift** is eight hours. See section 2.1.
  # 2 Leave
  ## 2.1 Sickness
  If you miss a shift, see section 1.
  ## 2.2 Holidays
  # 3 Conduct
  """

fn frame_after(keys: Str, text: Str = handbook) -> tui.Frame {
  var desk = Desk.open(text)
  desk.frame(keys)
}

// Returns the words on the screen, with no borders or marks of open folds, and single spaces.
fn screen_after(keys: Str, text: Str = handbook) -> Text {
  frame_after(keys, text)
    .text()
    .replace("│", " ")
    .replace("▾", " ")
    .replace("\u{a0}", " ")
    .words()
    .list()
    .join(" ")
}

test "the screen shows the headings and none of the text" {
  expect screen_after("").contains("1 Pay 2 Leave 2.1 Sickness 2.2 Holidays 3 Conduct")
  expect not screen_after("").contains("eight hours")
}

test "letters and arrows select" {
  expect ui.highlighted_text(frame_after(each("jjjk", "kj{down}"))).contains("2.1 Sickness")
}

test "a moved section shows its old number" {
  screen = screen_after(each("jjjjK", "jjjj\x1b[1;2A"))
  expect screen.contains("1 Pay 2 Conduct was 3 3 Leave was 2 3.1 Sickness was 2.1")
  expect screen.contains("3 is now 2.")
}

test "sections are promoted and demoted" {
  expect screen_after("jjH").contains("2 Leave 2.1 Holidays was 2.2 3 Sickness was 2.1")
  expect screen_after("jL").contains("1 Pay 1.1 Leave was 2 1.1.1 Sickness was 2.1")
}

test "Shift with an arrow moves, demotes and promotes" {
  var desk = Desk.open("# 1 Pay\nSee section 3.\n# 2 Leave\n# 3 Help\n")
  desk.press("\x1b[1;2B\x1b[F\x1b[1;2C")
  expect desk.saved() == "# 1 Leave\n# 2 Pay\nSee section 2.1.\n## 2.1 Help\n".bytes
  desk.press("\x1b[1;2D")
  expect desk.saved() == "# 1 Leave\n# 2 Pay\nSee section 3.\n# 3 Help\n".bytes
}

test "q only leaves the choice of a section, and Ctrl-H erases in a title" {
  var desk = Desk.open(three_chapters)
  for keys in ["mjq", "dtjq"] {
    desk.press(keys)
    expect desk.app.mode is :browsing and not desk.app.has_unsaved_changes()
  }

  desk.press("e\x08\x08ension\r")
  expect desk.saved() == three_chapters.replace("Pay", "Pension").bytes
}

test "a refusal is explained until the next key" {
  expect screen_after("H").contains("top level already")
  expect not screen_after("Hj").contains("top level already")
}

test "a change of level alone counts as unsaved, until it's undone" {
  expect screen_after("jL").contains("(not saved)") and screen_after("jLq").contains("Quit anyway?")
  expect not screen_after("jLu").contains("(not saved)")
}

test "u undoes and r redoes" {
  expect not screen_after("Ju").contains("was") and screen_after("Jur").contains("2 Pay was 1")
}

test "a warning appears with the move that causes it" {
  expect screen_after("").contains("0 warnings")
  expect screen_after("J").contains(`§1.1: "shift" is now used ahead of its definition in §2`)
}

test "w quotes each warning, and Enter goes to its section" {
  expect screen_after("w").contains("There are no warnings.")
  expect screen_after("Jw").contains("line 5: If you miss a shift, see section 1.")
  expect ui.highlighted_text(frame_after("Jw\r")).contains("1.1 Sickness")
  expect ui.highlighted_text(frame_after("Jw\x1b")).contains("2 Pay")
}

test "each quote in the list marks the number that its warning is about" {
  screen = screen_after("Jw", "# 1 A\n## 1.1 B\n# 2 C\n  As in 1.1, it weighs 1.1\n[x](#??11-b)")
  expect screen.contains("line 4: As in »1.1«, it weighs 1.1 ")
  expect screen.contains("line 4: As in 1.1, it weighs »1.1« ")
  expect screen.contains("line 5: [x](#»??11«-b)")
}

test "d first shows what refers to a section and its subsections" {
  expect screen_after("jd").contains("1 place refers to it")
  expect screen_after("jd").contains("§1: refers to §2.1 line 2: …is eight hours. See section 2.1.")
  expect screen_after("jd").contains("It has 4 lines, with 2 subsections. Delete 2 Leave?")
  expect screen_after("d").contains(`§2.1: uses "shift", which is defined in §1`)
  expect screen_after("jd").contains("they have the old numbers")
  expect screen_after("jjjjd").contains("Nothing refers to it")
  expect screen_after("d", "# 1 A\n# Part II\n# 2 B").contains("line 2: # Part II goes too.")
}

test "only y deletes" {
  expect screen_after("jd{each("n", "\x1b", "d\rn")}").contains("1 Pay 2 Leave 2.1 Sickness")
  expect screen_after("jdy").contains("1 Pay 2 Conduct was 3")
  expect screen_after("jdy").contains("§1: refers to the deleted 2.1 Sickness")
}

test "a long list of referrers scrolls to its end" {
  text = "# 1 A\n# 2 B\n{"see section 1\n".repeat(99)}"
  expect screen_after("d", text).contains("99 places")
    and screen_after("d\x1b[F", text).contains("line 101:")
}

test "m takes a section to any place in one move" {
  expect screen_after("mjj").contains("1 Pay moving")
    and screen_after("mjj").contains("Where should 1 Pay go?")
  expect screen_after("mjja").contains("1.1 Sickness was 2.1 1.2 Pay was 1 1.3 Holidays")
  expect screen_after("mjjb").contains("1.1 Pay was 1 1.2 Sickness")
  expect screen_after("mjji").contains("1.1.1 Pay was 1")
  expect screen_after("jmji").contains("Choose a section outside")
  expect ui.highlighted_text(frame_after("mjj\x1b")).contains("1 Pay")
}

test "subsections can be folded away" {
  expect screen_after(each("jh", "jjhh", "z")).contains("1 Pay ▸ 2 Leave 3 Conduct")
  expect screen_after(each("jhl", "zz")).contains("2 Leave 2.1 Sickness")
  expect ui.highlighted_text(frame_after("jhj")).contains("3 Conduct")
}

test "a section that goes into a fold stays in sight" {
  expect ui.highlighted_text(frame_after("zjjL")).contains("2.3 Conduct")
}

test "whatever is pressed, a section leaves only when its deletion is confirmed" (
  choices: List<u8>,
) {
  var desk = Desk.open(handbook + each("", "\nsection 9, 2.1"), each((80, 24), (12, 5)))
  _ = desk.frame()
  for choice in choices.first_items(40) {
    events = desk.session.active_events()
    event = events[choice % events.size]
    (mode, count) = (desk.app.mode, desk.app.editor.outline.entries.size)
    desk.session.send_event(event)
    _ = desk.frame()
    if desk.app.editor.outline.entries.size < count and event is not :key(:char('r'), _) {
      expect (mode is :confirming_deletion(_) and event is :key(:char('y'), _))
        or (mode is :choosing_successor(_) and event is :key(:enter, _))
    }
  }
}

test "a section's unnumbered headings don't crowd out what refers to it" {
  screen = screen_after("d", "# 1 A\n{"# Part\n".repeat(24)}# 2 B\nsee section 1\n")
  expect screen.contains("line 27: see section 1") and screen.contains("21 others go as well.")
}

test "whatever the section holds, the list before its deletion has room for three places" (
  headings: u8,
  title_words: u8,
) {
  title = "word ".repeat(title_words % 20)
  text = "# 1 {title}\n{"# Part {title}\n".repeat(headings)}# 2 B\n{"see section 1\n".repeat(3)}"
  screen = screen_after("d", text)
  expect screen.count(": see section 1") == 3 and screen.contains("y yes")
}

test "a title is edited on one line, with the cursor at its end, however long it is" {
  expect screen_after("").contains("e edit title")
  typed = each("", " and é", " {"word ".repeat(40)}end")
  frame = frame_after("e{typed}\x1b[D\x1b[H\x01")
  (column, row) = frame.cursor else panic("the cursor is shown")
  before_cursor = frame.text().lines()[row].char_list()[..column].map(char => "{char}").join("")
  expect before_cursor.ends_with("Pay{typed}".last_bytes(20))
}

test "neither keys nor clicks choose another section while a title is edited" {
  screen = screen_after("e{each(down, "\t{down}", "\x1b[<0;8;3M\x1b[<0;8;3m")}s\r")
  expect screen.contains("1 Pays 2 Leave")
}
