// Settles references with the keys, as the owner does in her examples. Each is a body below the
// five headings of her handbook, and begins at line 6.
import extra/term_ui as ui
import ./app { App }
import ./document { Document }
import ./editor { Editor }
import ./rewrite
import ./view
import ./warnings { Problem }

const headings = "# 1 Pay\n## 1.1 Rates\n## 1.2 Sick pay\n# 2 Leave\n## 2.1 Sickness\n"

// The ids of the sections.
pub const pay = 0
pub const rates = 1
pub const sick_pay = 2
pub const leave = 3
pub const sickness = 4

pub const escape = "\x1b"
pub const clear = "\x15"
pub const backspace = "\x7f"
const home = "\x1b[H"

pub type Desk { pub app: App, session: ui.Session }

pub fn Desk.new(body: Str, above: Str = headings) -> Desk { Desk.open("{above}{body}\n") }

pub fn Desk.open(text: [u8]) -> Desk {
  app = App.new("staff.md", Editor.new(Document.read(text, "staff.md")))
  Desk { app, session: ui.Session.new((100, 24)) }
}

// Returns the words on the screen afterwards.
pub fn Desk.shows(edit self, keys: Str = "") -> Text {
  @session.send_keys(keys, uses_alt: false)
  frame = @session.render((edit provider) => with ui.View = edit provider { view.show(edit @app) })
  frame.text().replace("\u{a0}", " ").words().list().join(" ")
}

pub fn Desk.press(edit self, keys: Str) { _ = @shows(keys) }

// Moves the cursor to a section in the outline, and then presses the keys.
pub fn Desk.at(edit self, id: Size, keys: Str) {
  position = @app.editor.numbering.position(id) else panic("that section is deleted")
  @press("{home}{"j".repeat(position)}{keys}")
}

pub fn Desk.swap(edit self) { @at(pay, "J") }

// Opens the list, presses the keys and leaves it again.
pub fn Desk.answer(edit self, keys: Str) { @press("w{keys}{escape}") }

// Points the warning at this position in the list at a section.
pub fn Desk.point(edit self, id: Size, warning: Size = 0) {
  @press("w{"j".repeat(warning)}t")
  @at(id, "\r{escape}")
}

pub fn Desk.replace(edit self, id: Size, successor: Size) {
  @at(id, "dt")
  @at(successor, "\r")
}

pub fn Desk.retitle(edit self, id: Size, title: Str) { @at(id, "e{clear}{title}\r") }

// Counts the places that are listed before a section is deleted.
pub fn Desk.listed_for(edit self, id: Size) -> Size? {
  @at(id, "d")
  count = @app.editor.referrers?.value.size
  @press("n")
  count
}

pub fn Desk.saved(self) -> List<u8> {
  rewrite.new_text(@app.editor.document.value, @app.editor.outline.value)
}

pub fn Desk.table(self) -> Text {
  rewrite.number_table(@app.editor.document.value, @app.editor.outline.value)
}

// Returns what a save writes, without the lines that are sections' headings.
pub fn Desk.body(self) -> Text {
  @saved()
    .utf8_lossy()
    .lines()
    .filter(line => line.trim_start_chars("#").bytes is not [' ', '0'..='9', ..])
    .join("\n")
}

pub fn Desk.problems(self) -> List<Problem> {
  @app.editor.warnings.value.map(warning => warning.problem)
}

pub fn Desk.outcome(self) -> (Text, List<Problem>) { (@body(), @problems()) }

test "y and n tell two doubtful numbers apart, and are undone one at a time" {
  var desk = Desk("As in 1.2, it weighs 1.2 kg.")
  desk.swap()
  desk.answer("yn")
  expect desk.outcome() == ("As in 2.2, it weighs 1.2 kg.", []) and desk.listed_for(sick_pay) == 1

  desk.press("u")
  expect desk.outcome() == ("As in 2.2, it weighs 1.2 kg.", [:left_alone(sick_pay)])
  desk.press("u")
  expect desk.body() == "As in 1.2, it weighs 1.2 kg." and desk.problems().size == 2
  expect desk.saved().starts_with("# 1 Leave")
  desk.press("rr")
  expect desk.outcome() == ("As in 2.2, it weighs 1.2 kg.", [])
}

test "a confirmed number follows its section, and can be pointed elsewhere once that's deleted" {
  var desk = Desk("See clause 1.1.")
  desk.swap()
  desk.answer("y")
  desk.at(rates, "J")
  expect desk.outcome() == ("See clause 2.2.", [])
  desk.at(rates, "dy")
  expect desk.outcome() == ("See clause ??1.1.", [:target_deleted(rates)])
  desk.point(sickness)
  expect desk.outcome() == ("See clause 1.1.", [])
  desk.at(leave, "J")
  expect desk.outcome() == ("See clause 2.1.", [])
}

test "a number that no section had can be pointed at one" {
  var desk = Desk("See section 3.")
  expect desk.shows("wy").contains("y is only for a doubtful number")
  desk.press("tjj{escape}")
  expect desk.app.mode == :reading_warnings(0) and not desk.app.has_unsaved_changes()
  desk.press(escape)
  expect desk.outcome() == ("See section 3.", [:dangling])

  desk.point(sick_pay)
  expect desk.outcome() == ("See section 1.2.", [])
  desk.swap()
  expect desk.outcome() == ("See section 2.2.", [])
}

test "n is an unsaved change, and keeps a number as written when a section takes it" {
  var desk = Desk("See section 3.")
  desk.app.mark_saved()
  expect desk.shows("wn{each("", escape)}q").contains("Quit anyway?")
  desk.press("n")
  desk.at(rates, "H")
  expect desk.outcome() == ("See section 3.", []) and desk.listed_for(leave) == 0
}

test "n keeps a reference to a deleted section as it was in the file" {
  var desk = Desk("See section 1.1.")
  desk.at(rates, "dy")
  desk.answer("n")
  expect desk.outcome() == ("See section 1.1.", []) and desk.listed_for(sick_pay) == 0
}

test "a number that two sections had is in doubt until one of them is chosen" {
  var desk = Desk("See section 1, not clause 1.", "# 1 A\n# 1 B\n# 2 C\n")
  chosen = each(0, 1)
  desk.point(chosen)
  expect desk.outcome() == ("See section {chosen + 1}, not clause 1.", [])
  desk.at(0, "J")
  desk.answer("y")
  expect desk.outcome() == ("See section {2 - chosen}, not clause 2.", [:shared_number(0)])
}

test "a number that was marked in an earlier session loses its mark, and never has two" {
  var desk = Desk("See section ??1.3.")
  desk.point(rates)
  expect desk.outcome() == ("See section 1.1.", [])
  desk.at(rates, "dy")
  expect desk.outcome() == ("See section ??1.3.", [:target_deleted(rates)])
}

test "after an answer the next warning is selected, and undo selects the one that it brings back" {
  var desk = Desk("clause 1.1\nclause 1.2\nclause 1\nclause 2")
  desk.at(rates, "J")
  desk.swap()
  expect desk.problems() == [pay, leave, rates, sick_pay].map(id => Problem.left_alone(id))
  desk.press("wjyuny")
  expect desk.problems() == [pay, sick_pay].map(id => Problem.left_alone(id))
  desk.press("yurn")
  expect desk.outcome() == ("clause 2.2\nclause 2.1\nclause 1\nclause 2", [])

  // The empty list takes any key.
  expect desk.shows("ytn\r").contains("0 warnings") and desk.app.mode == :reading_warnings(0)
}

test "the list shows its keys, and says why one doesn't apply" {
  var desk = Desk("[x](#nowhere)")
  expect desk.shows("w").contains("y it means that section t point it at a section n it isn't")
  expect desk.shows(each("y", "t", "n")).contains("This warning takes no answer")
  expect desk.app.mode == :reading_warnings(0) and not desk.app.has_unsaved_changes()
}

test "a number stays counted within its chapter while its section is directly in that" {
  var desk = Desk("See section 2 of chapter 1.")
  desk.at(sick_pay, "K")
  desk.answer("y")
  expect desk.outcome() == ("See section 1 of chapter 1.", [])
  desk.at(sick_pay, "m")
  desk.at(sickness, "a")
  expect desk.outcome() == ("See section 2.2 of chapter 1.", [:written_whole(sick_pay)])
  expect desk.shows("wynt").contains("written whole, since §2.2 isn't directly in the chapter")

  desk.press("{escape}uuu")
  desk.swap()
  desk.answer("y")
  expect desk.outcome() == ("See section 2 of chapter 2.", [])
  desk.at(sick_pay, "L")
  expect desk.outcome() == ("See section 2.1.1 of chapter 2.", [:written_whole(sick_pay)])
}

test "it goes by what its chapter's number means, through any answers" {
  body = "### In chapter C, section S\n[x](#in-chapter-C-section-A)"
  var desk = Desk(body.replace("C", "1").replace("S", "2").replace("A", "2"))
  desk.at(pay, "dy")
  desk.point(sickness, warning: 2)
  expect desk.body() == body.replace("C", "??1").replace("S", "1.1").replace("A", "11")
  desk.point(leave)
  expect desk.outcome() == (body.replace("C", "1").replace("S", "1").replace("A", "1"), [])
  desk.press("u")
  desk.answer("n")
  expect desk.outcome()
    == (body.replace("C", "1").replace("S", "1.1").replace("A", "11"), [:written_whole(sickness)])
}

test "it's still counted within its chapter when it's answered a second time" {
  var desk = Desk("See section 2 of chapter 1.")
  desk.at(sick_pay, "dy")
  desk.answer("y")
  expect desk.outcome() == ("See section ??2 of chapter 1.", [:target_deleted(sick_pay)])
  desk.point(rates)
  expect desk.outcome() == ("See section 1 of chapter 1.", [])
}
