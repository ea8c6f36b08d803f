// What the tests open a text with, and how they see what the writer gets. A test of the editor
// calls `open`, one that presses keys uses a Desk, and one of a wording calls `swapped`.
import extra/term_ui as ui
import extra/tui
import ./app { App }
import ./document { Document }
import ./editor { Editor }
import ./rewrite
import ./view
import ./warnings { Problem }
import ./wording

// The owner's handbook. A body below it begins at line 6.
const handbook = "# 1 Pay\n## 1.1 Rates\n## 1.2 Sick pay\n# 2 Leave\n## 2.1 Sickness\n"

// The same with only Pay, Rates and Leave. A body below it begins at line 4.
pub const short_handbook = "# 1 Pay\n## 1.1 Rates\n# 2 Leave\n"

pub const three_chapters = "# 1 Pay\n# 2 Leave\n# 3 Help\n"

// It would be changed if it were read as prose.
pub const file_name = "sec.1-staff.md"

// The ids of the handbook's sections. The first two hold for any text that begins as it does.
pub const pay = 0
pub const rates = 1
pub const sick_pay = 2
pub const leave = 3
pub const sickness = 4

// The section that a body adds to the handbook, if it has a numbered heading.
pub const added = 5

// Returns the id of a section in any other text, by how its title begins.
pub fn id_in(text: [u8], title: Str) -> Size {
  document = Document.read(text) catch _ { panic("the text can't be opened") }
  document.sections.find_where(section => section.title.starts_with(title))
    else panic("no section has that title")
}

pub const escape = "\x1b"
pub const clear = "\x15"
pub const backspace = "\x7f"
const home = "\x1b[H"

pub fn pick(options: [Str], choice: u8) -> Str { options[choice % options.size] }

pub fn open(text: [u8], name: Str? = none) -> Editor { Editor.new(Document.read(text, name)) }

pub fn saved(editor: Editor) -> List<u8> {
  rewrite.new_text(editor.document.value, editor.outline.value)
}

pub fn saved_text(editor: Editor) -> Text { saved(editor).utf8_lossy() }

// Returns what a save writes, without the lines that are sections' headings.
pub fn saved_body(editor: Editor) -> Text {
  saved_text(editor)
    .lines()
    .filter(line => line.trim_start_chars("#").bytes is not [' ', '0'..='9', ..])
    .join("\n")
}

pub fn saved_table(editor: Editor) -> Text {
  rewrite.number_table(editor.document.value, editor.outline.value)
}

// Returns the warnings in the words that the writer reads.
pub fn told(editor: Editor) -> List<Text> {
  editor.warnings.value.map(warning => wording.warning(editor, warning))
}

// The whole interface, with no terminal.
pub type Desk { pub app: App, pub session: ui.Session }

pub fn Desk.new(body: Str, above: Str = handbook) -> Desk { Desk.open("{above}{body}\n") }

pub fn Desk.open(text: [u8], screen: (Size, Size) = (100, 24)) -> Desk {
  Desk { app: App.new("staff.md", open(text, "staff.md")), session: ui.Session.new(screen) }
}

// Presses the keys, and returns the screen afterwards.
pub fn Desk.frame(edit self, keys: Str = "") -> tui.Frame {
  @session.send_keys(keys, uses_alt: false)
  @session.render((edit provider) => with ui.View = edit provider { view.show(edit @app) })
}

// The same, with just the screen's words.
pub fn Desk.shows(edit self, keys: Str = "") -> Text {
  @frame(keys).text().replace("\u{a0}", " ").words().list().join(" ")
}

pub fn Desk.press(edit self, keys: Str) { _ = @shows(keys) }

// Moves the cursor to a section in the outline, and then presses the keys.
pub fn Desk.at(edit self, id: Size, keys: Str) {
  position = @app.editor.numbering.position(id) else panic("that section is deleted")
  @press("{home}{"j".repeat(position)}{keys}")
}

pub fn Desk.swap(edit self) { @at(pay, "J") }

// Opens the list, presses the keys and leaves it again.
pub fn Desk.answer(edit self, keys: Str) { @press("w{keys}{escape}") }

// Points the warning at this position in the list at a section.
pub fn Desk.point(edit self, id: Size, warning: Size = 0) {
  @press("w{"j".repeat(warning)}t")
  @at(id, "\r{escape}")
}

pub fn Desk.replace(edit self, id: Size, successor: Size) {
  @at(id, "dt")
  @at(successor, "\r")
}

pub fn Desk.retitle(edit self, id: Size, title: Str) { @at(id, "e{clear}{title}\r") }

// Counts the places that are listed before a section is deleted.
pub fn Desk.listed_for(edit self, id: Size) -> Size? {
  @at(id, "d")
  count = @app.editor.referrers?.value.size
  @press("n")
  count
}

pub fn Desk.saved(self) -> List<u8> { saved(@app.editor) }

pub fn Desk.table(self) -> Text { saved_table(@app.editor) }

pub fn Desk.body(self) -> Text { saved_body(@app.editor) }

pub fn Desk.problems(self) -> List<Problem> {
  @app.editor.warnings.value.map(warning => warning.problem)
}

pub fn Desk.warned_lines(self) -> List<Size> {
  @app.editor.warnings.value.map(warning => warning.spot.line)
}

pub fn Desk.told(self) -> List<Text> { told(@app.editor) }

pub fn Desk.outcome(self) -> (Text, List<Problem>) { (@body(), @problems()) }

// What follows tries a body below the short handbook. It presses no keys, so it's quick enough for
// thousands of wordings.

// The body as it's saved, and the warnings with their lines.
pub data Outcome { body: Text, warnings: List<(Size, Problem)> = [] }

pub fn open_short(body: Str) -> Editor { open("{short_handbook}{body}\n", file_name) }

// Moves chapter 1 down, so that Pay is 2, Rates is 2.1 and Leave is 1.
pub fn open_swapped(body: Str) -> Editor {
  var editor = open_short(body)
  expect editor.step(:down)
  editor
}

pub fn proposing(section: Size, body: Str) -> Editor {
  var editor = open_short(body)
  editor.select(section)
  expect editor.propose_deletion()
  editor
}

fn outcome_between(editor: Editor, before: Str, after: Str) -> Outcome {
  text = saved_text(editor)
  expect text.starts_with(before) and text.ends_with(after)
  Outcome {
    body: text[before.size..text.size - after.size],
    warnings: editor.warnings.value.map(warning => (warning.spot.line, warning.problem)),
  }
}

pub fn unmoved(body: Str) -> Outcome { outcome_between(open_short(body), short_handbook, "\n") }

pub fn swapped(body: Str) -> Outcome {
  outcome_between(open_swapped(body), "# 1 Leave\n", "\n# 2 Pay\n## 2.1 Rates\n")
}

pub fn without_rates(body: Str) -> Outcome {
  var editor = proposing(rates, body)
  editor.confirm_deletion()
  outcome_between(editor, "# 1 Pay\n# 2 Leave\n", "\n")
}

// Returns the line of each place that's shown before a section is deleted.
pub fn listed_for(section: Size, body: Str) -> List<Size> {
  editor = proposing(section, body)
  (editor.referrers else panic("a deletion is proposed")).value.map(finding => finding.spot.line)
}
