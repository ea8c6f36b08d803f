// Tries a piece of text in a small handbook, and says what the writer gets. The piece is the body
// of chapter 2, and begins at line 4.
import ./document { Document }
import ./editor { Editor }
import ./rewrite
import ./warnings { Problem }

// The ids of the sections, which are also their positions before any change.
pub const pay = 0
pub const rates = 1
pub const leave = 2

// It would be changed if it were read as prose.
pub const file_name = "sec.1-staff.md"

// The piece as it's saved, and the warnings with their lines.
pub data Outcome { body: Text, warnings: List<(Size, Problem)> = [] }

fn open(body: Str) -> Editor {
  Editor.new(Document.read("# 1 Pay\n## 1.1 Rates\n# 2 Leave\n{body}\n", file_name))
}

fn outcome(editor: Editor, before: Str, after: Str) -> Outcome {
  text = rewrite.new_text(editor.document.value, editor.outline.value).utf8_lossy()
  expect text.starts_with(before) and text.ends_with(after)
  Outcome {
    body: text[before.size..text.size - after.size],
    warnings: editor.warnings.value.map(warning => (warning.spot.line, warning.problem)),
  }
}

pub fn unmoved(body: Str) -> Outcome {
  outcome(open(body), "# 1 Pay\n## 1.1 Rates\n# 2 Leave\n", "\n")
}

// Moves chapter 1 down, so that Pay is 2, Rates is 2.1 and Leave is 1.
pub fn swapped(body: Str) -> Outcome {
  var editor = open(body)
  expect editor.step(:down)
  outcome(editor, "# 1 Leave\n", "\n# 2 Pay\n## 2.1 Rates\n")
}

fn proposing(section: Size, body: Str) -> Editor {
  var editor = open(body)
  editor.select(section)
  expect editor.propose_deletion()
  editor
}

// Returns the line of each place that's shown before a section is deleted.
pub fn listed_for(section: Size, body: Str) -> List<Size> {
  editor = proposing(section, body)
  (editor.referrers else panic("a deletion is proposed")).value.map(link => link.spot.line)
}

pub fn without_rates(body: Str) -> Outcome {
  var editor = proposing(rates, body)
  editor.confirm_deletion()
  outcome(editor, "# 1 Pay\n# 2 Leave\n", "\n")
}
