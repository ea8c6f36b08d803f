import ./rewrite
import ./wording

fn sample() -> Editor {
  Editor.new(Document.read("# 1 A\n**pay**\n# 2 B\npay\n## 2.1 C\n# 3 D\npay\n"))
}

fn order(editor: Editor) -> List<SectionId> { editor.outline.entries.map(entry => entry.id) }

test "the selection goes with the section, and the newest warning comes first" {
  var editor = sample()
  expect editor.step(:down) and editor.selected == 2 and order(editor) == [1, 2, 0, 3]
  expect editor.step(:down) and editor.warnings.value.map(warning => warning.spot.line) == [7, 4]
  expect not editor.step(:down) and editor.selected_section().title == "A"
}

test "changes can be undone and redone, until there's a new one" {
  var editor = sample()
  expect not editor.undo() and editor.step(:down)
  expect editor.undo() and order(editor) == [0, 1, 2, 3] and editor.warnings.value.is_empty()
  expect editor.redo() and order(editor) == [1, 2, 0, 3] and not editor.redo()
  expect editor.undo() and editor.step(:down) and not editor.redo()
}

test "a deletion is proposed first, and can be undone" {
  var editor = sample()
  expect editor.propose_deletion() and editor.referrers?.value.size == 2 and order(editor).size == 4
  editor.confirm_deletion()
  expect order(editor) == [1, 2, 3] and editor.referrers is none and editor.warnings.value.size == 2
  expect editor.undo() and order(editor) == [0, 1, 2, 3]
}

test "the last branch can't be deleted" {
  var editor = Editor.new(Document.read("# 1 A\n## 1.1 B"))
  expect not editor.propose_deletion()
}

test "any pieces of Markdown can be opened, moved, deleted, described and saved" (
  choices: List<u8>,
) {
  lines = ["\n# 2 A", "\n## 1.1 ", "\n### ", "\n# ", "\n", "\n\n", "    ", "```", "<!--", "-->"]
  marks = ["[", "]", "](", ")", "]:", "[^", "\\", "<a id=", "<a href=", ">", "</a>", "\"", "\{#"]
  links = ["#1-a", "#2-a-1", "#a", "#??", "%31", "[1]: #1-a", "[section 1]", "[1 A](#1-a)"]
  numbers = ["1", "1.1", "2. ", "-", "section ", "sections ", " to ", " and ", "(", "§"]
  words = [" ", "**", "_", "&a;", "é", "a"]
  others = ["\n---\n", "<b", "</b>", "&#160;", "a.md#1-a", " of chapter ", "chapter ", "[1][1]"]
  pieces = lines[..] + marks[..] + links[..] + numbers[..] + words[..] + others[..]
  start = each("# 1 A", "---\n# 1 A")
  text = start + choices.map(choice => pieces[choice % pieces.size]).join("") + "\n# 3 B\n"
  var editor = Editor.new(Document.read(text, "a.md") catch _ { return })
  _ = editor.step(each(Step.down, Step.demote))
  if editor.propose_deletion() {
    for link in editor.referrers?.value else [] { _ = wording.referrer(editor, link) }
    if each(true, false) { editor.confirm_deletion() }
  }

  for warning in editor.warnings.value {
    _ = wording.warning(editor, warning) + wording.quote(editor.document.value, warning.spot)
  }

  // If nothing is deleted, only marks and numbers come and go.
  saved = rewrite.new_text(editor.document.value, editor.outline.value)
  if editor.outline.entries.size == editor.document.sections.size {
    expect without_numbers(saved) == without_numbers(text)
  }
}

fn without_numbers(text: [u8]) -> List<u8> {
  text.filter(byte => not byte.is_digit() and byte is not '#' | '.' | '-' | '_' | '?').sorted()
}
