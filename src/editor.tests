import ./harness { open, saved }
import ./wording

fn sample() -> Editor { open("# 1 A\n**pay**\n# 2 B\npay\n## 2.1 C\n# 3 D\npay\n") }

fn order(editor: Editor) -> List<SectionId> { editor.outline.entries.map(entry => entry.id) }

test "the selection goes with the section, and the newest warning comes first" {
  var editor = sample()
  expect editor.step(:down) and editor.selected == 2 and order(editor) == [1, 2, 0, 3]
  expect editor.step(:down) and editor.warnings.value.map(warning => warning.spot.line) == [7, 4]
  expect not editor.step(:down) and editor.selected_section().title == "A"
}

test "changes can be undone and redone, until there's a new one" {
  var editor = sample()
  expect not editor.undo() and editor.step(:down)
  expect editor.undo() and order(editor) == [0, 1, 2, 3] and editor.warnings.value.is_empty()
  expect editor.redo() and order(editor) == [1, 2, 0, 3] and not editor.redo()
  expect editor.undo() and editor.step(:down) and not editor.redo()
}

test "a deletion is proposed first, and can be undone" {
  var editor = sample()
  expect editor.propose_deletion() and editor.referrers?.value.size == 2 and order(editor).size == 4
  editor.confirm_deletion()
  expect order(editor) == [1, 2, 3] and editor.referrers is none and editor.warnings.value.size == 2
  expect editor.undo() and order(editor) == [0, 1, 2, 3]
}

test "the last branch can't be deleted" {
  var editor = open("# 1 A\n## 1.1 B")
  expect not editor.propose_deletion()
}

// The first chapter's heading is followed by any pieces.
fn jumble(choices: [u8]) -> Text { "{each("# 1 A", "---\n# 1 A")}{pieces_of(choices)}\n# 3 B\n" }

fn pieces_of(choices: [u8]) -> Text {
  lines = ["\n# 2 A", "\n## 1.1 ", "\n### ", "\n# ", "\n", "\n\n", "    ", "```", "<!--", "-->"]
  marks = ["[", "]", "](", ")", "]:", "[^", "\\", "<a id=", "<a href=", ">", "</a>", "\"", "\{#"]
  links = ["#1-a", "#2-a-1", "#a", "#??", "%31", "[1]: #1-a", "[section 1]", "[1 A](#1-a)"]
  numbers = ["1", "1.1", "2. ", "-", "section ", "sections ", " to ", " and ", "(", "§"]
  words = [" ", "**", "_", "&a;", "é", "a"]
  others = ["\n---\n", "<b", "</b>", "&#160;", "a.md#1-a", " of chapter ", "chapter ", "[1][1]"]
  ids = ["\{#r-1.1}", "#r-1.1", "<a id=1-1>", "#1-1"]
  pieces = lines[..] + marks[..] + links[..] + numbers[..] + words[..] + others[..] + ids[..]
  choices.map(choice => pieces[choice % pieces.size]).join("")
}

test "any pieces of Markdown can be opened, moved, deleted, described and saved" (
  choices: List<u8>,
) {
  text = jumble(choices)
  var editor = open(text, "a.md") catch _ { return }
  _ = editor.step(each(Step.down, Step.demote))
  if editor.propose_deletion() {
    for finding in editor.referrers?.value else [] { _ = wording.referrer(editor, finding) }
    if each(true, false) { editor.confirm_deletion() }
  }

  for warning in editor.warnings.value {
    _ = wording.warning(editor, warning) + wording.quote(editor.document.value, warning.spot)
  }

  // If nothing is deleted, only marks and numbers come and go.
  if editor.outline.entries.size == editor.document.sections.size {
    expect without_numbers(saved(editor)) == without_numbers(text)
  }
}

fn without_numbers(text: [u8]) -> List<u8> {
  text.filter(byte => not byte.is_digit() and byte is not '#' | '.' | '-' | '_' | '?').sorted()
}

type Replies = List<(u8, u8)> where it.size <= 6

test "any warnings about them can be answered, and undo brings back the same bytes" (
  choices: List<u8>,
  replies: Replies,
) {
  // The pieces come after the first chapter, so that they outlive it.
  text = "# 1 A\n## 1.1\n# 2 C\n# 4 D {jumble(choices).cut_text("# 1 A").1 else ""}"
  var editor = open(text, "a.md") catch _ { return }
  unchanged = saved(editor)
  expect editor.propose_deletion()
  if each(true, false) { editor.confirm_deletion() } else { expect editor.confirm_deletion_for(2) }

  for (index, key) in replies {
    if editor.warnings.value.is_empty() { break }
    reply: Reply = [Reply.confirm, :dismiss, :point_at(2), :point_at(3)][key % 4]
    _ = editor.answer(index % editor.warnings.value.size, reply)
    _ = saved(editor)
    for warning in editor.warnings.value {
      _ = wording.warning(editor, warning) + wording.quote(editor.document.value, warning.spot)
    }
  }

  while editor.undo() {}
  expect saved(editor) == unchanged
}

type Few = List<u8> where it.size <= 8
type Edits = List<(u8, Few, Step)> where it.size <= 4

// A number may lose its leading zeros, or get a mark, and a link's anchor may get the new title.
fn plain_words(title: Str) -> List<u8> {
  title.cut('#').0.bytes.filter(byte => not byte.is_digit() and byte is not '.' | '?')
}

test "any pieces can be erased from a title or added to it, and no section moves for that" (
  choices: List<u8>,
  edits: Edits,
) {
  text = "# 1 C\n## 1.1\n# 2 D{pieces_of(choices)}\n# 3 B\n"
  var editor = open(text, "a.md") catch _ { return }
  unchanged = saved(editor)
  editor.select(2)
  for (erased, added, step) in edits {
    was = editor.selected_heading().title()
    title = was.first_bytes(max(was.size - erased % 8, 0)) + pieces_of(added).replace("\n", " ")
    (outline, numbers) = (editor.outline, saved_numbers(editor))
    if editor.retitle(title) catch _ { false } {
      expect editor.selected_section().title == title.trim()
      expect plain_words(editor.selected_heading().title()) == plain_words(title.trim())
    }

    expect editor.outline.entries == outline.entries and saved_numbers(editor) == numbers
    for warning in editor.warnings.value {
      _ = wording.warning(editor, warning) + wording.quote(editor.document.value, warning.spot)
    }

    _ = editor.step(step)
  }

  while editor.undo() {}
  expect saved(editor) == unchanged
}

// Lists the number and the level of each section that's found when the saved text is opened.
fn saved_numbers(editor: Editor) -> List<(Text, Size)>? {
  reopened = Document.read(saved(editor)) catch _ { return none }
  reopened.sections.map(section => (copy section.old_number, section.level))
}
