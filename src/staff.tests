// The owner's examples. Each is a body below the four headings of her staff handbook.
import ./document { Document }
import ./editor { Editor }
import ./rewrite
import ./wording

const headings = "# 1 Pay\n## 1.1 Rates\n## 1.2 Payday\n# 2 Leave\n"

// The positions of the sections before any change.
const pay = 0
const rates = 1
const payday = 2

fn open(body: Str) -> Editor { Editor.new(Document.read("{headings}{body}\n")) }

fn moved_down(section: Size, take editor: Editor) -> Editor {
  editor.select(section)
  expect editor.step(:down)
  editor
}

fn saved(editor: Editor) -> Text {
  rewrite.new_text(editor.document.value, editor.outline.value).utf8_lossy()
}

fn swapped_with(body: Str) -> Text { "# 1 Leave\n{body}\n# 2 Pay\n## 2.1 Rates\n## 2.2 Payday\n" }

fn told(editor: Editor) -> List<Text> {
  editor.warnings.value.map(warning => wording.warning(editor, warning))
}

fn left_alone(home: Str, old_name: Str) -> Text {
  "§{home}: a number is left as it is, but may mean the old {old_name}"
}

fn places_listed(section: Size, take editor: Editor) -> Size? {
  editor.select(section)
  expect editor.propose_deletion()
  editor.referrers?.value.size
}

test "section 2 of chapter 1 is left as it is, and may mean 1.2" {
  body = "See section 2 of chapter 1. See chapter 1, section 1."
  expect saved(open(body)) == "{headings}{body}\n" and told(open(body)).is_empty()

  swapped = moved_down(pay, open(body))
  expect saved(swapped) == swapped_with("See section 2 of chapter 2. See chapter 2, section 1.")
  expect told(swapped) == [left_alone("1", "1.2 Payday"), left_alone("1", "1.1 Rates")]

  reordered = moved_down(rates, open(body))
  expect saved(reordered).ends_with("\n{body}\n")
  expect told(reordered) == [left_alone("2", "1.2 Payday"), left_alone("2", "1.1 Rates")]
  expect places_listed(payday, open(body)) == 1
}

test "a number with a dot, or one that's only near a chapter, follows its section" {
  swapped = moved_down(pay, open("See section 1.2 of chapter 1. See chapter 1 and section 2."))
  expect saved(swapped)
    == swapped_with("See section 2.2 of chapter 2. See chapter 2 and section 1.")
  expect told(swapped).is_empty()
}

test "a comment in front matter isn't a chapter" {
  front = "---\ntitle: Staff\n# 1 is a draft\n---\n"
  text = "{front}{headings}See section 1.\n"
  editor = Editor.new(Document.read(text))
  expect editor.outline.entries.size == 4 and saved(editor) == text

  swapped = moved_down(pay, editor)
  expect saved(swapped) == front + swapped_with("See section 2.") and told(swapped).is_empty()
}

test "the labels of an HTML link and of a link by name are repaired" {
  body = "<a href=\"#11-rates\">1.1 Rates</a> and [1 Pay][p]\n\n[p]: #1-pay"
  swapped = moved_down(pay, open(body))
  expect saved(swapped)
    == swapped_with("<a href=\"#21-rates\">2.1 Rates</a> and [2 Pay][p]\n\n[p]: #2-pay")
  expect told(swapped).is_empty()

  var editor = open(body)
  editor.select(rates)
  expect editor.propose_deletion()
  editor.confirm_deletion()
  expect saved(editor).contains("\n<a href=\"#??11-rates\">??1.1 Rates</a> and [1 Pay][p]\n")
  expect told(editor) == ["§2: refers to the deleted 1.1 Rates"]
}

test "seconds aren't a section" {
  swapped = moved_down(pay, open("Stir 30 sec 2 times."))
  expect saved(swapped) == swapped_with("Stir 30 sec 2 times.")
  expect told(swapped) == [left_alone("1", "2 Leave")]
}

test "a reference is read through a tag for bold, and through a space that's written as a number" {
  body = "Stir 30 sec 2 times. See section <b>1</b>. See section&#160;1."
  swapped = moved_down(pay, open(body))
  expect saved(swapped)
    == swapped_with("Stir 30 sec 2 times. See section <b>2</b>. See section&#160;2.")
  expect told(swapped) == [left_alone("1", "2 Leave")]
}
