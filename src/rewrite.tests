import ./outline { Step }

fn stepped(document: Document, start: Size, step: Step) -> Outline {
  before = document.original_outline()
  before.moved(start, before.place_after(start, step) else panic("that step is refused"))
}

fn after(text: Str, start: Size, step: Step) -> Text {
  document = Document.read(text)
  new_text(document, stepped(document, start, step)).utf8_lossy()
}

test "sections move with their text, between the front and the back" {
  expect after("Hello\n# 1. A\na\n## 1.1 B\nb\n# 2. C\nc\n# Index\n", 0, :down)
    == "Hello\n# 1. C\nc\n# 2. A\na\n## 2.1 B\nb\n# Index\n"
}

test "marks follow the depth, in unnumbered headings too" {
  shallow = "# Title\n## 1 A\n## 2 B\n### Example\n### 2.1 C\n"
  deep = "# Title\n## 1 A\n### 1.1 B\n#### Example\n#### 1.1.1 C\n"
  expect after(shallow, 1, :demote) == deep and after(deep, 1, :promote) == shallow
}

test "marks stop at six, and the numbers go on" {
  expect after("###### 1 A\n###### 2 B\n", 1, :demote) == "###### 1 A\n###### 1.1 B\n"
}

test "a last line with no line break isn't joined to a heading" {
  expect after("# 1 A\na\n# 2 B\nb", 0, :down) == "# 1 B\nb\n# 2 A\na"
  expect after("# 1 A\r\na\r\n# 2 B", 0, :down) == "# 1 B\r\n# 2 A\r\na"
}

test "bytes that aren't UTF-8, a byte-order mark and odd spacing are kept" {
  odd: List<u8> = [0xe9, 0, ' ', '\t', '\r', '\n']
  document = Document.read(concat(["\u{feff}#  1\tA ", odd, " # 2 B #\n\n\n"]))
  expect new_text(document, stepped(document, 0, :down))
    == concat(["\u{feff} # 1 B #\n\n\n#  2\tA ", odd])
}

test "the table lists every section in the old order" {
  document = Document.read("# 1 A\n## 1.1 B\tb\n# 2 C\n# 7 D\n")
  expect number_table(document, stepped(document, 0, :down).without(0))
    == "old\tnew\ttitle\n1\t1\tA\n1.1\t1.1\tB b\n2\tdeleted\tC\n7\t2\tD\n"
}

test "references follow their sections, wherever they're written" {
  expect after(
    "See §2.\n# 1 A\nsee section 2.1\n# 2 Beyond section 1\n## 2.1 C\n# Index\n§§ 1, 2.",
    0,
    :down,
  ) == "See §1.\n# 1 Beyond section 2\n## 1.1 C\n# 2 A\nsee section 1.1\n# Index\n§§ 2, 1."
}

test "labels, leading zeros and chapters such as 1.0 are understood" {
  expect after("# Chapter 01: A\nsection 2, section 2.0\n# 2.0 B\nsection 1\n", 0, :down)
    == "# 1 B\nsection 2\n# Chapter 2: A\nsection 1, section 1\n"
}

test "a doubtful number is left as it is" {
  expect after("# 1 A\n## 1.1 B\n1.1 kg, section 1 of the Act\n# 2 C\n", 0, :down)
    == "# 1 C\n# 2 A\n## 2.1 B\n1.1 kg, section 1 of the Act\n"
}

test "a reference to a deleted section is marked, once" {
  document = Document.read("# 1 A\n# 2 B\nsections 1 and 2\n# 3 C\n")
  text = new_text(document, document.original_outline().without(0)).utf8_lossy()
  expect text == "# 1 B\nsections ??1 and 1\n# 2 C\n"
  expect after(text, 0, :down) == "# 1 C\n# 2 B\nsections ??1 and 2\n"
}

test "a reference to nothing never starts to point at something" {
  expect after("# 1 A\nsection 1.1, section 9\n# 2 B\n", 1, :demote)
    == "# 1 A\nsection ??1.1, section 9\n## 1.1 B\n"
}

test "a reference to a number that's used twice follows the first" {
  expect after("# 1 A\n# 1 B\nsection 1\n", 0, :down) == "# 1 B\nsection 2\n# 2 A\n"
}

test "links to headings follow them, with the numbers in their labels" {
  body = "# 1. A\n## 1.1 Sick leave!\n# Chapter 2: Été\n"
  expect after(
    "[1.1 Ill](#11-sick-leave) [3 tips](#1-a) [§ 2](#chapter-2-été) [1](#1-x)\n{body}",
    0,
    :down,
  ).starts_with("[2.1 Ill](#21-sick-leave) [3 tips](#2-a) [§ 1](#chapter-1-été) [1](#1-x)\n")
}

test "a link to a deleted section is marked" {
  document = Document.read("# 1 A\n# 2 A\n[that](#1-a)\n")
  expect new_text(document, document.original_outline().without(0))
    == "# 1 A\n[that](#??1-a)\n".bytes
}
