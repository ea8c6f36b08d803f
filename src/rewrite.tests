import ./outline { Step }

fn stepped(document: Document, start: Size, step: Step) -> Outline {
  before = document.original_outline()
  before.moved(start, before.place_after(start, step) else panic("that step is refused"))
}

fn after(text: Str, start: Size, step: Step) -> Text {
  document = Document.read(text)
  new_text(document, stepped(document, start, step)).utf8_lossy()
}

test "sections move with their text, between the front and the back" {
  expect after("Hello\n# 1. A\na\n## 1.1 B\nb\n# 2. C\nc\n# Index\n", 0, :down)
    == "Hello\n# 1. C\nc\n# 2. A\na\n## 2.1 B\nb\n# Index\n"
}

test "marks follow the depth, in unnumbered headings too" {
  shallow = "# Title\n## 1 A\n## 2 B\n### Example\n### 2.1 C\n"
  deep = "# Title\n## 1 A\n### 1.1 B\n#### Example\n#### 1.1.1 C\n"
  expect after(shallow, 1, :demote) == deep and after(deep, 1, :promote) == shallow
}

test "unusual marks are kept while their section stays at its level" {
  text = "# 1 A\n#### 1.1 B\n##### Example\n# 1.2 C\n"
  expect after(text, 1, :down) == "# 1 A\n# 1.1 C\n#### 1.2 B\n##### Example\n"
  expect after(text, 1, :promote) == "# 1 A\n# 1.1 C\n# 2 B\n## Example\n"
}

test "marks stop at six, and the numbers go on" {
  expect after("###### 1 A\n###### 2 B\n", 1, :demote) == "###### 1 A\n###### 1.1 B\n"
}

test "a last line with no line break isn't joined to a heading" {
  expect after("# 1 A\na\n# 2 B\nb", 0, :down) == "# 1 B\nb\n# 2 A\na"
  expect after("# 1 A\r\na\r\n# 2 B", 0, :down) == "# 1 B\r\n# 2 A\r\na"
}

test "bytes that aren't UTF-8, a byte-order mark and odd spacing are kept" {
  odd: List<u8> = [0xe9, 0, ' ', '\t', '\r', '\n']
  document = Document.read(concat(["\u{feff}#  1\tA ", odd, " # 2 B #\n\n\n"]))
  expect new_text(document, stepped(document, 0, :down))
    == concat(["\u{feff} # 1 B #\n\n\n#  2\tA ", odd])
}

test "the table lists every section in the old order" {
  document = Document.read("# 1 A\n## 1.1 B\tb\n# 2 C\n# 7 D\n")
  expect number_table(document, stepped(document, 0, :down).without(0))
    == "old\tnew\ttitle\n1\t1\tA\n1.1\t1.1\tB b\n2\tdeleted\tC\n7\t2\tD\n"
}

test "references follow their sections, wherever they're written" {
  expect after(
    "See §2.\n# 1 A\nsee section 2.1\n# 2 Beyond section 1\n## 2.1 C\n# Index\n§§ 1, 2.",
    0,
    :down,
  ) == "See §1.\n# 1 Beyond section 2\n## 1.1 C\n# 2 A\nsee section 1.1\n# Index\n§§ 2, 1."
}

test "labels, leading zeros and chapters such as 1.0 are understood" {
  expect after("# Chapter 01: A\nsection 2, section 2.0\n# 2.0 B\nsection 1\n", 0, :down)
    == "# 1 B\nsection 2\n# Chapter 2: A\nsection 1, section 1\n"
}

test "a doubtful number is left as it is" {
  expect after("# 1 A\n## 1.1 B\n1.1 kg, section 1 of the Act\n# 2 C\n", 0, :down)
    == "# 1 C\n# 2 A\n## 2.1 B\n1.1 kg, section 1 of the Act\n"
}

test "a reference to a deleted section is marked, once" {
  document = Document.read("# 1 A\n# 2 B\nsections 1 and 2\n# 3 C\n")
  text = new_text(document, document.original_outline().without(0)).utf8_lossy()
  expect text == "# 1 B\nsections ??1 and 1\n# 2 C\n"
  expect after(text, 0, :down) == "# 1 C\n# 2 B\nsections ??1 and 2\n"
}

test "a reference to nothing never starts to point at something" {
  expect after("# 1 A\nsection 1.1, section 9\n# 2 B\n", 1, :demote)
    == "# 1 A\nsection ??1.1, section 9\n## 1.1 B\n"
}

test "a reference to a number that's used twice follows the first" {
  expect after("# 1 A\n# 1 B\nsection 1\n", 0, :down) == "# 1 B\nsection 2\n# 2 A\n"
}

test "links to headings follow them, with the numbers in their labels" {
  body = "# 1. A\n## 1.1 Sick leave!\n# Chapter 2: Été\n"
  expect after(
    "[1.1 Ill](#11-sick-leave) [3 tips](#1-a) [§ 2](#chapter-2-été) [1](#1-x)\n{body}",
    0,
    :down,
  ).starts_with("[2.1 Ill](#21-sick-leave) [3 tips](#2-a) [§ 1](#chapter-1-été) [1](#1-x)\n")
}

test "a link follows a heading whose title has a reference in it" {
  expect after("[x](#2-beyond-section-1)\n# 1 A\n# 2 Beyond section 1\n", 0, :down)
    == "[x](#1-beyond-section-2)\n# 1 Beyond section 2\n# 2 A\n"
}

test "a label's number is repaired only if it's the heading's own" {
  expect after("[1 more](#2-beyond-section-1)\n# 1 A\n# 2 Beyond section 1\n", 0, :down)
    .starts_with("[1 more](#1-beyond-section-2)\n")
}

test "a link follows a heading that has HTML in it" {
  (title, anchor) = each(
    ("Q&amp;A", "qa"),
    ("Ann&#8217;s <h2>pay</h2>", "anns-pay"),
    ("<b>Sick</b>&#160;pay", "sickpay"),
    ("<b>Sick</b>&#160;pay", "bsickb160pay"),
    ("Pay <!-- 3 > 2 -->", "pay"),
    ("R&D; a < b > c", "rd-a--b--c"),
    ("The `<div>` tag", "the-div-tag"),
  )
  expect after("[x](#1-{anchor}-in-1)\n# 1 {title} in §1\n# 2 B\n", 0, :down)
    == "[x](#2-{anchor}-in-2)\n# 1 B\n# 2 {title} in §2\n"
}

test "a reference in a heading's comment isn't in its anchor" {
  expect after("[x](#1-a-7)\n# 1 A <!-- section 2 --> 7\n# 2 B\n", 0, :down)
    == "[x](#2-a-7)\n# 1 B\n# 2 A <!-- section 1 --> 7\n"
}

test "a link to a deleted section is marked" {
  document = Document.read("# 1 A\n# 2 A\n[that](#1-a)\n")
  expect new_text(document, document.original_outline().without(0))
    == "# 1 A\n[that](#??1-a)\n".bytes
}

test "a definition may come straight after a byte-order mark" {
  expect after("\u{feff}[a]: #1-a\n# 1 A\n# 2 B\n", 0, :down) == "\u{feff}[a]: #2-a\n# 1 B\n# 2 A\n"
}

test "a link that's marked already is kept, even if it isn't UTF-8" {
  accent: List<u8> = [0xe9]
  text = concat(["# 1 A\n[x](#??1-caf", accent, ")\n\n[y]: #??1-caf", accent])
  document = Document.read(text)
  expect new_text(document, document.original_outline()) == text
}

test "any pieces of links can be read, and saved as they were" (choices: List<u8>) {
  pieces = [
    "[", "]", "](", "]:", "(", ")", "<a href=", "<", ">", "\"", "'", "\\", " ", "\n", "#1-a", "#??",
    "1", "section ", "\n### ", "é",
  ]
  text = "# 1 A\n" + choices.map(choice => pieces[choice % pieces.size]).join("")
  document = Document.read(text)
  expect new_text(document, document.original_outline()) == text.bytes
}

test "any pieces of HTML in a heading can be read, and saved as they were" (choices: List<u8>) {
  pieces = ["<", ">", "/", "b", "<!-- ", " -->", "&", "#", ";", " 8", " §1 ", "[x](#1-a)"]
  text = "[y](#1-a)\n# 1 A " + choices.map(choice => pieces[choice % pieces.size]).join("")
  document = Document.read(text)
  expect new_text(document, document.original_outline()) == text.bytes
}

// What follows checks whole sessions, by reading the output with none of the program's scanners.
// Section k has the title Tk, and each reference says in braces which section it means.

type Edit = step(u8, Step) | delete(u8)

fn handbook(shape: [(u8, u8)], line_break: Str) -> Text {
  var counters = List<Int>(), numbers = List<Text>()
  for (level, _) in shape {
    depth = min(level % 3, counters.size) + 1
    counters.grow_to(depth, 0)
    counters.truncate(depth)
    counters[depth - 1] += 1
    numbers.push(counters.map(count => "{count}").join("."))
  }

  var lines = List<Text>()
  for id, (_, choice) in shape {
    target = choice % shape.size
    lines.push("{"#".repeat(numbers[id].count(".") + 1)} {numbers[id]} T{id}")
    lines.push("T{id} weighs 1.1 kg,  see section {numbers[target]} \{T{target}}\t")
  }

  lines.join(line_break)
}

fn edited(document: Document, edits: [Edit]) -> Outline {
  var outline = document.original_outline()
  for change in edits {
    match change {
      :step(choice, step) => {
        start = choice % outline.entries.size
        if outline.place_after(start, step) is some(place) { outline = outline.moved(start, place) }
      }
      :delete(choice) => {
        rest = outline.without(choice % outline.entries.size)
        if not rest.entries.is_empty() { outline = rest }
      }
    }
  }

  outline
}

fn numbers_by_title(text: Str) -> Map<Text, Text> {
  Map.of(text.lines().filter(line => line.starts_with("#")), line => {
    [marks, number, title] = line.words().list() else panic("a heading is damaged: {line}")
    expect marks.size == min(number.count(".") + 1, 6)
    (copy title, copy number)
  })
}

test "after any edits, the references, the text and the table are right" (
  shape: List<(u8, u8)>,
  edits: List<Edit>,
) {
  if shape.is_empty() { return }
  line_break = each("\n", "\r\n")
  original = handbook(shape, line_break) + each("", line_break)
  document = Document.read(original)
  expect new_text(document, document.original_outline()) == original.bytes

  outline = edited(document, edits)
  text = new_text(document, outline).utf8_lossy()
  (before, now) = (numbers_by_title(original), numbers_by_title(text))
  expect now.keys() == outline.entries.map(entry => "T{entry.id}")
  expect Set.of(now.values()).size == now.size

  var expected = List<Text>()
  for entry in outline.entries {
    target = "T{shape[entry.id].1 % shape.size}"
    number = now.get(target) else "??{before[target]}"
    expected.push("{"#".repeat(min(entry.depth, 6))} {now["T{entry.id}"]} T{entry.id}")
    expected.push("T{entry.id} weighs 1.1 kg,  see section {number} \{{target}}\t")
  }

  keeps_last_line = now.has("T{shape.size - 1}") and not original.ends_with("\n")
  expect text == expected.join(line_break) + if keeps_last_line { "" } else { line_break }
  expect number_table(document, outline).lines()[1..].join("\n")
    == before
      .map((title, number) => "{number}\t{now.get(title) else "deleted"}\t{title}")
      .join("\n")

  // The new file opens as the same outline, and saving it again changes nothing.
  reopened = Document.read(text)
  expect reopened.original_outline().entries.map(entry => entry.depth)
    == outline.entries.map(entry => entry.depth)
  expect new_text(reopened, reopened.original_outline()) == text.bytes
}

// An anchor as GitHub makes it from a heading's text.
fn slug(heading: Str) -> Text {
  heading.lower_ascii().replace(".", "").replace(",", "").replace("§", "").replace(" ", "-")
}

test "after any moves, each link is to its heading as that now reads" (
  titles: List<(u8, u8)>,
  steps: List<(u8, Step)>,
) {
  if titles.is_empty() { return }
  wordings = ["", " beyond section @", " 24 hours, é §@", " in sections @ to 1", " 3D clause @"]
  headings = List.filled_by(titles.size, id => {
    (wording, target) = titles[id]
    words = wordings[wording % wordings.size].replace("@", "{target % titles.size + 1}")
    "{id + 1} T{id}{words}"
  })

  is_encoded = each(false, true)
  links = headings.map(heading => "[x](#{encoded(slug(heading), is_encoded)})\n").join("")
  document = Document.read(links + headings.map(heading => "# {heading}\n").join(""))
  outline = edited(document, steps.map(((choice, step)) => Edit.step(choice, step)))
  text = new_text(document, outline).utf8_lossy()
  lines = text.lines()
  for at, entry in outline.entries {
    heading = lines[titles.size + at].trim_start_chars("#").trim()
    expect lines[entry.id] == "[x](#{encoded(slug(heading), is_encoded)})"
  }
}

fn encoded(anchor: Str, is_encoded: Bool) -> Text {
  if is_encoded { anchor.percent_encode() } else { anchor }
}

test "an anchor on the line above a heading moves with it" {
  expect after("[x](#b)\n<a name=\"a\"></a>\n# 1 A\n<a name=\"b\"></a>\n# 2 B\n", 0, :down)
    == "[x](#b)\n<a name=\"b\"></a>\n# 1 B\n<a name=\"a\"></a>\n# 2 A\n"
}

test "after any moves, each anchor is still just above its own heading" (
  styles: List<u8>,
  steps: List<(u8, Step)>,
) {
  if styles.is_empty() { return }
  tags = [
    "<a name=\"@\"></a>\n",
    "<A id='@' />\r\n\r\n",
    "  <a id=section_1 class=@>\n",
    "<a id=\"old\"></a>\n\n<a id=\"@\"></a>\n",
    "<a id=\"old\"></a> <a name=\"@\"></a>\n\n\n",
  ]
  endings = ["", "\n", "<a href=\"x\"></a>\n", "<a id=\"x\">text</a>\n", "<a id=\"x\"></a>\ntext\n"]
  parts = List.filled_by(styles.size, id => {
    tags[styles[id] % 5].replace("@", "t{id}") + "@ T{id}\n" + endings[styles[id] / 5 % 5]
  })

  back = "<a id=\"index\"></a>\n# Index\n"
  numbered = List.filled_by(parts.size, id => parts[id].replace("@", "# {id + 1}"))
  document = Document.read(numbered.join("") + back)
  outline = edited(document, steps.map(((choice, step)) => Edit.step(choice, step)))
  numbering = Numbering.new(outline)
  moved = outline.entries.map(entry => {
    heading = "{"#".repeat(min(entry.depth, 6))} {numbering.number(entry.id) else ""}"
    parts[entry.id].replace("@", heading)
  })

  expect new_text(document, outline).utf8_lossy() == moved.join("") + back
}

test "a link follows any heading whose words a move changes" {
  expect after("[x](#beyond-section-1)\n# 1 A\n# 2 B\n## Beyond section 1\n", 0, :down)
    == "[x](#beyond-section-2)\n# 1 B\n## Beyond section 2\n# 2 A\n"
  expect after("[x](#2-beyond-1-a)\n# 1 A\n# 2 Beyond [1 A](#1-a)\n", 0, :down)
    == "[x](#1-beyond-2-a)\n# 1 Beyond [2 A](#2-a)\n# 2 A\n"
}
