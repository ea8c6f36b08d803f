fn headings(text: Str) -> List<Text> {
  structure(text).headings.map(found => {
    number = if found.number is some(span) { excerpt(text, span) } else { "-" }
    "{found.line}|{found.marks.size()}|{number}|{excerpt(text, found.title)}"
  })
}

test "a heading has marks, perhaps a number, and a title" {
  expect headings("# Handbook\n\n## 1. Pay\r\n  ### 1.10\tTax  \n## 2")
    == ["1|1|-|Handbook", "3|2|1|Pay", "4|3|1.10|Tax", "5|2|2|"]
}

test "a number may have a label, and a byte-order mark may come first" {
  expect headings("\u{feff}# Chapter 4: Leave\n## § 4.1 Sickness")
    == ["1|1|4|Leave", "2|2|4.1|Sickness"]
}

test "digits that begin a word aren't a number" {
  expect headings("# 3D printers\n# 24/7 cover") == ["1|1|-|3D printers", "2|1|-|24/7 cover"]
}

test "other lines aren't headings" {
  expect headings("#1 priority\n    # 1 code\n####### 1 deep\n1. Item\n#\n \n").is_empty()
}

test "headings in code and comments don't count" {
  expect headings("````\n# 1 a\n```\n````\n<!--\n# 2 b\n-->\n- ~~~\n  # 3 c\n  ~~~\n```x```\n# 4 d")
    == ["12|1|4|d"]
}

test "a block that never ends is refused" {
  expect structure("# 1 a\n```\n# 2 b\n") fails UnclosedBlock { line: 2 }
}

test "any bytes can be read" (text: List<u8>) {
  found = structure(text) catch _ { return }
  expect found.headings.all(each_one => text[each_one.marks.start] == '#')
}

test "a fence that's only shown in code doesn't open or close a block" {
  expect headings("# 1 a\n\n    ```\n\n# 2 b\n\n    ```\n\n# 3 c").size == 3
  expect headings("# 1 a\n```\n- x\n    ```sh\n    ls\n    ```\n```\n# 2 b").size == 2
}

type Block { lead: u8, is_fenced: Bool, uses_tildes: Bool, lines: List<u8> }

// Writes a block of code by Markdown's grammar. Its lines may look like headings and fences.
fn Block.written(self) -> Text {
  (fence, other) = if @uses_tildes { ("~~~", "```") } else { ("```", "~~~") }
  contents = ["# 9 code", "", "    {fence}", "\t\t{fence}", "{fence}sh", "{other}", "<!--"]
  lines = @lines.map(choice => contents[choice % contents.size])
  if not @is_fenced { return lines.map(line => "    {line}\n").join("") }

  leads = ["", "   ", "- ", "10. ", "- a\n  - "]
  lead = leads[@lead % leads.size]
  indent = " ".repeat(lead.size - (lead.find_last('\n') else -1) - 1)
  "{lead}{fence}\n" + lines.map(line => "{indent}{line}\n").join("") + "{indent}{fence}\n"
}

test "whatever a block of code holds, just the headings between blocks are found" (
  blocks: List<Block>,
) {
  text = blocks.map(block => "# 1 real\n\n{block.written()}\n").join("")
  expect headings(text).map(found => copy found.cut_last('|').1 else "")
    == List.filled(blocks.size, "real")
}

// Its lines may look like headings, anchors, the start of a block or its own end.
test "whatever front matter holds, just the headings after it are found" (choices: List<u8>) {
  contents = [
    "# 1 is a draft", "## 1.1", "# note", "", "  ```", "<!--", "<a id=x>", "  ---", "----", "... x",
  ]
  lines = [each("---", "\u{feff}---", "--- "), each("a: b", "# 7 c")]
    + choices.map(choice => contents[choice % contents.size])
    + [each("---", "..."), "# 1 real", "---", "# 2 real", "..."]
  text = lines.join(each("\n", "\r\n"))
  expect headings(text) == ["{lines.size - 3}|1|1|real", "{lines.size - 1}|1|2|real"]
  expect structure(text).headings.all(found => found.start == found.marks.start)
}

test "other rules and dashes hide no heading" {
  text = each(
    "---\n\n# 1 a\n---\n",
    "---\r\n \r\n# 1 a\r\n---\r\n",
    "---\nx\n# 1 a\n",
    "---\n---\n# 1 a\n---\n",
    "\n---\nx\n# 1 a\n---\n",
    " ---\nx\n# 1 a\n---\n",
    "----\nx\n# 1 a\n---\n",
    "...\nx\n# 1 a\n...\n",
  )
  expect headings(text).size == 1
}
