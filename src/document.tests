import ./harness { open, saved_text, short_handbook, told }

test "a text is cut into its front, its sections and its back" {
  document = Document.read("# Handbook\n## 1 Pay\ntext\n### Note\n### 1.1 Tax\n## Index\na\n")
  expect document.front.bytes == "# Handbook\n".bytes
  expect document.sections.map(section => section.passage.bytes.utf8_lossy())
    == ["## 1 Pay\ntext\n### Note\n", "### 1.1 Tax\n"]
  expect document.back.bytes == "## Index\na\n".bytes
}

test "a heading with fewer marks than the chapters begins the back too" {
  expect Document.read("## 1 Pay\n# Index\n## Names\n").back.bytes == "# Index\n## Names\n".bytes
}

test "a text with no numbered heading is refused" {
  expect Document.read(each("", "1. Pay\n", "# Pay\n")) fails NoSections {}
}

test "every byte is in exactly one passage" (lines: List<(u8, List<u8>)>) {
  starts = ["# 1 ", "## 1.1 ", "### ", "# ", "", "## 2 ", "\u{feff}"]
  text = lines.flat_map(((kind, rest)) => concat([starts[kind % starts.size], rest, "\n"]))
  document = Document.read(text) catch _ { return }
  middle = document.sections.flat_map(section => section.passage.bytes)
  expect document.front.bytes + middle + document.back.bytes == text
}

test "a comment in front matter isn't a chapter" {
  front = "---\ntitle: Staff\n# 1 is a draft\n---\n"
  text = "{front}{short_handbook}See section 1.\n"
  var editor = open(text)
  expect editor.outline.entries.size == 3 and saved_text(editor) == text

  expect editor.step(:down) and told(editor).is_empty()
  expect saved_text(editor) == "{front}# 1 Leave\nSee section 2.\n# 2 Pay\n## 2.1 Rates\n"
}
