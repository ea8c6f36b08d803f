fn first_quote(text: Str) -> Text {
  editor = Editor.new(Document.read(text))
  quote(editor.document.value, editor.warnings.value[0].spot)
}

test "a quote is one line, or a part of it in whole words" {
  expect first_quote("# 1 A\r\nsee section 9.\r\nmore") == "line 2: see section 9."
  expect first_quote("# 1 A\n{"café ".repeat(20)}see section 9{" café".repeat(20)}")
    == "line 2: …café café café see section 9 café café café café café…"
}

test "a warning uses the numbers that the sections have now" {
  var editor = Editor.new(Document.read("# 1 A\n**shift**\n# 2 B\nshift"))
  _ = editor.step(:down)
  expect warning(editor, editor.warnings.value[0])
    == "§1: \"shift\" is now used ahead of its definition in §2"
}
