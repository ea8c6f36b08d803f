// A heading that begins with a quantity or a date mustn't be taken for a section.
import ./answers { Desk }

fn warned_lines(desk: Desk) -> List<Size> {
  desk.app.editor.warnings.value.map(warning => warning.spot.line)
}

test "a quantity and a date are kept, and only the quantity has a warning" {
  quantity = each("### 1.5 times pay on Sundays", "### 37.5 hour week")
  back = "# Changes\n## 7.1.2027\n"
  text = "# 1 Pay\n## 1.1 Rates\n{quantity}\n## 1.2 Tips\n# 2 Leave\nSee section 1.2.\n{back}"
  var desk = Desk.open(text)
  expect desk.saved() == text.bytes and warned_lines(desk) == [3]
  expect desk.app.editor.outline.entries.size == 4 and desk.table().lines().size == 1 + 4

  desk.swap()
  expect desk.saved().utf8_lossy()
    == "# 1 Leave\nSee section 2.2.\n# 2 Pay\n## 2.1 Rates\n{quantity}\n## 2.2 Tips\n{back}"
  expect warned_lines(desk) == [3]
  expect desk.shows("w{each("y", "t", "n")}").contains("This warning takes no answer")
}

test "a number that comes next is a section's whatever its marks, and other gaps are closed" {
  text = "# 1 Pay\n## 1.1 Rates\n### 1.2 Tips\n## 1.5 Bonus\n# 2 Leave\n"
  desk = Desk.open(text)
  expect desk.app.editor.outline.entries.size == 5 and desk.problems().is_empty()
  expect desk.saved().utf8_lossy() == text.replace("1.5", "1.3")
}
