// A heading that begins with a quantity or a date mustn't be taken for a section.
import ./harness { Desk, leave, sickness }
import ./outline { Step }

test "a quantity and a date are kept, and only the quantity has a warning" {
  quantity = each("### 1.5 times pay on Sundays", "### 37.5 hour week")
  back = "# Changes\n## 7.1.2027\n"
  text = "# 1 Pay\n## 1.1 Rates\n{quantity}\n## 1.2 Tips\n# 2 Leave\nSee section 1.2.\n{back}"
  var desk = Desk.open(text)
  expect desk.saved() == text.bytes and desk.warned_lines() == [3]
  expect desk.app.editor.outline.entries.size == 4 and desk.table().lines().size == 1 + 4

  desk.swap()
  expect desk.saved().utf8_lossy()
    == "# 1 Leave\nSee section 2.2.\n# 2 Pay\n## 2.1 Rates\n{quantity}\n## 2.2 Tips\n{back}"
  expect desk.warned_lines() == [3]
  expect desk.shows("w{each("y", "t", "n")}").contains("This warning takes no answer")
}

test "a number that comes next is a section's whatever its marks, and other gaps are closed" {
  text = "# 1 Pay\n## 1.1 Rates\n### 1.2 Tips\n## 1.5 Bonus\n# 2 Leave\n"
  desk = Desk.open(text)
  expect desk.app.editor.outline.entries.size == 5 and desk.problems().is_empty()
  expect desk.saved().utf8_lossy() == text.replace("1.5", "1.3")
}

// A heading's number is the next at some level, or is further on than that, or is a date.
type Number = next | out_of_turn(u8) | date(u8)
type Drawn { number: Number, level: u8, marks: u8, label: u8 }
type Headings = List<Drawn> where it.size <= 10
type Steps = List<(u8, Step)> where it.size <= 4

const dates = ["7.1.2027", "2027.1.7", "2027.01.07", "31.12.1999"]
const labels = ["", "Section ", "§", "**"]

// The text, the numbers of its sections, the words of its other headings, and the lines of those
// that may be mistyped sections.
type Written { text: Text, sections: List<Text>, others: List<Text>, suspects: List<Size> }

fn written(headings: [Drawn]) -> Written {
  var all = Written { text: "# 1 H\n", sections: ["1"], others: [], suspects: [] }
  var previous: List<Int> = [1], last_marks = Map<Int, Int>()
  for at, drawn in headings {
    level = min(drawn.level % 3, previous.size) + 1
    var parts = previous[..level - 1] + [(previous.get(level - 1) else 0) + 1]
    if drawn.number is :out_of_turn(gap) { parts[level - 1] += gap % 3 + 1 }
    number = match drawn.number {
      :date(choice) => "{dates[choice % dates.size]}"
      else => parts.map(part => "{part}").join(".")
    }

    marks = if number.has('.') { drawn.marks % 4 + 2 } else { 1 }
    words = "{labels[drawn.label % labels.size]}{number} H{at}"
    all.text.add("{"#".repeat(marks)} {words}\n")
    is_suspect =
      drawn.number is :out_of_turn(_) and last_marks.get(level) is some(above) and marks > above
    if is_suspect { all.suspects.push(at + 2) }
    if is_suspect or drawn.number is :date(_) {
      all.others.push(words)
    } else {
      all.sections.push(number)
      last_marks[level] = marks
      previous = parts
    }
  }

  all
}

test "just the dates and the numbers that are set too low are kept, through any moves" (
  headings: Headings,
  steps: Steps,
) {
  all = written(headings)
  var desk = Desk.open(all.text)
  expect desk.app.editor.document.sections.map(section => section.old_number) == all.sections
  for (choice, step) in steps {
    desk.app.editor.select(choice % all.sections.size)
    _ = desk.app.editor.step(step)
  }

  for words in all.others { expect desk.saved().contains("# {words}\n") }

  // A date may have the warning of any unnumbered heading, and a suspect has just its own.
  warnings = desk.app.editor.warnings.value.filter(
    warning => warning.problem is not :loose_heading or all.suspects.has(warning.spot.line)
  )
  expect warnings.map(warning => warning.spot.line).sorted() == all.suspects
}

test "such a heading has one warning wherever it is, and its links and its number stay" {
  heading = "### Section 1.2 again\n[x](#section-12-again)"
  (body, line) = each(("{heading}", 6), ("### 2.1.1 A\n{heading}", 7), ("# Index\n{heading}", 7))
  var desk = Desk(body)
  desk.swap()
  expect desk.saved().contains(heading) and desk.warned_lines() == [line]
  expect desk.shows("w").contains("taken for unnumbered") and desk.shows().contains("»1.2« again")
}

test "it belongs to the section above it, as any unnumbered heading does" {
  var desk = Desk("### 1.5 times\n## 7.1.2027\n## 2.2 Tips")
  desk.retitle(sickness, "Illness")
  desk.at(leave, "L")
  expect desk.saved().contains("### 1.3.1 Illness\n#### 1.5 times\n## 7.1.2027\n")
  expect desk.problems() == [:heading_quantity, :loose_heading]
  desk.at(sickness, "dy")
  expect desk.problems().is_empty() and not desk.saved().contains("times")
}
