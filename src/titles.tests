import ./harness { open, saved }
import ./wording

test "a heading keeps all but its title" {
  (form, title) = each(
    ("# 1 @", "Pay"),
    ("  #\tChapter 1:\t @ \t", "Pay  day"),
    ("<a name='pay'></a>\n\n# **1.** @", "Pay"),
    ("# 1\u{a0}@", "Pay"),
    ("# 1 \u{a0} @", "Pay"),
    ("\u{feff}# 1 @  ##", "C#"),
  )
  ending = each("", "\r\nPay.\n# 2 Pay\n")
  var editor = open(form.replace("@", title) + ending)
  expect editor.selected_heading().title() == title
  for next in ["5 days", "Item #", "x"] {
    expect editor.retitle(" {next}\t\u{a0}") and editor.selected_heading().title() == next
    expect saved(editor) == (form.replace("@", next) + ending).bytes
  }
}

test "one that had no title gets one space" {
  (before, after) = each(("# 1", ""), ("# 1.", "\r\n"), ("# 1", "  \n"), ("# 1", " #\n"))
  var editor = open(before + after)
  expect not editor.retitle(" ")
  for next in ["5", "Pay"] {
    expect editor.retitle(next) and saved(editor) == "{before} {next}{after}".bytes
  }
}

test "a title that can't be taken changes nothing" {
  var editor = open("# 1 Pay\n")
  expect editor.retitle(each("", " \t", "\u{3000}")) fails :empty
  expect editor.retitle("A{each("\n# 2 B", "\r", "\x1b")}") fails :unprintable
  expect not editor.retitle("Pay ") and not editor.undo()
}

test "a file that isn't UTF-8 keeps its letters, and gets no second encoding" {
  accent: List<u8> = [0xe9]
  var editor = open(concat(["# 1 Caf", accent, "s\n# 2 B\n"]))
  expect editor.selected_heading().title() == "Cafés" and not editor.retitle("Cafés")
  expect editor.retitle("Café rules")
  expect saved(editor) == concat(["# 1 Caf", accent, " rules\n# 2 B\n"])
  editor.select(each(0, 1))
  expect editor.retitle("Café €") fails :second_encoding
}

test "a title that's typed back as the file has it is the file's again" {
  var editor = open("# 1 Pay\nSee section 1.\n")
  expect editor.retitle("Wages") and editor.retitle("Pay") and editor.titles.value == Titles.new()
}

test "quotes below a new title are still the file's, and numbers there still follow" {
  var editor = open("# 1 Pay\nSee section 9 and section 2.\n# Part II\n# 2 Leave\n")
  expect editor.retitle(each("P", "Pay and other things")) and editor.step(:down)
  expect editor.warnings.value.map(warning => wording.quote(editor.document.value, warning.spot))
    == ["line 2: See section 9 and section 2.", "line 3: # Part II"]
  expect saved(editor).ends_with("\nSee section 9 and section 1.\n# Part II\n")
}
