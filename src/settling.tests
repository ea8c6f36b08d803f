// Settling one place mustn't break another that's written to match it.
import ./harness { Desk, escape, leave, pay, rates, sick_pay, sickness }

test "a link to a heading changes with a number that's settled in it" {
  (number, anchor) = each(("1.2", "12"), ("1.2", "1.2"), ("section 9", "section-9"))
  form = each("[x](#after-@)", "[x]: staff.md#after-@", "<a href='#after-@'>x</a>")
  var desk = Desk("### After {number}\n{form.replace("@", anchor)}")
  desk.swap()
  expect desk.problems().size == 1 and desk.listed_for(sick_pay) == number.count(".")

  desk.point(rates)
  written = if anchor.has('.') { "2.1" } else { "21" }
  word = if number == "1.2" { "" } else { "section " }
  expect desk.outcome()
    == ("### After {word}2.1\n{form.replace("@", word.replace(" ", "-") + written)}", [])
  expect desk.listed_for(rates) == 2
}

test "so does a link by the heading's title alone" {
  var desk = Desk("## 2.2 After 1.2\n[x](#after-12) [y](#22-after-12)")
  desk.swap()
  desk.answer("y")
  expect desk.saved().contains("## 1.2 After 2.2\n[x](#after-22) [y](#12-after-22)\n")
  expect desk.problems().is_empty()
}

test "a number that a link has from its heading is settled in both, from either warning" {
  var desk = Desk("[x](#after-section-11)\n### After section 1.1")
  desk.at(rates, "dy")
  expect desk.shows("wn").contains("n isn't for a link") and desk.problems().size == 2
  desk.press(escape)

  desk.point(leave, warning: each(0, 1))
  expect desk.outcome() == ("[x](#after-section-2)\n### After section 2", [])
  desk.press("u")
  desk.answer("jn")
  expect desk.outcome() == ("[x](#after-section-11)\n### After section 1.1", [])
}

test "a heading and its link lose the marks of an earlier session together" {
  var desk = Desk("### After section ??1.3\n[x](#after-section-??13)")
  desk.point(sickness)
  expect desk.outcome() == ("### After section 2.1\n[x](#after-section-21)", [])
}

// Each is a heading's number, and the link to that heading has the anchor that's given.
fn twins(first: Str, second: Str, anchors: (Str, Str)) -> Text {
  "### After {first}\n### After {second}\n[a](#after-{anchors.0}) [b](#after-{anchors.1})"
}

test "links still tell two headings apart when an answer gives them different anchors" {
  var desk = Desk(twins("1.2", "1.2", ("12", "12-1")))
  desk.swap()
  desk.answer("y")
  expect desk.outcome() == (twins("2.2", "1.2", ("22", "12")), [:left_alone(sick_pay)])
  desk.answer("y")
  expect desk.outcome() == (twins("2.2", "2.2", ("22", "22-1")), [])
  desk.press("uu")
  desk.answer("jy")
  expect desk.body() == twins("1.2", "2.2", ("12", "22"))
}

test "and when an answer, or a later move, gives them the same one" {
  var desk = Desk(twins("1.2", "2.2", ("12", "22")))
  desk.swap()
  desk.answer("y")
  expect desk.outcome() == (twins("2.2", "2.2", ("22", "22-1")), [])
  desk.at(pay, "K")
  expect desk.outcome() == (twins("1.2", "2.2", ("12", "22")), [])
}

test "one answer settles a heading's number, and one settles a name in every place" {
  body = "### After 1.2\n[x](#after-12) and [1.2 Sick pay]\n\n[1.2 Sick pay]: #12-sick-pay"
  var desk = Desk(body)
  desk.swap()
  expect desk.problems().size == 3
  desk.answer("yy")
  expect desk.outcome() == (body.replace("1.2", "2.2").replace("12", "22"), [])
}

test "a name is settled even where it has no warning, and however it's spelled" {
  body = "clause [@, a], [x][@,\n A], ![@, a][] and [1]\n\n[@, a]: law.md"
  var desk = Desk(body.replace("@", "1"))
  desk.swap()
  expect desk.problems() == [:left_alone(pay)]
  desk.answer("y")
  expect desk.outcome() == (body.replace("@", "2"), [])
}

test "a name that refers to its link's section is a part of the link" {
  body = "[Section N] [x][section N]\n\n[section N]: #@"
  var desk = Desk(body.replace("N", "1.1").replace("@", "11-rates"))
  desk.at(rates, "dy")
  desk.answer("n")
  expect desk.problems().size == 3
  desk.point(sickness, warning: each(0..3))
  expect desk.outcome() == (body.replace("N", "2.1").replace("@", "21-sickness"), [])
}

test "n keeps a name as it's written in every place" {
  body = "[^sec 1.1]\n\n[^sec 1.1]: A note."
  var desk = Desk(body)
  desk.at(rates, "dy")
  desk.answer(each("n", "jn"))
  expect desk.outcome() == (body, [])
}

test "a link to an id changes with a number that's settled in it" {
  body = each("<a id='é-rule-N'></a> Text.", "### Rule \{#é-rule-N}")
    + "\n[x](#{each("é", "%C3%A9")}-rule-N)"
  var desk = Desk(body.replace("N", "1.2"))
  desk.swap()
  desk.answer("y")
  expect desk.outcome() == (body.replace("N", "2.2"), [])
}
