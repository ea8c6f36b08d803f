// Settles references with the keys.
import ./harness { Desk, escape, id_in, leave, pay, rates, sick_pay, sickness }
import ./warnings { Problem }

test "y and n tell two doubtful numbers apart, and are undone one at a time" {
  var desk = Desk("As in 1.2, it weighs 1.2 kg.")
  desk.swap()
  desk.answer("yn")
  expect desk.outcome() == ("As in 2.2, it weighs 1.2 kg.", []) and desk.listed_for(sick_pay) == 1

  desk.press("u")
  expect desk.outcome() == ("As in 2.2, it weighs 1.2 kg.", [:left_alone(sick_pay)])
  desk.press("u")
  expect desk.body() == "As in 1.2, it weighs 1.2 kg." and desk.problems().size == 2
  expect desk.saved().starts_with("# 1 Leave")
  desk.press("rr")
  expect desk.outcome() == ("As in 2.2, it weighs 1.2 kg.", [])
}

test "a confirmed number follows its section, and can be pointed elsewhere once that's deleted" {
  var desk = Desk("See clause 1.1.")
  desk.swap()
  desk.answer("y")
  desk.at(rates, "J")
  expect desk.outcome() == ("See clause 2.2.", [])
  desk.at(rates, "dy")
  expect desk.outcome() == ("See clause ??1.1.", [:target_deleted(rates)])
  desk.point(sickness)
  expect desk.outcome() == ("See clause 1.1.", [])
  desk.at(leave, "J")
  expect desk.outcome() == ("See clause 2.1.", [])
}

test "a number that no section had can be pointed at one" {
  var desk = Desk("See section 3.")
  expect desk.shows("wy").contains("y is only for a doubtful number")
  desk.press("tjj{escape}")
  expect desk.app.mode == :reading_warnings(0) and not desk.app.has_unsaved_changes()
  desk.press(escape)
  expect desk.outcome() == ("See section 3.", [:dangling])

  desk.point(sick_pay)
  expect desk.outcome() == ("See section 1.2.", [])
  desk.swap()
  expect desk.outcome() == ("See section 2.2.", [])
}

test "n is an unsaved change, and keeps a number as written when a section takes it" {
  var desk = Desk("See section 3.")
  desk.app.mark_saved()
  expect desk.shows("wn{each("", escape)}q").contains("Quit anyway?")
  desk.press("n")
  desk.at(rates, "H")
  expect desk.outcome() == ("See section 3.", []) and desk.listed_for(leave) == 0
}

test "n keeps a reference to a deleted section as it was in the file" {
  var desk = Desk("See section 1.1.")
  desk.at(rates, "dy")
  desk.answer("n")
  expect desk.outcome() == ("See section 1.1.", []) and desk.listed_for(sick_pay) == 0
}

test "a number that two sections had is in doubt until one of them is chosen" {
  headings = "# 1 A\n# 1 B\n# 2 C\n"
  var desk = Desk("See section 1, not clause 1.", headings)
  first = id_in(headings, "A")
  chosen = each(first, id_in(headings, "B"))
  desk.point(chosen)
  expect desk.outcome() == ("See section {chosen + 1}, not clause 1.", [])
  desk.at(first, "J")
  desk.answer("y")
  expect desk.outcome() == ("See section {2 - chosen}, not clause 2.", [:shared_number(first)])
}

test "a number that was marked in an earlier session loses its mark, and never has two" {
  var desk = Desk("See section ??1.3.")
  desk.point(rates)
  expect desk.outcome() == ("See section 1.1.", [])
  desk.at(rates, "dy")
  expect desk.outcome() == ("See section ??1.3.", [:target_deleted(rates)])
}

test "after an answer the next warning is selected, and undo selects the one that it brings back" {
  var desk = Desk("clause 1.1\nclause 1.2\nclause 1\nclause 2")
  desk.at(rates, "J")
  desk.swap()
  expect desk.problems() == [pay, leave, rates, sick_pay].map(id => Problem.left_alone(id))
  desk.press("wjyuny")
  expect desk.problems() == [pay, sick_pay].map(id => Problem.left_alone(id))
  desk.press("yurn")
  expect desk.outcome() == ("clause 2.2\nclause 2.1\nclause 1\nclause 2", [])

  // The empty list takes any key.
  expect desk.shows("ytn\r").contains("0 warnings") and desk.app.mode == :reading_warnings(0)
}

test "the list shows its keys, and says why one doesn't apply" {
  var desk = Desk("[x](#nowhere)")
  expect desk.shows("w").contains("y it means that section t point it at a section n it isn't")
  expect desk.shows(each("y", "t", "n")).contains("This warning takes no answer")
  expect desk.app.mode == :reading_warnings(0) and not desk.app.has_unsaved_changes()
}

test "a number stays counted within its chapter while its section is directly in that" {
  var desk = Desk("See section 2 of chapter 1.")
  desk.at(sick_pay, "K")
  desk.answer("y")
  expect desk.outcome() == ("See section 1 of chapter 1.", [])
  desk.at(sick_pay, "m")
  desk.at(sickness, "a")
  expect desk.outcome() == ("See section 2.2 of chapter 1.", [:written_whole(sick_pay)])
  expect desk.shows("wynt").contains("written whole, since §2.2 isn't directly in the chapter")

  desk.press("{escape}uuu")
  desk.swap()
  desk.answer("y")
  expect desk.outcome() == ("See section 2 of chapter 2.", [])
  desk.at(sick_pay, "L")
  expect desk.outcome() == ("See section 2.1.1 of chapter 2.", [:written_whole(sick_pay)])
}

test "it goes by what its chapter's number means, through any answers" {
  body = "### In chapter C, section S\n[x](#in-chapter-C-section-A)"
  var desk = Desk(body.replace("C", "1").replace("S", "2").replace("A", "2"))
  desk.at(pay, "dy")
  desk.point(sickness, warning: 2)
  expect desk.body() == body.replace("C", "??1").replace("S", "1.1").replace("A", "11")
  desk.point(leave)
  expect desk.outcome() == (body.replace("C", "1").replace("S", "1").replace("A", "1"), [])
  desk.press("u")
  desk.answer("n")
  expect desk.outcome()
    == (body.replace("C", "1").replace("S", "1.1").replace("A", "11"), [:written_whole(sickness)])
}

test "it's still counted within its chapter when it's answered a second time" {
  var desk = Desk("See section 2 of chapter 1.")
  desk.at(sick_pay, "dy")
  desk.answer("y")
  expect desk.outcome() == ("See section ??2 of chapter 1.", [:target_deleted(sick_pay)])
  desk.point(rates)
  expect desk.outcome() == ("See section 1 of chapter 1.", [])
}
