// Settles the ends of ranges.
import ./harness { Desk, pay, rates, sick_pay, sickness }

test "a range gets its warning when an end is pointed elsewhere, and that takes no answer" {
  var desk = Desk("See sections 1.1 to 1.2.")
  desk.at(sick_pay, "dy")
  desk.point(sickness)
  expect desk.outcome() == ("See sections 1.1 to 2.1.", [:range_changed])
  expect desk.listed_for(rates) == 2

  choices = desk.app.editor.choices
  desk.answer(each("y", "n", "t"))
  expect desk.app.mode is :browsing and desk.app.editor.choices == choices
}

test "so does one whose end goes to a successor" {
  (deleted, body) = each((rates, "§1 to §1.1"), (sick_pay, "§1.1 to §1"))
  var desk = Desk("§1.1 to §1.2")
  desk.replace(deleted, pay)
  expect desk.outcome() == (body, [:range_changed])
}

test "doubtful ends are answered one by one, and then make a range" {
  form = each("clauses A to B", "clause A to clause B", "from A–B on")
  var desk = Desk(form.replace("A", "1.1").replace("B", "2.1"))
  expect desk.listed_for(sick_pay) == 0
  desk.at(rates, "J")
  desk.answer("y")
  expect desk.outcome() == (form.replace("A", "1.2").replace("B", "2.1"), [:range_changed])
  desk.at(rates, "K")
  expect desk.problems().is_empty() and desk.listed_for(sick_pay) == 1

  desk.swap()
  expect desk.problems() == [:left_alone(sickness)]
  desk.answer("y")
  expect desk.outcome() == (form.replace("A", "2.1").replace("B", "1.1"), [:range_changed])
}

test "there's no warning if the ends change places along with their sections" {
  var desk = Desk("clauses 1.1 to 1.2")
  desk.at(rates, "J")
  desk.point(sick_pay)
  desk.point(rates)
  expect desk.outcome() == ("clauses 1.1 to 1.2", [])
}

test "it's no range once an end isn't the writer's" {
  var desk = Desk("sections 1.1 to 2.1")
  desk.at(rates, "dy")
  desk.answer("n")
  expect desk.outcome() == ("sections 1.1 to 2.1", []) and desk.listed_for(sick_pay) == 0
}

test "an end that no section had counts as the first section that's chosen for it" {
  var desk = Desk("sections 1 to 1.9")
  desk.point(sick_pay)
  expect desk.outcome() == ("sections 1 to 1.2", []) and desk.listed_for(rates) == 1
  desk.at(sick_pay, "dy")
  desk.point(rates)
  expect desk.outcome() == ("sections 1 to 1.1", [:range_changed])
}
