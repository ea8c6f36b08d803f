import ./harness { Desk, leave, rates, sick_pay }

const notes = "[^A] [^B]\n\n[^A]: One.\n[^B]: Two."

fn with_names(body: Str, first: Str, second: Str) -> Text {
  body.replace("A", first).replace("B", second)
}

test "a name is kept behind ?? for just as long as it would read like another" {
  var desk = Desk(with_names(notes, "1.1", "1.2"))
  desk.at(rates, "J")
  desk.answer("y")
  expect desk.body() == with_names(notes, "??1.1", "1.2")
  expect desk.problems().count(problem => problem == :name_clash(rates)) == 2
  expect desk.shows("w").contains("a link's name is kept behind ??, since with the number of §1.2")

  desk.press("jjyw")
  expect desk.outcome() == (with_names(notes, "1.2", "1.1"), [])
}

test "a later move can't make them alike either" {
  var desk = Desk(with_names(notes, "2.1", "1.2"))
  desk.swap()
  desk.point(leave)
  desk.answer("n")
  expect desk.outcome() == (with_names(notes, "1", "1.2"), [])
  desk.at(leave, "J")
  desk.at(sick_pay, "dy")
  desk.at(leave, "L")
  expect desk.body() == with_names(notes, "??2.1", "1.2")
}

test "nor can a successor, unless both names lead to it" {
  var desk = Desk(with_names(notes, "§1.1", "§1.2"))
  desk.replace(sick_pay, rates)
  expect desk.body() == with_names(notes, "§1.1", "§??1.2")

  desk = Desk("[§1.1] [§1.2]\n\n[§1.1]: #11-rates\n[§1.2]: #12-sick-pay")
  desk.replace(sick_pay, rates)
  expect desk.outcome() == ("[§1.1] [§1.1]\n\n[§1.1]: #11-rates\n[§1.1]: #11-rates", [])
}

test "a name that got n stays as it's written, and the other gives way" {
  var desk = Desk(with_names(notes, "§1.1", "§1.2"))
  desk.at(rates, "dy")
  desk.answer("n")
  expect desk.outcome()
    == (with_names(notes, "§1.1", "§??1.2"), [:name_clash(sick_pay), :name_clash(sick_pay)])
}

test "a link to a heading that has the name changes along with it" {
  body = "### Past [A]\n[x](#past-C)\n\n[A]: a.md\n[B]: b.md"
  var desk = Desk(with_names(body, "1.1", "1.2").replace("C", "11"))
  desk.at(rates, "J")
  desk.answer("y")
  expect desk.body() == with_names(body, "??1.1", "1.2").replace("C", "??11")
}

test "two ids aren't made alike either" {
  body = "<p id='r-A'> <p id='r-B'> [x](#r-A) [y](#r-B)"
  var desk = Desk(with_names(body, "1.1", "1.2"))
  desk.at(rates, "J")
  desk.answer("y")
  expect desk.body() == with_names(body, "??1.1", "1.2")
  desk.answer("jjy")
  expect desk.outcome() == (with_names(body, "1.2", "1.1"), [])
}
