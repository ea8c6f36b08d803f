// A quantity that comes after a reference mustn't be taken for the rest of its list.
import ./answers { Desk }
import ./warnings { Problem }

const three_chapters = "# 1 Pay\n# 2 Leave\n# 3 Help\n"
const leave = 1

test "a quantity after a reference's comma is kept, with a warning that n settles" {
  body = """
    Under section 3, 2 or more absences lead to a warning.
    Under section 3, 2 (two) days of notice are due.
    You get the leave in sections @ and 3, and 2 extra days.
    """
  var desk = Desk(body.replace("@", "1"), three_chapters)
  desk.swap()
  expect desk.outcome() == (body.replace("@", "2"), List.filled(3, Problem.left_alone(leave)))
  desk.answer("nnn")
  expect desk.outcome() == (body.replace("@", "2"), [])
}

test "a plural's commas, and a singular's or, still join references" {
  var desk = Desk("See sections 3, 2, and 1. See section 2 or 3.", three_chapters)
  desk.swap()
  expect desk.outcome() == ("See sections 3, 1, and 2. See section 1 or 3.", [])
}
