// A quantity that comes after a reference mustn't be taken for the rest of its list.
import ./harness { Desk, id_in, swapped, three_chapters }
import ./warnings { Problem }

test "a quantity after a reference's comma is kept, with a warning that n settles" {
  body = """
    Under section 3, 2 or more absences lead to a warning.
    Under section 3, 2 (two) days of notice are due.
    You get the leave in sections @ and 3, and 2 extra days.
    """
  var desk = Desk(body.replace("@", "1"), three_chapters)
  desk.swap()
  doubt = Problem.left_alone(id_in(three_chapters, "Leave"))
  expect desk.outcome() == (body.replace("@", "2"), List.filled(3, doubt))
  desk.answer("nnn")
  expect desk.outcome() == (body.replace("@", "2"), [])
}

test "a plural's commas, and a singular's or, still join references" {
  var desk = Desk("See sections 3, 2, and 1. See section 2 or 3.", three_chapters)
  desk.swap()
  expect desk.outcome() == ("See sections 3, 1, and 2. See section 1 or 3.", [])
}

const singulars = ["section", "Chapter", "subsection", "sec.", "§", "this section", "**Section**"]
const others = ["sections", "Chapters", "§§", "the following sections", "see"]

const joints = [
  ", ", ", and ", ", or ", ",\n", " (Pay and tax), ", " and ", " OR ", " and/or ", " and, ", "; ",
  " & ", " to ",
]

// Each number as it's written, and as it is once it has followed its section through the swap.
const numbers = [("1", "2"), ("2", "1"), ("1.1", "2.1")]

type Rest = List<(u8, u8)> where it.size <= 5

test "a list's numbers follow their sections up to the first that may be a quantity" (
  word: u8,
  rest: Rest,
) {
  is_singular = each(true, false)
  words = if is_singular { singulars[..] } else { others[..] }
  var body = "{words[word % words.size]} 1", expected = "{words[word % words.size]} 2"
  var has_conjunction = false, doubtful_count = 0
  for (joint_choice, number_choice) in rest {
    joint = joints[joint_choice % joints.size]
    (was, now) = numbers[number_choice % numbers.size]
    is_after_end = has_conjunction or joint == " and, "
    if doubtful_count > 0
        or (joint.has(',') and not was.has('.') and (is_singular or is_after_end)) {
      doubtful_count += 1
    }

    if joint is ", and " | ", or " | " and " | " OR " | " and/or " | " and, " {
      has_conjunction = true
    }

    body.add(joint + was)
    expected.add(joint + if doubtful_count > 0 { was } else { now })
  }

  tail = each(".", " or more", " (two) days", ", at most")
  moved = swapped(body + tail)
  expect moved.body == expected + tail
  expect moved.warnings.count(((_, problem)) => problem is :left_alone(_)) == doubtful_count
}
