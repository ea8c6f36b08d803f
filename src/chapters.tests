// A reference that names its chapter too, as "chapter 1, section 1.2" does.
import ./answers { Desk }

const headings = "# 1 Pay\n## 1.1 Rates\n## 1.2 Bonus\n## 1.3 Tips\n# 2 Help\n"
const pay = 0
const bonus = 2

fn both_ways(chapter: Str, section: Str) -> Text {
  "See chapter {chapter}, section {section}.\nSee section {section} of chapter {chapter}."
}

test "there's a warning while the section is outside its chapter, which takes no answer" {
  (keys, number) = each(("H", "2"), ("JJ", "2.1"))
  var desk = Desk(both_ways("1", "1.2"), headings)
  desk.at(bonus, keys)
  expect desk.body() == both_ways("1", number) and desk.problems().size == 2
  expect desk.shows("w{each("y", "t", "n")}").contains("This warning takes no answer")
  desk.press("u")
  expect desk.problems().is_empty()
}

test "there's none while it's anywhere inside" {
  (id, keys, chapter, section) =
    each((bonus, "J", "1", "1.3"), (bonus, "L", "1", "1.1.1"), (pay, "J", "2", "2.2"))
  var desk = Desk(both_ways("1", "1.2"), headings)
  desk.at(id, keys)
  expect desk.outcome() == (both_ways(chapter, section), [])
}
