// A reference that names its chapter too, as "chapter 1, section 1.2" does.
import ./answers { Desk }
import ./warnings { Problem }

const headings = "# 1 Pay\n## 1.1 Rates\n## 1.2 Bonus\n## 1.3 Tips\n# 2 Help\n"
const pay = 0
const bonus = 2

fn both_ways(chapter: Str, section: Str) -> Text {
  "See chapter {chapter}, section {section}.\nSee section {section} of chapter {chapter}."
}

test "there's a warning while the section is outside its chapter, which takes no answer" {
  (keys, number) = each(("H", "2"), ("JJ", "2.1"))
  var desk = Desk(both_ways("1", "1.2"), headings)
  desk.at(bonus, keys)
  expect desk.body() == both_ways("1", number) and desk.problems().size == 2
  expect desk.shows("w{each("y", "t", "n")}").contains("This warning takes no answer")
  desk.press("u")
  expect desk.problems().is_empty()
}

test "there's none while it's anywhere inside" {
  (id, keys, chapter, section) =
    each((bonus, "J", "1", "1.3"), (bonus, "L", "1", "1.1.1"), (pay, "J", "2", "2.2"))
  var desk = Desk(both_ways("1", "1.2"), headings)
  desk.at(id, keys)
  expect desk.outcome() == (both_ways(chapter, section), [])
}

// C is the chapter, W a word for a section and N the section's number.
const wordings = [
  "W N of C.",
  "W N IN C.",
  "C W N.",
  "C, W N.",
  "C (W N)",
  "C [W N]",
  "chapter 2, W N of C",
  "W N(a) of C",
  "sections 1.1 and N of C",
  "C, §§ N, 1.1",
  "[C](#1-pay), W [N](#A-bonus)",
  "[W N](#A-bonus) of C",
  "C, [W N]\n\n[W N]: #A-bonus",
]

test "the warning is given in any wording that names the two together" (word: u8, chapter: u8) {
  words = ["section", "Subsection", "sub-section", "sec.", "§", "**section**", "<b>section</b>"]
  chapters = ["chapter 1", "Chapter **1**", "ch. 1", "chap\n1"]
  body = wordings[each(0..wordings.size)]
    .replace("W", words[word % words.size])
    .replace("C", chapters[chapter % chapters.size])
    .replace("IN", "In")
  var desk = Desk(body.replace("N", "1.2").replace("A", "12"), headings)
  expect desk.problems().is_empty()
  desk.at(bonus, "JJ")
  expect desk.outcome()
    == (body.replace("N", "2.1").replace("A", "21"), [Problem.left_chapter(bonus, pay)])
}
