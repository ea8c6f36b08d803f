// A reference that names its chapter too, as "chapter 1, section 1.2" does.
import ./harness { Desk, backspace, escape, id_in, pay, rates }
import ./warnings { Problem }

const headings = "# 1 Pay\n## 1.1 Rates\n## 1.2 Bonus\n## 1.3 Tips\n# 2 Help\n"
const bonus = id_in(headings, "Bonus")
const tips = id_in(headings, "Tips")
const help = id_in(headings, "Help")

// The same, with a subsection in Help.
const longer = "{headings}## 2.1 Desk\n"
const help_desk = id_in(longer, "Desk")

fn both_ways(chapter: Str, section: Str) -> Text {
  "See chapter {chapter}, section {section}.\nSee section {section} of chapter {chapter}."
}

test "there's a warning while the section is outside its chapter, which takes no answer" {
  (keys, number) = each(("H", "2"), ("JJ", "2.1"))
  var desk = Desk(both_ways("1", "1.2"), headings)
  desk.at(bonus, keys)
  expect desk.body() == both_ways("1", number) and desk.problems().size == 2
  expect desk.shows("w{each("y", "t", "n")}").contains("This warning takes no answer")
  desk.press("u")
  expect desk.problems().is_empty()
}

test "there's none while it's anywhere inside" {
  (id, keys, chapter, section) =
    each((bonus, "J", "1", "1.3"), (bonus, "L", "1", "1.1.1"), (pay, "J", "2", "2.2"))
  var desk = Desk(both_ways("1", "1.2"), headings)
  desk.at(id, keys)
  expect desk.outcome() == (both_ways(chapter, section), [])
}

// C is the chapter, W a word for a section and N the section's number.
const wordings = [
  "W N of C.",
  "W N IN C.",
  "C W N.",
  "C, W N.",
  "C (W N)",
  "C [W N]",
  "chapter 2, W N of C",
  "W N(a) of C",
  "sections 1.1 and N of C",
  "C, §§ N, 1.1",
  "[C](#1-pay), W [N](#A-bonus)",
  "[W N](#A-bonus) of C",
  "C, [W N]\n\n[W N]: #A-bonus",
]

test "the warning is given in any wording that names the two together" (word: u8, chapter: u8) {
  words = ["section", "Subsection", "sub-section", "sec.", "§", "**section**", "<b>section</b>"]
  chapters = ["chapter 1", "Chapter **1**", "ch. 1", "chap\n1"]
  body = wordings[each(0..wordings.size)]
    .replace("W", words[word % words.size])
    .replace("C", chapters[chapter % chapters.size])
    .replace("IN", "In")
  var desk = Desk(body.replace("N", "1.2").replace("A", "12"), headings)
  expect desk.problems().is_empty()
  desk.at(bonus, "JJ")

  // "Of ch." may name another work and "1 sec." may be a time, so there the number waits for a yes.
  plain = body.replace("*", "").replace("[", "")
  if ["of ch. ", "of chap\n", "1 sec. "].any(lead => plain.contains(lead)) {
    expect desk.problems() == [:left_alone(bonus)]
    desk.answer("y")
  }

  expect desk.outcome()
    == (body.replace("N", "2.1").replace("A", "21"), [Problem.left_chapter(bonus, pay)])
}

test "it names both sections, and isn't given if either is deleted or they never matched" {
  var desk = Desk("See chapter 1, section 1.2, and chapter 2, section 1.3.", headings)
  desk.at(tips, "H")
  desk.at(bonus, "H")
  expect desk.problems() == [:left_chapter(bonus, pay)]
  expect desk.shows("w")
    .contains("§4: §2 is no longer in §1, which a reference names as its chapter")

  gone = each(pay, bonus)
  desk.press(escape)
  desk.at(gone, "dy")
  expect desk.problems() == [:target_deleted(gone)]
}

test "it goes by what the two numbers mean now" {
  var desk = Desk("See chapter 1, section 1.2.", longer)
  desk.replace(bonus, tips)
  expect desk.outcome() == ("See chapter 1, section 1.2.", [])
  desk.replace(tips, help_desk)
  expect desk.outcome() == ("See chapter 1, section 2.1.", [:left_chapter(help_desk, pay)])
  desk.replace(pay, help)
  expect desk.outcome() == ("See chapter 1, section 1.1.", [])
}

test "a doubtful number gets it if its section leaves and still has that number" {
  var desk = Desk("See section 2 of chapter 1.", longer)
  desk.at(bonus, "JJJ")
  expect desk.problems() == [:left_alone(bonus)]
  desk.swap()
  expect desk.outcome() == ("See section 2 of chapter 2.", [:left_chapter(bonus, pay)])
}

test "a title's chapter is the one that it has after an edit, by the outline as it was then" {
  (was, keys, is_warned) = each(
    ("Like section 1.2 of chapter 1", " too", true),
    ("Like section 1.2", " of chapter 2", true),
    ("Like chapter 1", ", section 2.2", true),
    ("Like section 1.2 of chapter 1", backspace.repeat(13), false),
    ("Like section 1.2 of chapter 1", "{backspace}1", false),
  )
  var desk = Desk("## 2.1 {was}", headings)
  edited = id_in(desk.saved(), "Like")
  desk.swap()
  desk.at(edited, "e{keys}\r")
  expect desk.problems().is_empty()
  desk.at(bonus, "H")
  expect desk.problems() == List.filled(if is_warned { 1 } else { 0 }, :left_chapter(bonus, pay))
}

fn swapped_with(body: Str) -> Text {
  "# 1 Help\n{body}\n# 2 Pay\n## 2.1 Rates\n## 2.2 Bonus\n## 2.3 Tips\n"
}

fn doubts_in(home: Str) -> List<Text> {
  ["1.2 Bonus", "1.1 Rates"].map(
    name => "§{home}: a number is left as it is, but may mean the old {name}"
  )
}

test "section 2 of chapter 1 is left as it is, and may mean 1.2" {
  body = "See section 2 of chapter 1. See chapter 1, section 1."
  var desk = Desk(body, headings)
  expect desk.saved() == "{headings}{body}\n".bytes and desk.told().is_empty()
  expect desk.listed_for(bonus) == 1

  desk.swap()
  expect desk.saved() == swapped_with("See section 2 of chapter 2. See chapter 2, section 1.").bytes
  expect desk.told() == doubts_in("1")

  desk.press("u")
  desk.at(rates, "J")
  expect desk.saved().ends_with("\n{body}\n") and desk.told() == doubts_in("2")
}

test "a number with a dot, or one that's only near a chapter, follows its section" {
  var desk = Desk("See section 1.2 of chapter 1. See chapter 1 and section 2.", headings)
  desk.swap()
  expect desk.saved()
    == swapped_with("See section 2.2 of chapter 2. See chapter 2 and section 1.").bytes
  expect desk.told().is_empty()
}
