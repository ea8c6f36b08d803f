import ./harness {
  Outcome, id_in, listed_for, open_swapped, pay, pick, rates, short_handbook, swapped, told,
  unmoved, without_rates,
}
import ./warnings { Problem }

// Puts <> around each reference, with .. if it ends a range, and ? after each doubtful number.
fn marked(text: Str) -> Text {
  var result = "", done: Size = 0
  for mention in find(text, tokens.split(text, 1)) {
    number = text[mention.span.start..mention.span.end]
    result.add(text[done..mention.span.start])
    result.add(match mention.reading {
      :reference if mention.range_start?.is_sure == true => "<..{number}>"
      :reference => "<{number}>"
      :doubtful => "{number}¿"
    })

    done = mention.span.end
  }

  result + text[done..]
}

fn expect_read_as(expected: Str) {
  plain = expected.replace("<..", "").replace("<", "").replace(">", "").replace("¿", "")
  expect marked(plain) == expected
}

test "a number after a word for a section is a reference" {
  expect_read_as(
    each(
      "see section <4.2>.",
      "Section <4> says so, and so does CHAPTER <10>",
      "§<4.2>(b), § <3>, sec. <1.1>a and sub-section <2.1.1>",
      "see section\n<4.2> now, or **section** *<3>*, or section\u{a0}<5>",
      "in section\n<4>. Then",
      "section <4> of this handbook, section <4.1> of chapter <4>",
      "section <4> of the staff handbook",
      "section <??4.2>",
    )
  )
}

test "lists and ranges are followed to their end" {
  expect_read_as(
    each(
      "sections <2>, <3.1>, and <4> apply",
      "sections <2> (Pay) and <3> (Sick leave) apply",
      "§§ <2>–<..4> and <6> to <..7> apply",
      "section <2> or <3> for more",
      "sections <2>(1)(a) and <3>(4) apply",
      "sections [<2>](#a) and/or [<3>](#b) apply",
    )
  )
}

test "a quantity after a reference isn't part of it" {
  expect_read_as(
    each(
      "under section <2>, 5¿ or 6¿ people",
      "in sections <2>-<..4>, 10¿ people",
      "section <2> and 2.5¿ days",
      "section <2>, 1¿,000¿.",
      "revised sections <2> and <3>, 2027¿-01¿-06¿.",
      "section <2> - 6¿/1¿/27¿",
      "section <2>, 3¿:30 at the latest",
      "sections <2> and <3>\n- 4 apples",
    )
  )
}

test "after see, only a number that counts nothing is a reference" {
  expect_read_as(
    each(
      "(see <4.2>), see also <3> and <4> for more, cf. <5>",
      "see 3¿ or 4¿ examples",
      "you should see 3¿.",
    )
  )
}

test "what only looks like a reference is doubtful" {
  expect_read_as(
    each(
      "section 3¿ of the Labour Act, sections 1¿ and 2¿ of RFC 2119",
      "section 3¿(1)(a) of the Labour Act",
      "in this section 3¿ rules apply",
      "a cross-section 4.2¿ mm wide",
      "wait 30 sec. 2¿ times",
      "1. Read the section\n2¿. Sign it",
      "version 4.2¿ weighs 3 kg",
    )
  )
}

test "other numbers are passed over" {
  expect_read_as(
    each("the intersection 4 miles on", "a section\n\n4 people", "# Last section\n4 people")
  )
}

test "any words can be read" (choices: List<u8>) {
  words = [
    "section", "sections", "see", "also", "sec", "§", "1", "2.1", ".", ",", "and", "(", ")", "\n",
    " ", "of",
  ]
  text = "sections 1 to 2 " + choices.map(choice => words[choice % words.size]).join(each("", " "))
  found = find(text, tokens.split(text, 1))
  for at, mention in found {
    if mention.range_start is some(start) and start.is_sure {
      expect start.span == found[at - 1].span
      expect found[at - 1].reading is :reference and mention.reading is :reference
    }
  }
}

test "a citation of the law is left as it is, with a warning" {
  body = "Employment Rights Act 1996, section 1\n\nLabor Code section 1\n\n29 CFR § 1.1"
  expect swapped(body) == Outcome {
    body,
    warnings: [(4, :left_alone(pay)), (6, :left_alone(pay)), (8, :left_alone(rates))],
  }
}

test "a reference that's only near the name of a law is ours" {
  expect swapped("Follow the Code. Section 1 applies, as does the Act (see section 1.1).")
    == Outcome { body: "Follow the Code. Section 2 applies, as does the Act (see section 2.1)." }
}

test "a clause or an article is left as it is, with a warning once its section is renumbered" {
  body = "See clause 1 and Article 1."
  expect unmoved(body) == Outcome { body }
  expect swapped(body) == Outcome { body, warnings: [(4, :left_alone(pay)), (4, :left_alone(pay))] }
  expect listed_for(pay, body) == [4, 4]
}

// What follows draws phrases from their parts, and checks what the writer gets for each.

// Each has the numbers of Rates and Pay. The last has no dot, so it's only found as part of a list.
const lists = ["1.1 and 1", "1.1, 1", "1.1 or\n1", "1.1(a) & 1(b)", "1.1(2)(a) and 1"]

const section_words = [
  "section ", "Sections ", "subsection\n", "sub-section ", "CHAPTER ", "chapters ", "sec. ", "ch ",
  "§", "§ ", "§§ ", "**section** ",
]

// The numbers are never changed, and the writer is told whenever their sections are.
fn expect_doubtful(lead: Str, list: Str) {
  for (body, targets) in [("{lead}1 days", List.filled(1, pay)), ("{lead}{list}.", [rates, pay])] {
    expect unmoved(body) == Outcome { body }

    moved = swapped(body)
    expect moved.body == body
    expect moved.warnings.map(((_, problem)) => problem)
      == targets.map(id => Problem.left_alone(id))
    expect listed_for(pay, body).size == targets.size

    deleted = without_rates(body)
    expect deleted.body == body
    expect deleted.warnings.map(((_, problem)) => problem)
      == targets.filter(id => id == rates).map(id => Problem.left_alone(id))
  }
}

const laws = [
  "Act", "Code", "Regulation", "Regulations", "Ordinance", "CFR", "C.F.R.", "USC", "U.S.C.",
]

test "any number that's cited straight after a law is doubtful" (between: u8, word: u8, list: u8) {
  law = each("Under the Labor @", "29 @", "*this @*", "[the @](law.md 'Law')")
  gap = pick(
    [" ", ", ", " 1996 ", " 1996, ", ", 1996 ", ", 1996, ", "\n", ",\r\n", "\n2010,\n> "],
    between,
  )
  for name in laws {
    expect_doubtful(law.replace("@", name) + gap + pick(section_words, word), pick(lists, list))
  }
}

test "any other number after a word for a section follows its section" (law: u8, word: u8) {
  name = pick(laws, law)
  before = each(
    "{name.lower_ascii()} ",
    "Re{name} ",
    "{name} says ",
    "{name}. ",
    "{name} 1996. ",
    "{name} 96, ",
    "{name} 19960, ",
    "{name}; ",
    "{name} (",
    "{name}, see ",
    "{name}\n\n",
    "{name}\n- ",
    "### {name}\n",
  )
  lead = before + pick(section_words, word)
  expect swapped("{lead}1.1") == Outcome { body: "{lead}2.1" }
}

test "any number after a word such as clause is doubtful, whatever comes before that" (
  before: u8,
  gap: u8,
  list: u8,
) {
  word = each(
    "clause",
    "clauses",
    "article",
    "articles",
    "paragraph",
    "paragraphs",
    "para",
    "paras",
    "para.",
    "paras.",
  )
  for spelling in [copy word, word.upper_ascii(), word[..1].upper_ascii() + word[1..]] {
    lead = pick(["", "see ", "(see also ", "in this ", "the following ", "sub-", "Act "], before)
    expect_doubtful(lead + spelling + pick([" ", "\n", "\u{a0}", "** "], gap), pick(lists, list))
  }
}

test "a section is still followed when a clause of it is named" {
  expect_read_as(each("section <1>, paragraph 2¿", "clause 2¿ of section <1>", "a clause. 2 days"))
}

test "a number in an address, a file's name, a formula or a link's name is kept" {
  body = each(
    "https://x.example/chapter_1.html",
    "if ch > 1: x = section[1]",
    "[the pay section][1]\n\n[1]: https://a.example\n[2]: https://b.example",
    "For the study, see [1].",
  )
  expect swapped(body).body == body
}

// Whatever has this word and number in it, and isn't a phrase, is kept byte for byte.
test "a number follows its section only where a reader sees a word, a space and the number" (
  word_choice: u8,
  has_dot: Bool,
) {
  word = pick(["section", "Sections", "subsection", "chapter", "sec", "ch", "see"], word_choice)
  number = if has_dot { "1.1" } else { "1" }
  not_phrases = [
    "W_N", "my_W_N_notes", "W__N", "W[N]", "W*N", "W * N", "W ** N", "W > N", "W>N", "W >> N",
    "<W>N</W>", "W N.docx", "ch.N.pdf", "https://x.example/ch.N", "<https://x.example/?q=§N>",
    "[the W][N]", "[the W] [N]", "W [N]", "W [N][3]", "W [N, 2]", "W [2], [N].", "W\n[N]: a.md",
  ]
  for shape in not_phrases {
    body = shape.replace("N", number).replace("W", word)
    expect swapped(body).body == body
  }

  phrases = [
    "W N.",
    "_W_ _N_.",
    "**W** **N**.",
    "`W` N.",
    "W\n> N.",
    "[W N]",
    "section [N][r].",
    "§**N**.",
    "[a](https://x.example) §N.",
  ]
  for shape in phrases {
    expect swapped(shape.replace("N", number).replace("W", word))
      == Outcome { body: shape.replace("N", "2" + number[1..]).replace("W", word) }
  }
}

test "the number of a list's item is kept" {
  expect swapped("1. read section 1.1; and\n2. sign it.").body
    == "1. read section 2.1; and\n2. sign it."

  body = each("See also\n1. The rota", "For each new section\n1. \"Open\" it")
  expect swapped(body).body == body
}

type Item { ending: u8, opening: u8 }

test "however a list's items begin and end, only the references in them change" (
  items: List<Item>,
  style: u8,
) {
  endings = [
    "section @", "section @,", "section @; and", "sections @ or", "§§ @ to", "(see @) or see",
    "by section", "in sections", "the chapter", "see also", "sec.", "section @ -",
  ]
  openings = ["Sign", "**Sign**", `"Sign"`, "(a) Sign", "[ ] Sign", "5 days", "– sign"]
  marker = pick(["#. ", "#) ", "  #.  ", "> #. "], style)
  var list: Text = pick(["", "Steps:\n"], style / 4)
  for index, item in items.first_items(4) {
    list.add(marker.replace("#", "{index + 1}"))
    list.add("{pick(openings, item.opening)} it {pick(endings, item.ending)}\n")
  }

  expect swapped(list.replace("@", "1.1")).body == list.replace("@", "2.1")
}

test "a wrapped reference isn't taken for an item" {
  expect_read_as(
    each("in sections <1> and\n<2>. Then", "1. Look in section\n   <2>. Then", "see\n<2>.")
  )
}

test "the last number of a list isn't left behind unseen" {
  expect swapped("sections 1.1 (Rates & tax) and 1")
    == Outcome { body: "sections 2.1 (Rates & tax) and 2" }
  expect swapped("chapters 2 above and 1 below")
    == Outcome { body: "chapters 1 above and 1 below", warnings: [(4, :left_alone(pay))] }
}

test "whatever interrupts a list, each of its numbers is repaired or warned of" (
  choices: List<u8>,
  joint: u8,
) {
  pieces = [
    " above",
    ",",
    ` "Rates,"`,
    " (Rates & tax)",
    " (The 7 rules)",
    " (Misc. Pay)",
    " – Rates",
    "\nat page 7",
    " [Rates]",
    ": Rates",
  ]
  body = each("Sections 1.1", "§§ 1.1", "chapters 2, 1.1")
    + choices.first_items(3).map(choice => pick(pieces, choice)).join("")
    + pick([" and ", " or ", " as well as ", " up to ", "—", "‑", ", "], joint)
    + "1 apply."
  moved = swapped(body)
  expect moved.body.ends_with("2 apply.")
    != moved.warnings.any(((_, problem)) => problem == :left_alone(pay))
  expect listed_for(pay, body).size == 2
}

test "the rest of a list is only looked for in its sentence, and until it's complete" {
  expect_read_as(
    each(
      "sections <2> above and 1¿ below. Allow 2 days",
      "sections <2> and <1> allow 2 days",
      "section <2> allows 2 days",
    )
  )
}

test "a range that repeats its word gets a warning when it's turned round" {
  expect swapped("Section 1 through Section 2")
    == Outcome { body: "Section 2 through Section 1", warnings: [(4, :range_changed)] }
}

test "a range means the same with its word before one end or both" (word: u8, joint: u8) {
  (cue, to) = (pick(section_words, word), pick([" to ", " through\n", "–", " - ", " thru "], joint))
  (short, long) = ("{cue}1{to}2.", "{cue}1{to}{cue}2.")
  expect swapped(long).warnings.map(((_, problem)) => problem) == [:range_changed]
  expect listed_for(rates, long).size == 1 and listed_for(rates, short).size == 1
}

test "two references aren't a range unless both are sure, and only its joint is between them" {
  expect_read_as(
    each(
      "section <1> and section <2>",
      "section <1> applies to section <2>",
      "clause 1¿ to section <2>",
      "section <1> to section 2¿ of the Act",
    )
  )
}

const parts_of_chapters = [
  "section ", "Sections ", "subsection\n", "sub-section ", "sec ", "sec. ", "§", "§§ ",
  "**section** ",
]

// Chapter 1 has a section 1 and no section 2, so a 1 may mean Rates and a 2 may mean Leave.
test "any number with no dot that's counted within a chapter is doubtful" (
  word: u8,
  chapter: u8,
  space: u8,
) {
  second_chapter = id_in(short_handbook, "Leave")
  (list, targets): (Str, List<Size>) = each(
    ("1", [rates]),
    ("02(a)", [second_chapter]),
    ("1 and 2", [rates, second_chapter]),
    ("2, 9 or 1", [second_chapter, rates]),
    ("1 to 2", [rates, second_chapter]),
  )
  shape = each("W of C.", "W IN C.", "C W.", "C, W.", "C (W)", "C [W]", "chapter 7, W of C")
  body = shape
    .replace("C", pick(["chapter @", "Chapter **@**", "ch. @", "chap @"], chapter))
    .replace(" ", pick([" ", "\n  ", "\r\n> "], space))
    .replace("W", pick(parts_of_chapters, word) + list)
  inherited = unmoved(body.replace("@", "1")).warnings.map(((_, problem)) => problem)
  expect inherited == List.filled(shape.count("7"), :dangling)

  moved = swapped(body.replace("@", "1"))
  expect moved.body == body.replace("@", "2")
  expect moved.warnings.map(((_, problem)) => problem)
    == targets.map(id => Problem.left_alone(id)) + inherited
  expect listed_for(rates, body.replace("@", "1")).size == targets.count(id => id == rates)
}

test "no other number near a chapter's is counted within it" {
  expect_read_as(
    each(
      "sections <1.1> and 2¿ of chapter <1>",
      "sections 1¿ to <1.2> of chapter <1>",
      "section <1> to section 2¿ of chapter <1>",
      "chapter <1>, sections <1.1> to <..1.2>",
      "chapter <1>, chapter <2>, ch. <3> in chapter <4>",
      "chapter <1>; section <2>, chapter <1>: section <2>, chapter <1>, (section <2>)",
      "chapter <1>. Section <2> and chapter <1>",
      "# Chapter <1>\nSection <2>\n\nin chapter <1>",
      "section <2> in this chapter, or section <2> of part 1",
      "section <??2> of chapter <1>",
    )
  )
}

test "a clause isn't counted within its chapter" {
  expect swapped("clause 1 of chapter 1")
    == Outcome { body: "clause 1 of chapter 2", warnings: [(4, :left_alone(pay))] }
}

const may_mean_leave = "§1: a number is left as it is, but may mean the old 2 Leave"

test "seconds aren't a section" {
  body = "Stir 30 sec 2 times."
  expect swapped(body).body == body and told(open_swapped(body)) == [may_mean_leave]
}

test "any number after a count of seconds is doubtful" (count: u8, gap: u8, list: u8) {
  lead = pick(["Stir 30 ", "30", "0.5\n", "**30** ", "20-30\u{a0}", "1,000 "], count)
  unit = each("sec", "sec.", "SEC", "secs", "Secs.")
  expect_doubtful(lead + unit + pick([" ", "\n", "\u{a0}"], gap), pick(lists, list))
}

test "sec is a section if no number comes straight before it" {
  expect_read_as(
    each("sec <2>", "30, sec <2>", "1. sec <2>", "30\n\nsec <2>", "30 section <2>", "v30 sec <2>")
  )
}

test "a reference is read through a tag for bold, and through a space that's written as a number" {
  body = "Stir 30 sec 2 times. See section <b>1</b>. See section&#160;1."
  expect swapped(body).body == "Stir 30 sec 2 times. See section <b>2</b>. See section&#160;2."
  expect told(open_swapped(body)) == [may_mean_leave]
}

// ( and ) stand for the two ends of an emphasis, and ~ for a space that doesn't break.
test "however emphasis and spaces are spelled, a number is read the same" (tag: u8, space: u8) {
  shape = each(
    "section (@)",
    "(section) @",
    "(section @) of the Act",
    "(section )@",
    "section(@)",
    "§(@)",
    "sections (@.1),~(7) and\n(@)",
    "see~(@).",
    "see (@) days",
    "clause~(@)",
    "(Act) section~@",
    "(30)~sec~@",
    "(chapter @),~section (1)",
    "section~(1)~of~chapter~@",
    "section (@) to (2)",
    "[(@) Pay]<#@-pay>",
    "<a href='#@-pay'>~(@) Pay</a>",
  )
  tags = [
    ("<b>", "</b>"),
    ("<i>", "</i>"),
    ("<em>", "</em>"),
    ("<STRONG>", "</Strong >"),
    ("<b><i>", "</i></b>"),
    ("<b id=x1 style='font-weight: 700'>", "</b>"),
  ]
  (opener, closer) = tags[tag % tags.size]
  entity = pick(["&#160;", "&#xA0;", "&#xa0;"], space)
  plain = spelled(shape, "**", "**", "&nbsp;")
  body = spelled(shape, opener, closer, entity)
  for (outcome, expected) in [
    (swapped(body), swapped(plain)),
    (without_rates(body), without_rates(plain)),
  ] {
    expect outcome.warnings == expected.warnings
    expect outcome.body.replace(opener, "**").replace(closer, "**").replace(entity, "&nbsp;")
      == expected.body
  }

  expect listed_for(pay, body) == listed_for(pay, plain)
}

fn spelled(shape: Str, opener: Str, closer: Str, space: Str) -> Text {
  marked_up = shape.replace("(", opener).replace(")", closer).replace("~", space)
  marked_up.replace("<#@-pay>", "(#@-pay)").replace("@", "1")
}

test "no other tag or entity is read through" {
  body = each("section <br>1", "section <img>1", "section </li><li>1", "section&#1600;1")
  expect swapped(body) == Outcome { body }
}

test "a reference in a tag's attribute is still repaired" {
  expect swapped("<em title='See section 1'>x</em>").body == "<em title='See section 2'>x</em>"
}
