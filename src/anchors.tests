import ./harness {
  Outcome, file_name, id_in, listed_for, open, pay, pick, proposing, rates, saved, short_handbook,
  swapped, told, unmoved, without_rates,
}

const three_forms = """
  [1.1 Rates](#11-rates "Pay")
  <a href="#11-rates">rates</a>
  [rates][r]

  [r]: #11-rates
  """

test "a link with a title, an HTML link and a definition follow their section" {
  expect swapped(three_forms)
    == Outcome { body: three_forms.replace("#11-", "#21-").replace("[1.1 ", "[2.1 ") }
}

test "they're listed before it's deleted, and marked afterwards" {
  expect listed_for(rates, three_forms) == [4, 5, 8]
  expect without_rates(three_forms) == Outcome {
    body: three_forms.replace("#11-", "#??11-").replace("[1.1 ", "[??1.1 "),
    warnings: [
      (4, :target_deleted(rates)),
      (5, :target_deleted(rates)),
      (8, :target_deleted(rates)),
    ],
  }
}

test "the labels of an HTML link and of a link by name are repaired" {
  body = "<a href=\"#11-rates\">1.1 Rates</a> and [1 Pay][p]\n\n[p]: #1-pay"
  expect swapped(body)
    == Outcome { body: "<a href=\"#21-rates\">2.1 Rates</a> and [2 Pay][p]\n\n[p]: #2-pay" }

  var editor = proposing(rates, body)
  editor.confirm_deletion()
  expect saved(editor).contains("\n<a href=\"#??11-rates\">??1.1 Rates</a> and [1 Pay][p]\n")
  expect told(editor) == ["§2: refers to the deleted 1.1 Rates"]
}

test "an anchor keeps what it has between the parts of its number" {
  body = each("[x](#1.1-rates)", "[x](#1-1-rates)", "[x](#1_1_rates)", "[x](#1.1%20Rates)")
  expect unmoved(body) == Outcome { body }
  expect swapped(body) == Outcome { body: body.replace("#1", "#2") }
  expect without_rates(body).body == body.replace("#1", "#??1")
}

test "links to other files stay as they are" {
  body = "[x](other.md#11-rates)\n\n[y]: other.md#11-rates"
  expect swapped(body) == Outcome { body }
}

test "a title is prose of its own, which doesn't interrupt its sentence" {
  expect swapped(`sections [1](#1-pay "Pay, and section 1.1") and 2 apply`)
    == Outcome { body: `sections [2](#2-pay "Pay, and section 2.1") and 1 apply` }
}

test "what only looks like a link is prose" {
  body = each(
    "[Note]: see section 1.1",
    `[Ann]: "See section 1.1"`,
    "[Source]: §1.1",
    "[^1]: sec.1.1",
    "[x](see section 1.1)",
    `<abbr href="section 1.1">`,
    `<a data-href="#11-rates" title="section 1.1">`,
  )
  expect swapped(body) == Outcome { body: body.replace("1.1", "2.1") }
}

test "a label that's also a name isn't repaired, since a definition's has to match its uses" {
  body = "[1.1 Rates]\n{each("[1.1 Rates][]", "[x][1.1 Rates][r]")}\n\n[1.1 Rates]: #11-rates"
    + "\n[r]: #11-rates"
  expect swapped(body) == Outcome {
    body: body.replace("#11-", "#21-"),
    warnings: [(4, :left_alone(rates)), (5, :left_alone(rates)), (7, :left_alone(rates))],
  }
}

test "one definition doesn't run into the next" {
  expect swapped("[that section]: #1-pay\n[1]: #11-rates")
    == Outcome { body: "[that section]: #2-pay\n[1]: #21-rates" }
}

// What follows writes links by the grammars of Markdown and HTML, with any of their optional parts.

type Form = inline | definition | html
type Destination = to_rates | to_another_file
type Drawn { form: Form, to: Destination, lead: u8, space: u8, quotes: u8, extra: u8 }

// `number` is the number that Rates has.
fn Drawn.written(self, number: Str) -> Text {
  (label, address) = match @to {
    :to_rates => ("{number} Rates", "#{number.replace(".", "")}-rates")
    :to_another_file =>
      ("theirs", pick(["other.md#11-rates", "https://x.example/section_1"], @lead))
  }

  gap = pick([" ", "\t ", "\n", "\r\n  ", "\n> "], @space)
  space = if @space % 2 == 0 { "" } else { gap }
  title =
    pick([`"Pay"`, "'Pay'", "(Pay)", `"Ann's (\"hourly\") pay"`, "\"Our\npay\"", `""`], @extra)
  enclosed = pick(["@", "<@>", `"@"`, "'@'"], @quotes).replace("@", address)
  target = space + enclosed + if @extra % 7 == 0 { "" } else { gap + title }
  pick(["", "   ", "> ", "- ", "1. "], @lead) + match @form {
    :inline => "Read [{label}]({target}{space}) first."
    :definition => "[{pick(["r", "our pay", `a\]b`], @extra)}]:{target}"
    :html => {
      start =
        pick(["<a", "<A", `<a class="x > y"`, "<a download id = x title='href=\"#\"'"], @extra)
      value = pick([`"@"`, "'@'", "@"], @quotes).replace("@", address)
      "Read {start}{gap}{pick(["href", "HREF"], @lead)}{space}={space}{value}>this</a> first."
    }
  }
}

fn body_with(links: [Drawn], number: Str) -> Text {
  links
    .map(link => {
      shares_line = link.form is not :definition and link.lead % 3 != 0
      if shares_line { " {link.written(number)}" } else { "\n\n{link.written(number)}\n\n" }
    })
    .join("")
}

test "however a link is written, it follows its section, and is shown before that's deleted" (
  links: List<Drawn>,
) {
  body = body_with(links, "1.1")
  expect swapped(body) == Outcome { body: body_with(links, "2.1") }

  count = links.count(link => link.to is :to_rates)
  expect listed_for(rates, body).size == count
  deleted = without_rates(body)
  expect deleted.body == body_with(links, "??1.1")
  expect deleted.warnings.map(((_, problem)) => problem)
    == List.filled(count, :target_deleted(rates))

  // When the saved text is opened again, the broken links are still reported.
  reopened = swapped(deleted.body)
  expect reopened.body == deleted.body and reopened.warnings.size >= count
}

test "a link to another work keeps its label" {
  body = "[Section 1](https://www.rfc-editor.org/rfc/rfc2119#section-1)"
  expect swapped(body).body == body
}

test "a number in a link follows its section only if the link is within the text" {
  form = each(
    "See [section N](@).",
    "See section [N](@).",
    "See [**our**\n§§ N and N](<@>).",
    `See [this](@ "Section N").`,
    `See <a href="@">chapter N</a>.`,
    "See [section N][r].\n\n[r]: @",
    "See [Section N].\n\n[section N]: @",
  )
  theirs = form.replace("N", "1.1").replace("@", each("law.md", "https://x.example/#11-rates"))
  moved = swapped(theirs)
  expect moved.body == theirs
  expect moved.warnings.map(((_, problem)) => problem)
    == List.filled(form.count("N"), :left_alone(rates))

  expect swapped(form.replace("N", "1.1").replace("@", "#11-rates"))
    == Outcome { body: form.replace("N", "2.1").replace("@", "#21-rates") }
}

test "a picture's description and the words around a link are ours" {
  body = each("![The table in section 1.1](a.png)", "section 1.1 [x](a.md) section 1.1")
  expect swapped(body) == Outcome { body: body.replace("1.1", "2.1") }
}

test "a link's name still matches its definition" {
  body = "Read [section 1] of the plan.\n\n[section 1]: #1-pay"
  expect swapped(body) == Outcome { body: body.replace("1", "2") }
}

test "a name is written alike in its definition and its use, whatever is around it" {
  name = each("section 1.1", "1.1", "1.1 Rates", "§§ 1 to 1.1", "1", "see 1", "^sec 1")
  use = each("@", "the Code @", "@ of the plan", "this @ days", "see @.", "sections 2 and @", "!@")
  address = each("#11-rates", "law.md")
  body = "{use.replace("@", "[{name}]")}\n\n[{name}]: {address}"
  for outcome in [swapped(body), without_rates(body)] {
    names = outcome.body.split('[').list()[1..].map(rest => copy rest.cut(']').0)
    expect names[0] == names[1]
  }
}

test "a label's number is its heading's only if it's written as the heading has it" {
  expect unmoved("[11 tips](#11-rates)") == Outcome { body: "[11 tips](#11-rates)" }
}

test "a chapter's number in a label that isn't repaired gets a warning" {
  body = each("[1 Pay]", "[1 Pay][]") + "\n\n[1 Pay]: #1-pay"
  expect swapped(body) == Outcome {
    body: body.replace("#1", "#2"),
    warnings: [(4, :left_alone(pay)), (6, :left_alone(pay))],
  }
}

test "a label's number is repaired or warned of if it's its heading's, and is otherwise kept" {
  (number, label, is_own) = each(
    ("1", "1", true),
    ("1", "01", true),
    ("01", "1", true),
    ("1.0", "1", true),
    ("1.0", "1.0", true),
    ("1.0", "10", false),
    ("1", "2", false),
  )
  (form, is_repaired) = each(
    ("[L x](@)", true),
    ("[**L** x](@ 'y')", true),
    ("<a href='@'>L x</a>", true),
    (`<a href="@" class="y">*L*</a>`, true),
    ("[L x][r]\n\n[r]: @", true),
    ("[L x]\n\n[L x]: @", false),
  )
  link = form.replace("@", "#{number.replace(".", "")}-pay").replace("L", label)
  var editor = open("{link}\n# {number} Pay\n# 2 B\n")
  expect editor.step(:down)

  expected =
    form.replace("@", "#2-pay").replace("L", if is_own and is_repaired { "2" } else { label })
  expect saved(editor).starts_with(expected)
  expect editor.warnings.value.any(warning => warning.spot.line == 1)
    == (is_own and not is_repaired)
}

const link_forms = [
  "[1.1 Rates](@)",
  "[x](<@> 'See section 1.1')",
  "![x](@)",
  "<a href='@'>section 1.1</a>",
  "<a href=@>1.1 Rates</a>",
  "[section 1.1][r]\n\n[r]: @",
  "[1 Pay][r]\n\n[r]: <@>",
  "[section 1.1]\n\n[section 1.1]: @",
]

test "a link does just the same with the file's own name in front of its #" (form: u8) {
  name = each("", "./") + file_name
  fragment = each("11-rates", "1.1-rates", "1-pay", "rates", "??11-rates", "9-gone", "top", "")
  bare = pick(link_forms, form).replace("@", "#{fragment}")
  named = bare.replace("#", "{name}#")
  for (with_name, without) in [
    (unmoved(named), unmoved(bare)),
    (swapped(named), swapped(bare)),
    (without_rates(named), without_rates(bare)),
  ] {
    expect with_name.body == without.body.replace("#", "{name}#")
    expect "{with_name.warnings}".replace(name, "") == "{without.warnings}"
  }

  for section in [pay, rates] {
    expect listed_for(section, named) == listed_for(section, bare)
  }
}

test "any other address is another file's" (form: u8) {
  address = each("docs/@", "../@", "/@", "././@", "x@", "@x", "@?a", "https://x.example/@", "./")
  for name in [copy file_name, file_name.upper_ascii()] {
    theirs = pick(link_forms, form).replace("@", "{address.replace("@", name)}#11-rates")
    expect swapped(theirs).body == theirs and without_rates(theirs).body == theirs
  }
}

test "the file's name may have any signs in it" {
  (name, form) = each(
    ("staff(1).md", "[x](@)"),
    ("staff (section 1).md", "[x](<@>)"),
    ("c#1.md", "[x]: @"),
    ("#1-pay", "<a href='@'>"),
  )
  link = form.replace("@", "{name}#N-pay")
  var editor = open("{link.replace("N", "1")}\n# 1 Pay\n# 2 B\n", name)
  expect editor.step(:down) and editor.warnings.value.is_empty()
  expect saved(editor).starts_with(link.replace("N", "2"))
}

// Each has a label L and an address @.
const labeled_forms = [
  "<a href='@'>L</a>",
  "<A title='x > 1 kg' HREF=@ hidden class = \"a > 1 day\">L</A>",
  "<a href='@'\r\n  class=x>\r\n  L\r\n</a>",
  "<a href='@'\n  >L</a\n>",
  "[L][r]",
  "[L][R][x][s]",
]

fn problems(outcome: Outcome) -> List<Text> {
  outcome.warnings.map(((_, problem)) => "{problem}").sorted()
}

test "in every form of link, a label is treated as an inline link's is" (lead: u8, label: u8) {
  form = labeled_forms[each(0..labeled_forms.size)]
  (number, address) = each(("1", "#1-pay"), ("1.1", "#11-rates"), ("2", "#11-rates"))

  // The 2 isn't its link's number, so it's prose. The next test has the two ways that can differ.
  drawn = pick(["", "clause ", "see ", "the Act, section "], lead)
  before = if number == "2" and (form.has('@') or drawn == "see ") { "" } else { drawn }
  words = pick(["N", "N Rates", "**N** Rates", "N. Our\nrates", "Rates N", "N, §2, or so"], label)
    .replace("N", number)
  definitions = "\n\n[r]: @\n[s]: x.md"
  (shape, inline_shape) = (before + form + definitions, "{before}[L](@){definitions}")
  body = shape.replace("L", words).replace("@", address)
  inline_body = inline_shape.replace("L", words).replace("@", address)
  for (outcome, expected) in [
    (swapped(body), swapped(inline_body)),
    (without_rates(body), without_rates(inline_body)),
  ] {
    (new_words, rest) = (expected.body.cut('[').1 else "").cut('(')
    new_address = (rest else "").cut(')').0
    expect outcome.body == shape.replace("L", new_words.trim_suffix("]")).replace("@", new_address)

    // A link by name has no address of its own to be warned of.
    if form.has('@') or not new_address.has('?') { expect problems(outcome) == problems(expected) }
  }
}

test "in prose, a link's tag or name counts as words beside its label" {
  expect swapped("clause <a href='#11-rates'>2</a>")
    == Outcome { body: "clause <a href='#21-rates'>2</a>" }
  expect swapped("see [2][r]\n\n[r]: #11-rates") == Outcome {
    body: "see [2][r]\n\n[r]: #21-rates",
    warnings: [(4, :left_alone(id_in(short_handbook, "Leave")))],
  }
}

test "a label that ends a range still ends it" {
  link = each("[2](#2-leave)", "[2][r]")
  body = "sections 1 to {link}\n\n[r]: #2-leave"
  expect swapped(body).warnings == [(4, :range_changed)] and listed_for(rates, body) == [4]
}
