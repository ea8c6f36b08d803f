// Links to the writer's own ids, even those that are spelled like a heading's anchor.
import ./harness { Desk, clear, id_in, rates }
import ./outline { Side }
import ./warnings { Problem }

const headings = """
  # 1 Pay
  <a id="1.1-rates"></a>
  ## 1.1 Rates
  ## 1.2 Tips <a id="12-tips"></a>
  # 2 Leave

  """

const sentence = "See [1.1 Rates](#1.1-rates), [tips](#12-tips) and [pay](#1-pay)."

test "a move keeps the ids and the links' addresses, and repairs the label" {
  var desk = Desk(sentence, headings)
  desk.swap()
  expect desk.problems().is_empty() and desk.saved().utf8_lossy() == """
    # 1 Leave
    See [2.1 Rates](#1.1-rates), [tips](#12-tips) and [pay](#2-pay).
    # 2 Pay
    <a id="1.1-rates"></a>
    ## 2.1 Rates
    ## 2.2 Tips <a id="12-tips"></a>

    """
}

test "such a link is listed before its id is deleted, and has a warning afterwards" {
  var desk = Desk(sentence, headings)
  expect desk.listed_for(rates) == 1
  desk.at(rates, "dy")
  expect desk.outcome() == (sentence.replace("[1.1", "[??1.1"), [:target_deleted(rates)])
}

test "a link goes by an id first, then by a heading's anchor, and then by a title" {
  links = "[a](#rates) [b](#11-rates) [c](#leave) [d](#gone)"
  text = "# 1 Pay\n## 1.1 Rates\n# 2 Leave\n<a id=\"rates\"></a> Here.\n# 3 Help\n{links}\n"
  gone: Problem = :unknown_name("#gone")
  var desk = Desk.open(text)
  expect desk.problems() == [gone]

  desk.at(rates, "dy")
  expect desk.body().ends_with(links.replace("#11", "#??11"))
  expect desk.problems() == [:target_deleted(rates), gone]

  desk.press("u")
  desk.at(id_in(text, "Leave"), "dy")
  expect desk.outcome() == (copy links, [:name_deleted("#rates"), :name_deleted("#leave"), gone])

  desk.press("u")
  desk.retitle(rates, "Wages")
  expect desk.body().ends_with(links.replace("11-rates", "11-wages")) and desk.problems() == [gone]
}

test "a label and its name's definition each have a warning once the id is deleted" {
  body = "See [1.1 Rates][r].\n\n[r]: #1.1-rates"
  var desk = Desk(body, "# 1 Pay\n<a id=\"1.1-rates\"></a>\n## 1.1 Rates\n# 2 Leave\n")
  desk.at(rates, "dy")
  expect desk.body() == body.replace("[1.1", "[??1.1")
  expect desk.told()
    == ["§2: refers to the deleted 1.1 Rates", "§2: links to #1.1-rates, which is deleted"]
  expect desk.warned_lines() == [5, 7]
}

const sections = [("1", "Pay"), ("1.1", "Rates"), ("1.2", "Tips"), ("2", "Leave"), ("2.1", "Days")]

// N is a section's number, D that without its dots, and T its title.
const spellings = ["D-T", "N-T", "N-T-1", "D%20T", "T", "own-T"]
const tags = ["<a id='@'></a>", `<A NAME="@"></A>`]

const link_forms = [
  "[L](#@)",
  "<a href='staff.md#@'>L</a>",
  "[L](<#@> 'Title')",
  "[L][r@]\n\n[r@]: #@",
]

type Position = above | in_heading | in_text

// An id in section `holder`, which is spelled after that section or else after `namesake`.
type Id { holder: u8, namesake: u8?, spelling: u8, tag: u8, position: Position, form: u8 }
type Ids = List<Id> where it.size <= 4
type Moves = List<(u8, u8, Side)> where it.size <= 4

fn Id.section(self) -> Size { @holder % sections.size }

fn Id.name(self) -> Text {
  (number, title) = sections[(@namesake else @holder) % sections.size]
  spellings[@spelling % spellings.size]
    .replace("N", number)
    .replace("D", number.replace(".", ""))
    .replace("T", title.lower_ascii())
}

fn Id.written(self) -> Text { tags[@tag % tags.size].replace("@", @name()) }

fn Id.link(self) -> Text {
  link_forms[@form % link_forms.size]
    .replace("r@", "r{@name().replace("1", "a").replace("2", "b")}")
    .replace("L", "x")
    .replace("@", @name())
}

// The links are at the front.
fn handbook(ids: [Id]) -> Text {
  var text = ids.map(id => "{id.link()}\n\n").join("")
  for at, (number, title) in sections {
    [above, in_heading, in_text] = Position.all.map(position => {
      ids
        .filter(id => id.section() == at and id.position == position)
        .map(id => id.written())
        .join("")
    }) else panic("there are three")

    text.add("{above}\n#{"#".repeat(number.count("."))} {number} {title}{in_heading}\n")
    text.add("Text.{in_text}\n")
  }

  text
}

test "no move or deletion changes an id or a link to it, and a deletion tells of those it breaks" (
  drawn: Ids,
  moves: Moves,
  doomed: u8,
) {
  var ids = List<Id>()
  for id in drawn {
    if not ids.any(other => other.name() == id.name()) { ids.push(id) }
  }

  var desk = Desk.open(handbook(ids))
  for (from, to, side) in moves {
    desk.app.editor.select(from % sections.size)
    _ = desk.app.editor.put_beside(to % sections.size, side)
  }

  for id in ids {
    expect desk.saved().contains(id.written()) and desk.saved().contains(id.link())
  }

  desk.app.editor.select(doomed % sections.size)
  if not desk.app.editor.propose_deletion() { return }
  listed = desk.app.editor.referrers?.value.count(finding => finding.spot.home is :front)
  desk.app.editor.confirm_deletion()
  lost = ids.filter(id => not desk.saved().contains(id.written()))
  expect listed == lost.size and ids.all(id => desk.saved().contains(id.link()))
  expect desk.problems().filter(problem => problem is :name_deleted(_)).size == lost.size
}

test "the label is repaired in any form of link, and again once the saved text is opened" {
  form = each("[N Rates](#@)", "<a href='#@'>**N**</a>", "[N x][r]\n\n[r]: #@", "[§N](#@)")
  var desk = Desk(form.replace("N", "1.1").replace("@", "1.1-rates"), headings)
  before = desk.saved()
  desk.swap()
  expect desk.saved().contains(form.replace("N", "2.1").replace("@", "1.1-rates"))

  var reopened = Desk.open(desk.saved())
  reopened.swap()
  expect reopened.saved() == before and reopened.problems().is_empty()
}

test "a quantity in the label of a link to an id in a chapter's text stays" {
  body = "Give notice. <a id='2'></a> [2 days](#2)"
  var desk = Desk(body, headings)
  desk.swap()
  expect desk.saved().contains(body)
}

test "once its label is pointed elsewhere, the link has a warning of its own" {
  var desk = Desk("[1.1 Rates](#1.1-rates)", headings)
  if each(true, false) {
    desk.replace(rates, id_in(headings, "Tips"))
  } else {
    desk.at(rates, "dy")
    desk.point(id_in(headings, "Tips"))
  }

  expect desk.outcome() == ("[1.1 Rates](#1.1-rates)", [:name_deleted("#1.1-rates")])
}

test "a yes for the number in an id changes the links to it too" {
  body = "<a id='N-rates'></a> Text. [x](#N-rates) <a id='a%20-N'></a> [y](#a%20-N)"
  var desk = Desk(body.replace("N", "1.1"))
  desk.swap()
  expect desk.body() == body.replace("N", "1.1")
  desk.answer("yy")
  expect desk.outcome() == (body.replace("N", "2.1"), [])
}

test "an id that's only quoted doesn't take a link from its heading" {
  form = each("`@`", "`` a ` @ ``", "<!-- was @ -->", "Text <!-- @\n-->", "```\n@\n```")
  quoted = form.replace("@", each("<a id='11-rates'></a>", "\{#11-rates}"))
  var desk = Desk("{quoted}\n[x](#11-rates)")
  desk.swap()
  expect desk.outcome() == ("{quoted}\n[x](#21-rates)", [])
}

test "an id between two pieces of code or two comments counts" {
  body = each("`a` @ `b`", "<!-- a --> @ <!-- b -->", "\\` @ `b`", "a ` @\n`b`")
      .replace("@", "<a id='11-rates'></a>")
    + " [x](#11-rates)"
  var desk = Desk(body)
  desk.swap()
  expect desk.outcome() == (body, [])
}

test "a new title keeps the address, warns of the label, and can't drop the id" {
  var desk = Desk(sentence, headings)
  desk.retitle(rates, "Wages")
  expect desk.saved().contains(sentence) and desk.problems() == [:old_title(rates)]
  desk.at(id_in(headings, "Tips"), "e{clear}Tips")
  expect desk.shows("\r").contains("With that title, the link to #12-tips")
}
