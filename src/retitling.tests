// Changes titles with the keys. It begins with the owner's examples.
import ./harness { Desk, added, backspace, clear, escape, id_in, pay, rates, sick_pay, sickness }
import ./warnings { Problem }

const sentences = "See section 1.1. Rates are paid monthly."

fn with_hourly_wages() -> Desk {
  var desk = Desk(sentences)
  desk.retitle(rates, "Hourly wages")
  desk
}

fn line(desk: Desk, number: Size) -> Text { desk.saved().utf8_lossy().lines()[number - 1] }

test "a new title is in the outline, the text and the table, and nothing else changes" {
  var desk = with_hourly_wages()
  expect desk.shows("j").contains("1.1 Hourly wages") and desk.problems().is_empty()
  expect desk.saved() == Desk(sentences).saved().replace("1.1 Rates", "1.1 Hourly wages")
  expect desk.table().contains("\n1.1\t1.1\tHourly wages\n")
}

test "it stays with its section through a move, undo and redo" {
  var desk = with_hourly_wages()
  desk.swap()
  moved = desk.saved()
  expect line(desk, 5) == "## 2.1 Hourly wages"
  expect desk.body() == "See section 2.1. Rates are paid monthly."
  expect desk.table().contains("\n1.1\t2.1\tHourly wages\n")
  desk.press("u")
  expect desk.saved() == with_hourly_wages().saved()
  desk.press("u")
  expect desk.saved() == Desk(sentences).saved() and not desk.app.has_unsaved_changes()
  desk.press("rr")
  expect desk.saved() == moved
}

test "no letter is a command in a title, which is an unsaved change" {
  var desk = Desk(sentences)
  desk.at(sick_pay, "e{backspace.repeat(3)}days and queries\r")
  expect desk.saved() == Desk(sentences).saved().replace("Sick pay", "Sick days and queries")
  expect desk.app.save_request is none and desk.shows("q").contains("Quit anyway?")
}

test "Esc, and Enter on a title as it was, are no change" {
  var desk = Desk(sentences)
  desk.at(rates, "ex{escape}e\r")
  expect desk.shows("u").contains("There's nothing to undo.")
  expect not desk.shows("q").contains("Quit anyway?")
}

test "an empty title is refused, and typing goes on" {
  var desk = Desk(sentences)
  desk.at(rates, "e{clear}{backspace}  ")
  expect desk.shows("\r").contains("A title can't be empty.")
  desk.press("Wages \r")
  expect line(desk, 2) == "## 1.1 Wages"
}

test "a heading keeps its label and its line break, and Backspace takes a whole letter" {
  text = "# Chapter 1: Pay\r\n## 1.1\r\n# Chapter 2: Leave\r\n"
  var desk = Desk.open(text)
  desk.press("jeBonuses\r")
  desk.retitle(id_in(text, "Leave"), "Congé{each("é", "e\u{301}")}{backspace}s")
  expect desk.saved() == "# Chapter 1: Pay\r\n## 1.1 Bonuses\r\n# Chapter 2: Congés\r\n".bytes
}

test "a deletion's question, its warning and the table have the latest title" {
  var desk = with_hourly_wages()
  question = desk.shows("d")
  expect question.contains("Delete 1.1 Hourly wages?") and question.contains("1 place refers")
  expect desk.shows("y").contains("refers to the deleted 1.1 Hourly wages")
  expect desk.outcome() == ("See section ??1.1. Rates are paid monthly.", [:target_deleted(rates)])
  expect desk.table().contains("\n1.1\tdeleted\tHourly wages\n")
  desk.press("u")
  expect desk.saved() == with_hourly_wages().saved()
}

test "a paste stays on the heading's line" {
  var desk = Desk(sentences)
  desk.retitle(rates, "\x1b[200~Wages{each("\n", "\r\n", "\r")}# 3 Tips\n\x1b[201~")
  expect desk.saved() == Desk(sentences).saved().replace("1.1 Rates", "1.1 Wages # 3 Tips")
}

test "a link gets its heading's new anchor, with the separator that it had, and follows that" {
  form = each("[N x](#@ 'Rates')", "<a href='staff.md#@'>§N</a>", "[N x][r]\n\n[r]: <#@>")
  dot = each("", ".", "-")
  body = form.replace("N", "1.1").replace("@", "1{dot}1-rates")
  var desk = Desk(body)
  desk.retitle(rates, "Pay & *tips*")
  expect desk.outcome() == (body.replace("-rates", "-pay--tips"), [])
  desk.swap()
  expect desk.outcome() == (form.replace("N", "2.1").replace("@", "2{dot}1-pay--tips"), [])
  expect desk.listed_for(rates) == Desk(body).listed_for(rates)
  desk.at(rates, "dy")
  expect desk.body() == form.replace("N", "??1.1").replace("@", "??1{dot}1-rates")
  desk.press("uuu")
  expect desk.outcome() == (body, [])
}

test "so does a link that's pointed at the section, before or after" {
  var desk = Desk("[x](#12-sick-pay) [y](#21-sickness)")
  is_first = each(true, false)
  if is_first { desk.retitle(sickness, "Illness") }
  desk.replace(sick_pay, sickness)
  if not is_first { desk.retitle(sickness, "Illness") }
  expect desk.outcome() == ("[x](#21-illness) [y](#21-illness)", [])
}

test "a label that's just the old title keeps its words, with a warning" {
  var desk = Desk("[1.1 Rates](#11-rates)")
  desk.retitle(rates, "Wages")
  expect desk.outcome() == ("[1.1 Rates](#11-wages)", [:old_title(rates)])
  expect desk.shows().contains("a link leads to §1.1, but its label has an old title")
  desk.retitle(rates, "RATES")
  expect desk.outcome() == ("[1.1 Rates](#11-rates)", [])
}

test "a successor that takes the old title makes such a label right again" {
  var desk = Desk("[Sick pay](#12-sick-pay)")
  desk.replace(sick_pay, sickness)
  desk.retitle(sickness, "Sick pay")
  expect desk.outcome() == ("[Sick pay](#21-sick-pay)", [])
}

test "a link by the title alone gets the new title, and is as it was once that's deleted" {
  body = "[a](#rates) [b](#11-rates) <a href='staff.md#Rates'>c</a> [d](#sick-pay)"
  var desk = Desk(body)
  desk.retitle(rates, "Hourly wages")
  desk.swap()
  expect desk.outcome()
    == (body.replace("11", "21").replace("rates", "Rates").replace("Rates", "hourly-wages"), [])
  expect desk.listed_for(rates) == 3
  desk.at(rates, "dy")
  expect desk.body() == body.replace("11", "??11") and desk.problems().size == 3
}

test "a link by the title of a step below the heading stays" {
  body = "### 1. Ask\n[x](#ask)"
  var desk = Desk(body)
  desk.retitle(sickness, "Illness")
  expect desk.saved().ends_with("Illness\n{body}\n")
}

test "links still tell two headings apart when a title gives them one anchor, or parts them" {
  var desk = Desk("### 21 Sickness\n### 21 Illness\n[a](#21-sickness-1) [b](#21-illness)")
  desk.retitle(sickness, "Illness")
  expect desk.outcome() == ("[a](#21-sickness) [b](#21-illness-1)", [])
}

test "a reference that's left in a title goes on following its section, as does a link to it" {
  var desk = Desk("## 2.2 After section 1.2\n[x](#22-after-section-12)")
  desk.swap()
  expect desk.shows("\x1b[Hjje").contains("After section 2.2")
  desk.press("\r")
  desk.at(added, "e ends\r")
  expect line(desk, 3) == "## 1.2 After section 2.2 ends"
  desk.at(sick_pay, "K")
  expect line(desk, 3) == "## 1.2 After section 2.1 ends"
  expect desk.outcome() == ("[x](#12-after-section-21-ends)", [])
  desk.at(sick_pay, "dy")
  expect line(desk, 3) == "## 1.2 After section ??1.2 ends"
  expect desk.shows("w").contains("line 6: ## 2.2 After section »1.2« ")
}

test "a reference that's typed goes by the outline as it is, and follows its section" {
  var desk = Desk("")
  desk.swap()
  desk.retitle(rates, "Unlike section 1.1")
  expect desk.problems().is_empty() and desk.listed_for(sickness) == 1
  desk.at(pay, "K")
  expect line(desk, 2) == "## 1.1 Unlike section 2.1"
  desk.at(sickness, "dy")
  expect line(desk, 2) == "## 1.1 Unlike section ??1.1"
  expect desk.shows("w").contains("line 2, with its new title: ## 1.1 Unlike section »1.1«")
  desk.press(escape)
  desk.point(sick_pay)
  expect line(desk, 2) == "## 1.1 Unlike section 1.2" and desk.problems().is_empty()
}

test "a reference that's taken out of a title no longer counts" {
  var desk = Desk("## 2.2 After section 1.2\n[x](#22-after-section-12)")
  desk.retitle(added, "Afterwards")
  expect desk.listed_for(sick_pay) == 0 and desk.outcome() == ("[x](#22-afterwards)", [])
}

test "a doubtful number that's typed gets a warning once its section has another number" {
  var desk = Desk("")
  desk.swap()
  desk.retitle(rates, "Clause 1.1")
  expect desk.problems().is_empty()
  desk.at(pay, "K")
  desk.at(rates, "e too\r")
  expect line(desk, 2) == "## 1.1 Clause 1.1 too" and desk.problems() == [:left_alone(sickness)]
  desk.answer("y")
  expect line(desk, 2) == "## 1.1 Clause 2.1 too" and desk.problems().is_empty()

  // That answer isn't for a number that's typed in its place.
  desk.retitle(rates, "Clause 1.2")
  desk.swap()
  expect line(desk, 5) == "## 2.1 Clause 1.2" and desk.problems() == [:left_alone(sick_pay)]
}

test "a number that's left in a title keeps its answer" {
  var desk = Desk("## 2.2 Clause 1.2, section 3")
  desk.swap()
  desk.answer("yn")
  desk.at(added, "e here\r")
  desk.at(sick_pay, "H")
  expect line(desk, 3) == "## 1.2 Clause 3, section 3 here" and desk.problems().is_empty()
}

test "a number is read again if the new words change it, or how it's read" {
  (typed, title) = each(
    (".1", "Section 1.1"),
    (" of the Labour Act", "Section 2 of the Labour Act"),
    (" rules", "Section 1 rules"),
  )
  var desk = Desk("## 2.2 Section 1")
  desk.swap()
  desk.at(added, "e{typed}\r")
  desk.at(pay, "K")
  expect desk.saved().contains("\n## 2.2 {title}\n")
}

test "a link that's left in a title is still repaired, and a new one to a heading is refused" {
  var desk = Desk("## 2.2 Like [1.1 x](#11-rates)\n\n[r]: #1-pay\n[section 1]: #top\n[^1]: A note.")
  desk.at(added, "e[^1] and [law](a.md)\r")
  desk.retitle(rates, "Wages")
  desk.swap()
  expect line(desk, 3) == "## 1.2 Like [2.1 x](#21-wages)[^1] and [law](a.md)"
  desk.at(rates, "e {each("[x](#1-pay)", "[x](#pay)", "[x][r]", "[section 1]")}")
  expect desk.shows("\r").contains("can't add a link")
}

test "a term that's typed ahead of its definition gets a warning, until it's taken out" {
  var desk = Desk("A **shift** is eight hours. A **rate** is a price.")
  inherited: Problem = :was_used_early("rate", :section(sickness))
  desk.retitle(rates, "Rates for shifts")
  expect desk.problems() == [:used_early("shift", :section(sickness)), inherited]
  expect desk.listed_for(sickness) == 2
  desk.retitle(rates, "Wages")
  expect desk.problems().is_empty() and desk.listed_for(sickness) == 0
  desk.press("uu")
  expect desk.problems() == [inherited]
}

test "a title can define a term" {
  var desk = Desk("")
  desk.retitle(sickness, "**Leave** for illness")
  expect desk.problems() == [:used_early("Leave", :section(sickness))]
}

test "the uses of a term get a warning when a title drops its definition" {
  var desk = Desk("## 2.2 **Shifts**\n## 2.3 Rota\nYour shift.")
  desk.at(added, "e and breaks\r")
  expect desk.problems().is_empty()
  desk.retitle(added, "Hours")
  expect desk.problems() == [:definition_deleted("Shifts")] and desk.listed_for(added) == 0
  desk.retitle(pay, "Pay for **shifts**")
  expect desk.problems().is_empty() and desk.listed_for(pay) == 1
}
