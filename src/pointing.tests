// Points links at other sections than they named.
import ./harness { Desk, added, escape, id_in, leave, pay, rates, sick_pay, sickness }

test "a link gets its new heading's anchor, with the separator that it had, and follows that" {
  form = each(
    "[N Ill](#@)",
    "[see section N](staff.md#@ 'Title')",
    "<a href='#@'>**N**</a>",
    "[N Ill][r] and [§N][r]\n\n[r]: <#@>",
  )
  dot = each("", ".", "-", "_")
  var desk = Desk(form.replace("N", "1.2").replace("@", "1{dot}2-Sick%20pay"))
  desk.at(sick_pay, "dy")
  expect desk.shows("wn").contains("n isn't for a link")
  desk.press(escape)

  desk.point(leave, warning: each(0..desk.problems().size))
  expect desk.outcome() == (form.replace("N", "2").replace("@", "2-leave"), [])
  desk.at(leave, "L")
  expect desk.outcome() == (form.replace("N", "1.2").replace("@", "1{dot}2-leave"), [])
}

test "if that's deleted too, the link is as it was in the file, behind ??" {
  accent: List<u8> = [0xe9]
  text = concat(["[1 x](#chapter-1-caf", accent, ")\n# Chapter 1 Caf", accent, "\n# 2 B\n# 3 D\n"])
  var desk = Desk.open(text)
  (first, last) = (id_in(text, "Caf"), id_in(text, "D"))
  desk.at(first, "dy")
  desk.point(last)
  expect desk.outcome() == ("[2 x](#2-d)", []) and desk.listed_for(last) == 1
  desk.at(last, "dy")
  expect desk.saved() == concat(["[??1 x](#chapter-??1-caf", accent, ")\n# 1 B\n"])
  expect desk.problems() == [:target_deleted(last)]
}

test "the anchor is that of the heading as it's saved" {
  var desk = Desk("## 2.2 After section 1.2, *at 1.2* kg\n[x](#11-rates)")
  desk.at(rates, "dy")
  desk.point(added)
  expect desk.body() == "[x](#22-after-section-11-at-12-kg)"
  desk.answer("y")
  expect desk.outcome() == ("[x](#22-after-section-11-at-11-kg)", [])
}

test "a tag with a > in it is left out of a new anchor, though no link finds the heading by that" {
  headings = "# 1 Pay <b title=\"a > b\">now</b>\n# 2 Leave\n"
  var desk = Desk.open("[x](#1-pay-now)\n{headings}")
  desk.swap()
  expect desk.outcome() == ("[x](#1-pay-now)", [:unknown_name("#1-pay-now")])

  desk = Desk.open("[x](#2-leave)\n{headings}")
  desk.replace(id_in(headings, "Leave"), pay)
  expect desk.outcome() == ("[x](#1-pay-now)", [])
}

test "it's told apart from an earlier heading's, unless its separator does that" {
  (was, now) = each(("12-gone", "11-rates-1"), ("1.2-gone", "1.1-rates"))
  headings = "# 1 A\n### 11 Rates\n## 1.1 Rates\n## 1.2 Gone\n# 2 B\n"
  var desk = Desk("[x](#{was})", headings)
  desk.at(id_in(headings, "Gone"), "dy")
  desk.point(id_in(headings, "Rates"))
  expect desk.outcome() == ("[x](#{now})", [])
}

test "a link that was marked in an earlier session can be pointed too" {
  body = "[??1.3 x](#??1.3-gone)"
  var desk = Desk(body)
  desk.answer("n")
  expect desk.outcome() == (body, [:dangling])
  desk.point(rates)
  expect desk.outcome() == ("[1.1 x](#1.1-rates)", [])
  desk.at(rates, "dy")
  expect desk.outcome() == (body, [:target_deleted(rates)])
}

test "a link that's pointed at the section that it named keeps its spelling" {
  headings = "# 1 A\n# 1 B\n"
  var desk = Desk("[1 A](#1-A)", headings)
  desk.point(id_in(headings, "A"))
  expect desk.outcome() == ("[1 A](#1-A)", [])
}

test "a reference in a label to some other section is settled by itself" {
  var desk = Desk("[not section 1.1](#12-sick-pay)")
  desk.at(pay, "dy")
  desk.point(leave, warning: 1)
  expect desk.body() == "[not section ??1.1](#1-leave)"
  desk.point(sickness)
  expect desk.outcome() == ("[not section 1.1](#1-leave)", [])
}

test "there's a warning if a label's words are just the old section's title" {
  (label, is_title) = each(
    ("Sick pay", true),
    ("**1.2** sick\nPAY.", true),
    ("Section 1.2: *Sick pay*", true),
    ("§1.2 Sick pay", true),
    ("1.2", false),
    ("our sick pay", false),
    ("1.2 Sick pay rules", false),
    ("", false),
  )
  form = each("[L](#12-sick-pay)", "<a href='#12-sick-pay'>L</a>", "[L][r]\n\n[r]: #12-sick-pay")
  var desk = Desk(form.replace("L", label))
  desk.replace(sick_pay, rates)
  expect desk.body()
    == form.replace("L", label.replace("1.2", "1.1")).replace("12-sick-pay", "11-rates")
  expect desk.problems() == List.filled(if is_title { 1 } else { 0 }, :old_title(rates))
}

test "that warning is for a name's uses, and for a link that was marked, and takes no answer" {
  var desk = Desk(each("[Sick pay]\n\n[Sick pay]: #12-sick-pay", "[??1.3 Gone](#??13-gone)"))
  desk.at(sick_pay, "dy")
  desk.point(rates)
  expect desk.shows("wynt").contains("§2.1: a link now leads to §1.1, but its label has the old")
  expect desk.problems() == [:old_title(rates)] and desk.app.mode == :reading_warnings(0)
}
