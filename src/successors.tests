// Deletes sections with a successor.
import ./harness { Desk, escape, leave, pay, rates, sick_pay, sickness }

test "references and numbered links go to the successor, and doubtful numbers wait" {
  var desk = Desk("See section 1. See section 1.2. See [the rules](#12-sick-pay). See clause 1.2.")
  original = desk.saved()
  expect desk.shows("d").contains("t choose a successor")
  expect desk.shows("tj\r").contains("Choose a section outside") and desk.saved() == original

  desk.at(sickness, "\r")
  settled = "See section 1.1. See section 1.1. See [the rules](#11-sickness). See clause"
  expect desk.outcome() == ("{settled} 1.2.", [:left_alone(sick_pay)])
  expect desk.table()
    .contains("\n1\tdeleted\tPay\n1.1\tdeleted\tRates\n1.2\tdeleted\tSick pay\n2\t1\t")

  desk.answer("y")
  expect desk.outcome() == ("{settled} 1.1.", [])
  desk.press("uu")
  expect desk.saved() == original and not desk.app.has_unsaved_changes()
}

test "Esc deletes nothing" {
  var desk = Desk("See section 1.")
  desk.press("dtjjj{escape}y\r")
  expect desk.app.mode is :browsing and desk.app.editor.referrers is none
  expect not desk.app.has_unsaved_changes()
}

test "what went to a successor goes on to the next, or is as it was in the file" {
  var desk = Desk("See section 1.2. See [1.2 Sick pay](#1.2-sick-pay).")
  desk.replace(sick_pay, rates)
  expect desk.outcome() == ("See section 1.1. See [1.1 Sick pay](#1.1-rates).", [:old_title(rates)])
  expect desk.listed_for(rates) == 2

  desk.replace(rates, leave)
  expect desk.outcome() == ("See section 2. See [2 Sick pay](#2-leave).", [:old_title(leave)])
  desk.press("u")
  desk.at(rates, "dy")
  expect desk.body() == "See section ??1.2. See [??1.2 Sick pay](#??1.2-sick-pay)."
  expect desk.problems() == [:target_deleted(rates), :target_deleted(rates)]
  expect desk.shows("wjn").contains("n isn't for a link") and desk.problems().size == 2
}

test "a successor takes over nothing else" {
  var desk = Desk(
    "section 1.1, a rota, [x](#notes) and [y](#sick-pay)",
    "# 1 Pay\n## 1.1 Rates\n## 1.2 Sick pay\n### Notes\n**rota**\n# 2 Leave\n",
  )
  desk.at(rates, "dy")
  desk.replace(pay, leave)
  expect desk.body() == "section ??1.1, a rota, [x](#notes) and [y](#sick-pay)"
  expect desk.problems().size == 4
}

test "a link to a heading that refers to the deleted section stays with that heading" {
  text = "## 2.2 After section 1.1\n[x](#22-after-section-11) [y](#after-section-11)"
  var desk = Desk(text)
  desk.replace(rates, sickness)
  expect desk.outcome() == ("[x](#22-after-section-21) [y](#after-section-21)", [])
  expect desk.saved().contains("## 2.2 After section 2.1\n")
}

test "the same deletion with a successor is a change from one that was saved without" {
  var desk = Desk("See section 1.1.")
  desk.at(rates, "dy")
  desk.app.mark_saved()
  desk.press("u")
  desk.replace(rates, leave)
  expect desk.app.has_unsaved_changes()
}
