import ./harness { Desk, added, clear, escape, rates, sick_pay, sickness }

fn is_refused(edit desk: Desk, id: Size, title: Str) -> Bool {
  before = desk.saved()
  desk.at(id, "e{clear}{title}")
  is_explained = desk.shows("\r").contains("With that title, the link to #")
  desk.press(escape)
  expect is_explained == (desk.saved() == before)
  is_explained
}

test "a title has to keep an id that a link leads to" {
  id = each("\{#tips}", "<a id='tips'></a>")
  var desk = Desk("[x](#tips)\n## 2.2 Tips {id}")
  expect is_refused(edit desk, added, "Extras") and not is_refused(edit desk, added, "Extras {id}")
  expect desk.outcome() == ("[x](#tips)", []) and desk.listed_for(added) == 1
  desk.at(sickness, "dy")
  expect not is_refused(edit desk, added, "Extras")
}

test "it can't take a link from another place, or lose its own to one" {
  (body, title) = each(
    ("[x](#sickness)", "Sickness"),
    ("[x](#rates)", "Sickness"),
    ("[x](#rates)", "!"),
    ("[x](#rates)\n### Notes", "Notes"),
    ("[x](#rates) <a id='tips'></a>", "Tips"),
    ("[x](#tips) <a id='tips'></a>", "Rates \{#tips}"),
    ("[x](#11-tips) <a id='11-tips'></a>", "Tips"),
    ("[x](#11-rates) <a id='11-tips'></a>", "Tips"),
  )
  var desk = Desk(body), unlinked = Desk(body.replace("[x]", ""))
  expect is_refused(edit desk, rates, title) and not is_refused(edit unlinked, rates, title)
}

test "a title that harms no link is taken" {
  body = each(
    "[x](#11-rates) [y](#21-sickness)",
    "[x](#sickness)\n### Sickness",
    "```\n[x](#sickness)\n```",
    "[x](other.md#sickness)",
  )
  var desk = Desk(body)
  for title in ["Sickness", "Q&amp;A", "Été"] { expect not is_refused(edit desk, rates, title) }
}

test "an id above the heading is the same place" {
  var desk = Desk("[x](#22-tips)\n<a name='22-tips'></a>\n## 2.2 Tips")
  expect not is_refused(edit desk, added, "Extras") and not is_refused(edit desk, added, "TIPS")
}

test "a link that has a warning already doesn't hold a title back" {
  var desk = Desk("[x](#sick-pay)")
  desk.replace(sick_pay, sickness)
  for title in ["Sick pay", "Illness"] { expect not is_refused(edit desk, sickness, title) }
  expect desk.outcome() == ("[x](#sick-pay)", [:name_deleted("#sick-pay")])
}
