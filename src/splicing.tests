import ./document { Document }

const body = """
  Read [1 Pay](#1-pay), [x](#after-11-1), [§1][r] and sections 1 to 1.1.
  <a id="rule-1.1"></a> See [it](#rule-1.1).

  [r]: #1-pay
  ### After 1.1
  ### After 1.1
  """

fn first_passage(title: Str) -> Passage {
  Document.read("# 1 Pay\n## 1.1 {title}\n{body}\n").sections[1].passage
}

test "what was found after a cut is where it would have been found without those bytes" {
  (long, short) = (first_passage("Hourly rates"), first_passage("rates"))
  start = "## 1.1 ".size
  rest = Span { start: start + "Hourly ".size, end: long.bytes.size }
  spliced = with_part(part_of(long, Span { start: 0, end: start }), long, rest)
  expect spliced.bytes == short.bytes and spliced.heading_links == short.heading_links
  expect spliced.slots.map(slot => (slot.span, slot.role, slot.range_start))
    == short.slots.map(slot => (slot.span, slot.role, slot.range_start))
  expect spliced.section_links.map(link => (link.words, link.fragment, link.label))
    == short.section_links.map(link => (link.words, link.fragment, link.label))
  expect spliced.name_uses == short.name_uses and spliced.numbered_names == short.numbered_names

  // Answers are still about the same numbers.
  expect spliced.slots.map(slot => slot.id) == long.slots.map(slot => slot.id)
}

test "what was found outside a part is left behind" {
  whole = first_passage("Rates")
  heading = part_of(whole, Span { start: 0, end: "## 1.1 Rates\n".size })
  expect heading == Passage { bytes: heading.bytes, first_line: 2, slots: copy whole.slots[..2] }
}
