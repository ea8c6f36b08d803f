import ./harness { listed_for, rates }

const sample = """
  Start at section 2.1.
  # 1 A
  See sections 1 to 3, and [§ 2](#2-b), for your pay. It weighs 2.1 kg.
  # 2 B
  See section 2.1, and section 9.
  ## 2.1 C
  **Pay** is money.
  # 3 D
  See section 1.
  """

fn all_in(document: Document) -> List<Finding> { find(document, terms.find(document)) }

fn referring_to(start: Size, outline: Outline) -> List<(Size, Kind, Range?)> {
  referrers(all_in(Document.read(sample)), outline, start)
    .map(finding => (finding.spot.line, finding.kind, finding.range))
}

test "whatever points into a branch from outside it is found, once" {
  expect referring_to(1, Document.read(sample).original_outline()) == [
    (1, :reference, none),
    (3, :reference, Range(0, 3)),
    (3, :reference, none),
    (3, :doubtful, none),
    (3, :term_use("Pay"), none),
  ]
}

test "places in sections that were deleted earlier don't count" {
  expect referring_to(0, Document.read(sample).original_outline().without(0))
    == [(1, :reference, none)]
}

test "each link is listed, and only a reference in its own label is counted with it" {
  (body, count) = each(
    ("[a](#11-rates) and [b](#11-rates)", 2),
    ("section 1.1 and [b](#11-rates)", 2),
    (`<a href="#11-rates">a</a> and section 1.1`, 2),
    ("[1.1 Our\nrates](#11-rates)", 1),
    (`<a href="#11-rates">section 1.1</a>`, 1),
    (`<a href="#11-rates" title="After section 1">1.1 Rates</a>`, 1),
    ("[1.1 Rates, not section 2](#11-rates)", 1),
    ("[section 1.1]: #11-rates", 1),
  )
  expect listed_for(rates, body) == List.filled(count, 4)
}

test "a link to anything in a section is listed before it's deleted" {
  text = """
    # 1 Pay
    [form][r]
    note[^n]
    [list](#checklist)
    [own](#mine)
    # 2 Leave
    ## Checklist
    <a id="mine"></a> Here.

    [r]: https://x.example/form
    [^n]: A note.
    """
  document = Document.read(text)
  expect referrers(all_in(document), document.original_outline(), 1)
      .map(finding => finding.spot.line)
    == [2, 3, 4, 5]
}
