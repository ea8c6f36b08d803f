import ./trials { Outcome, listed_for, rates, swapped, without_rates }

const three_forms = """
  [1.1 Rates](#11-rates "Pay")
  <a href="#11-rates">rates</a>
  [rates][r]

  [r]: #11-rates
  """

test "a link with a title, an HTML link and a definition follow their section" {
  expect swapped(three_forms)
    == Outcome { body: three_forms.replace("#11-", "#21-").replace("[1.1 ", "[2.1 ") }
}

test "they're listed before it's deleted, and marked afterwards" {
  expect listed_for(rates, three_forms) == [4, 5, 8]
  expect without_rates(three_forms) == Outcome {
    body: three_forms.replace("#11-", "#??11-").replace("[1.1 ", "[??1.1 "),
    warnings: [
      (4, :target_deleted(rates)),
      (5, :target_deleted(rates)),
      (8, :target_deleted(rates)),
    ],
  }
}

test "links to other files stay as they are" {
  body = "[x](other.md#11-rates)\n\n[y]: other.md#11-rates"
  expect swapped(body) == Outcome { body }
}
