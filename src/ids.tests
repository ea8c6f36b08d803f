// Links to the writer's own ids, even those that are spelled like a heading's anchor.
import ./answers { Desk }

const rates = 1

const headings = """
  # 1 Pay
  <a id="1.1-rates"></a>
  ## 1.1 Rates
  ## 1.2 Tips <a id="12-tips"></a>
  # 2 Leave

  """

const sentence = "See [1.1 Rates](#1.1-rates), [tips](#12-tips) and [pay](#1-pay)."

test "a move keeps the ids and the links' addresses, and repairs the label" {
  var desk = Desk(sentence, headings)
  desk.swap()
  expect desk.problems().is_empty() and desk.saved().utf8_lossy() == """
    # 1 Leave
    See [2.1 Rates](#1.1-rates), [tips](#12-tips) and [pay](#2-pay).
    # 2 Pay
    <a id="1.1-rates"></a>
    ## 2.1 Rates
    ## 2.2 Tips <a id="12-tips"></a>

    """
}

test "such a link is listed before its id is deleted, and has a warning afterwards" {
  var desk = Desk(sentence, headings)
  expect desk.listed_for(rates) == 1
  desk.at(rates, "dy")
  expect desk.outcome() == (sentence.replace("[1.1", "[??1.1"), [:target_deleted(rates)])
}
