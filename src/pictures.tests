// A number in a picture's address, a file's name or an id is never taken for a reference.
import ./answers { Desk }

test "a move changes a picture's description, and not its address or a file's name" {
  body = `<img src="Chapter 2/oven.png" alt="The oven in chapter @">`
    + "\nPrint Chapter 2.PDF or Chapter 2.pdf."
  var desk = Desk(body.replace("@", "2"), "# 1 Pay\n# 2 Leave\n# 3 Help\n")
  desk.swap()
  expect desk.body() == body.replace("@", "1")
}

test "nor an id that reads like a reference" {
  rest = "# 3 Help\nSee [pay](#ch.1) and [leave](#sec.2).\n"
  var desk = Desk.open("# 1 Pay \{#ch.1}\n# 2 Leave <a id=\"sec.2\"></a>\n{rest}")
  desk.swap()
  expect desk.saved().utf8_lossy() == "# 1 Leave <a id=\"sec.2\"></a>\n# 2 Pay \{#ch.1}\n{rest}"
}
