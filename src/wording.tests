import ./harness { open, told }

fn first_quote(text: Str) -> Text {
  editor = open(text)
  quote(editor.document.value, editor.warnings.value[0].spot)
}

test "a quote is one line, or a part of it in whole words" {
  expect first_quote("# 1 A\r\nsee section 9.\r\nmore") == "line 2: see section 9."
  expect first_quote("# 1 A\n{"café ".repeat(20)}see section 9{" café".repeat(20)}")
    == "line 2: …café café café see section 9 café café café café café…"
}

test "a warning uses the numbers that the sections have now" {
  var editor = open("# 1 A\n**shift**\n# 2 B\nshift")
  _ = editor.step(:down)
  expect warning(editor, editor.warnings.value[0])
    == "§1: \"shift\" is now used ahead of its definition in §2"
}

const with_everything = """
  Mind the rota, and §§ 1 to 3.
  # 1 A
  A **shift** is work.
  # 2 B
  The **rota** is a list.
  # 3 C
  # Part II
  # 3 D
  See section 9.
  # Index
  Shifts: see section 1, and clause 1.
  """

test "each kind of warning says what's wrong, and where" {
  var editor = open(with_everything)
  expect told(editor) == [
    "the front matter: refers to a number that was used twice, and is tied to §3",
    `the front matter: "rota" was already used ahead of its definition in §2`,
    "§4: refers to a section that doesn't exist",
    "§3: has an unnumbered heading, which goes wherever this section goes",
  ]

  expect editor.step(:down)
  expect warning(editor, editor.warnings.value[0])
    == "the front matter: a range no longer covers the same sections"

  expect editor.propose_deletion()
  editor.confirm_deletion()
  expect told(editor)[..4] == [
    "the front matter: refers to the deleted 1 A",
    "the back matter: refers to the deleted 1 A",
    `the back matter: "shift" is used, but its definition is deleted`,
    "the back matter: a number is left as it is, but may mean the old 1 A",
  ]
}

test "each kind of referrer says how it depends on the section" {
  var editor = open(with_everything)
  expect editor.propose_deletion()
  expect editor.referrers?.value.map(finding => referrer(editor, finding)) == [
    "the front matter: refers to §1",
    "the front matter: refers to a range that includes it",
    "the back matter: refers to §1",
    "the back matter: has a number that may mean §1",
    `the back matter: uses "shift", which is defined in §1`,
  ]
}
