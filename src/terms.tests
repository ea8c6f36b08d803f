// Lists each term with the line of its definition and the lines of its uses.
fn listed(text: Str) -> List<Text> {
  find(Document.read(text))
    .map(term => "{term.name} {term.definition.line} {term.uses.map(spot => spot.line)}")
}

test "a term is used wherever its words appear in another passage" {
  expect listed(
    "Leave year\n# 1 A\nleave year\nA **leave\nyear** is\n# 2 B\nLEAVE-years\nleave year\n# End\nleave\nyear"
  ) == ["leave year 4 [1, 7, 10]"]
}

test "a part of a word, or words in two sentences, aren't a use" {
  expect listed("# 1 A\n**leave year**, __pay__\n# 2 B\nleave. Year, payment, leave\n\nyear")
    == ["leave year 2 []", "pay 2 []"]
}

test "a term that's in bold several times is defined where it's explained, or else first" {
  expect listed("# 1 A\n**pay** **tax**\n# 2 B\n**Pay** means **tax**")
    == ["Pay 4 [2]", "tax 2 [4]"]
  expect listed("# 1 A\n**pay**\n# 2 B\n**Pay:** money") == ["Pay 4 [2]"]
}

test "any of the usual words after it explain a term" {
  words = each("refers to", "is a", "is an", "is the", "are any", "is defined as", ": money")
  expect listed("# 1 A\n**pay** is late\n# 2 B\n**Pay** {words}") == ["Pay 4 [2]"]
}

test "a term may be inside another, or have signs or accents" {
  expect listed("# 1 A\n**Été** **été indien** **C++**\n# 2 B\nÉTÉ indien, C\nC++")
    == ["Été 2 [4]", "été indien 2 [4]", "C++ 2 [5]"]
}

test "emphasis and code define nothing, and code uses nothing" {
  expect listed(
    "# 1 A\n**Note:** **12** 2 ** x ** y `__init__`\n\n**pay**\n# 2 B\n```\npay **tax**\n```"
  ) == ["pay 4 []"]
}

test "a plural is the same term" {
  (one, many) = each(
    ("day", "days"),
    ("policy", "policies"),
    ("box", "boxes"),
    ("bonus", "bonuses"),
    ("case", "cases"),
    ("class", "classes"),
    ("use", "uses"),
    ("tie", "ties"),
  )
  expect stem(one) == stem(many)
}

test "any mix of marks can be read" (choices: List<u8>) {
  pieces = ["**", "__", "a", " ", "\n", ":", "+", "-", "1", "\n# 2 ", "\n```\n", "`", "é"]
  found = find(
    Document.read("# 1 A\n**b** " + choices.map(choice => pieces[choice % pieces.size]).join(""))
  ) catch _ {
    return
  }

  expect found[0].name == "b"
}

test "a term's plural is a use of it, even if it ends oddly" {
  expect listed("# 1 A\n**menu**, **ID**, **alias**, **veto**\n# 2 B\nmenus, IDs, aliases, vetoes")
    == ["menu 2 [4]", "ID 2 [4]", "alias 2 [4]", "veto 2 [4]"]
}

// Spells a regular plural, as a grammar book would.
fn plural(word: Str) -> Text {
  if ["s", "x", "z", "ch", "sh"].any(ending => word.ends_with(ending)) { return "{word}es" }
  if word.strip_suffix("y") is some(start) and not "aeiou".has(start[start.size - 1]) {
    return "{start}ies"
  }

  "{word}s"
}

test "the regular plural of any word is a use of it" (start: u8, middle: u8, last: u8) {
  letters = "aeiousxzchyt"
  word = ["b", "br", "stat"][start % 3]
    + "{Char(letters[middle % letters.size])}{Char(letters[last % letters.size])}"
  initials = word[..2].upper_ascii()
  (one, many) =
    each((copy word, plural(word)), (plural(word), copy word), (copy initials, "{initials}s"))
  expect listed("# 1 A\n**{one}**\n# 2 B\n{many}") == ["{one} 2 [4]"]
}

test "a short word isn't the plural of a shorter one" {
  expect listed("# 1 A\n**IT**, **HA**, **loss**\n# 2 B\nIts has lose")
    == ["IT 2 []", "HA 2 []", "loss 2 []"]
}
