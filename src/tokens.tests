fn shown(text: [u8]) -> Text {
  split(text, 1)
    .map(token => if token.kind is :boundary { "|" } else { token.folded(text) })
    .join(" ")
}

test "words, numbers and punctuation are apart" {
  expect shown("See §4.2a, Ärzte v2 (??3).") == "see § 4.2 a , ärzte v2 ( ??3 ) ."
}

test "decorations and wrapping don't come between words" {
  expect shown("> *see*&nbsp;[section\r\n> 4](#4-pay) **now**")
    == "see section 4 ](#4-pay) ** now **"
}

test "paragraphs, headings and items end at a boundary" {
  expect shown("a\n\nb\n# c\nd\n- e") == "a | b | # c | d | - e"
}

test "Latin-1 is understood" {
  expect shown([0xa7, 0xa0, '4', ' ', 0xc9, 't', 0xe9]) == "§ 4 été"
}

test "the tokens of any bytes are in order" (text: List<u8>) {
  found = split(text, 1)
  for at in 1..found.size { expect found[at - 1].span.end <= found[at].span.start }
}
