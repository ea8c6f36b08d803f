test "an anchor has a heading's letters, digits, hyphens and underscores, in lower case" {
  (heading, anchor) = each(
    (" 1.2 Sick pay", "12-sick-pay"),
    (" Chapter 2: Été & Größe ##", "chapter-2-été--größe"),
    (" 3. Ann’s  part-time (50%) C#", "3-anns--part-time-50-c"),
    (" § 4 snake_case, _this and that_ \\_not_ _open", "-4-snake_case-this-and-that-_not_-_open"),
    (" **5** __Bold__ *a* ~~b~~ 🎉", "5-bold-a-b-"),
    (" 6 The `<div>` and `_a_&amp;` `tags", "6-the-div-and-_a_amp-tags"),
    (" 7 Q&amp;A caf&eacute;&nbsp;x R&D; a < b > c", "7-qa-caféx-rd-a--b--c"),
    (" 8 <b class='a > b'>Pay</b><br/> <!-- 3 > 2 --> <a@b.example>", "8-pay--abexample"),
    (" 9 [Pay](#1-pay 'x') [form][r] ![logo](a.png) note[^1][^2]", "9-pay-form--note12"),
    (" 10", "10"),
  )
  expect of_heading(heading) == anchor
}

test "the letters of an older file are escaped" {
  accent: List<u8> = [0xc9]
  expect of_heading(concat(["1 Caf", accent])) == "1-caf%C3%A9"
}

test "any heading has an anchor, with nothing in it that would end a link" (choices: List<u8>) {
  pieces = ["_", "__", "`", "\\", "<", "</", ">", "<!--", "-->", "[", "]", "](", ")", "!", "\""]
  others = [" ", "\t", "a", "é", "1", "&", "&#41;", "#", "="]
  all = pieces[..] + others[..]
  anchor = of_heading(choices.map(choice => all[choice % all.size]).join(""))
  expect anchor.chars.all(char => char is '-' | '_' or char.is_digit() or unicode.is_letter(char))
}
