// A number in a picture's address, a file's name or an id is never taken for a reference.
import ./harness { Desk, Outcome, added, swapped, three_chapters, without_rates }

test "a move changes a picture's description, and not its address or a file's name" {
  body = `<img src="Chapter 2/oven.png" alt="The oven in chapter @">`
    + "\nPrint Chapter 2.PDF or Chapter 2.pdf."
  var desk = Desk(body.replace("@", "2"), three_chapters)
  desk.swap()
  expect desk.body() == body.replace("@", "1")
}

test "nor an id that reads like a reference" {
  rest = "# 3 Help\nSee [pay](#ch.1) and [leave](#sec.2).\n"
  var desk = Desk.open("# 1 Pay \{#ch.1}\n# 2 Leave <a id=\"sec.2\"></a>\n{rest}")
  desk.swap()
  expect desk.saved().utf8_lossy() == "# 1 Leave <a id=\"sec.2\"></a>\n# 2 Pay \{#ch.1}\n{rest}"
}

test "a picture whose address is a heading's anchor follows that heading" {
  expect swapped("![x](#11-rates)") == Outcome { body: "![x](#21-rates)" }
}

// Each would be a reference in a sentence, or two of them. The first three have no space.
const phrases = [
  "sec.N", "ch.N", "§N", "Chapter N", "section N", "see N", "sections N and N", "<b>§N",
]

fn phrase(choice: u8, number: Str, has_space: Bool = true) -> Text {
  phrases[choice % if has_space { phrases.size } else { 3 }].replace("N", number)
}

// The text is kept, even if the section is deleted or its number is none, and any warning is just
// that of a doubtful number.
fn expect_kept(body: Str) {
  for outcome in [swapped(body), without_rates(body)] {
    expect outcome.body == body
    expect outcome.warnings.all(((_, problem)) => problem is :left_alone(_))
  }
}

// @ is the address, and D the description or the title.
const pictures = [
  `<img src="@" alt="D">`,
  "<IMG alt='D > 1 kg' SRC = '@'/>",
  "<img\n  title='D'\n  src='@'>",
  `<img data-src="@" srcset="@ 2x, @ 3x" alt="D">`,
  `<picture><source srcset="@"></picture> D`,
  `<video poster="@" title="D">`,
  `<object data="@">D</object>`,
  `<svg><image xlink:href="@"/><image href="@"/></svg> D`,
  `<div style="background: url('@')">D</div>`,
  `<a href="#top"><img src="@" alt="D"></a>`,
  "![D](<@>)",
  "![D](@)",
  `![x](@ "D")`,
  "![D [x]](@)",
]

test "whatever a picture's address has in it, just the description changes" (
  choice: u8,
  shape: u8,
) {
  number = each("1", "1.1", "9")
  shapes = ["P/oven.png", "pictures/P", "P photos/oven (1).jpg", "a/P, b.svg"]
  address = shapes[shape % shapes.size].replace("P", phrase(choice, number))
  picture = pictures[each(0..pictures.size)]
  expect_kept(picture.replace("D", "x").replace("@", address))
  expect swapped(picture.replace("D", "In chapter 1").replace("@", address)).body
    == picture.replace("D", "In chapter 2").replace("@", address)
}

test "a file's name is kept, in any case and with any folder" (choice: u8, has_dot: Bool) {
  ending = each(".pdf", ".PDF", ".Pdf", ".MP3", ".m4a", "/oven.png", "-final.DOC", "b_v2.tar.gz")
  name = phrase(choice % 5, if has_dot { "1.1" } else { "1" }) + ending
  expect_kept(each("Print @ now.", "`@`", "![[@]]", "<img src=@>").replace("@", name))
}

test "an id and the links to it are kept, whatever it has in it" (choice: u8, shape: u8) {
  form = each("<a id='@'></a>", `<A NAME="@">`, "<b id=@>x</b>", "### Rule \{#@}", "[x]\{#@ .wide}")
  shapes = ["P", "my-P", "P-rates"]
  id = shapes[shape % shapes.size].replace(
    "P",
    phrase(choice, each("1", "1.1", "9"), has_space: false),
  )
  expect_kept("{form} [x](#@) <a href='#@'>y</a> <area href='#@'>".replace("@", id))
}

test "a reference that's only near one of those still follows its section" {
  body = each(
    "<img src='a.png'> section @ <a id='a'>section @</a>",
    "![x](a.png) section @ (as shown)",
    "![x](a.png (See section @))",
    "![x](a b\nsection @ (as shown))",
    "See section @...and so on, or section @-ish.",
    "The url(s) in section @.",
  )
  expect swapped(body.replace("@", "1")) == Outcome { body: body.replace("@", "2") }
}

test "a number that's left in a title is read again if it becomes a part of an address" {
  var desk = Desk("## 2.2 <img src='Chapter 1")
  desk.at(added, "e photos'>\r")
  desk.swap()
  expect desk.saved().contains("## 1.2 <img src='Chapter 1 photos'>")
}
