// Follows links to headings as a reader would, with none of the program's scanners. The line below
// each heading names it, and line k at the top of the text links to the kth heading.
import ./document { Document }
import ./editor { Editor }
import ./harness { open, saved_text, told }
import ./outline { Side }
import ./questions { Reply }
import ./rewrite

// Lists each heading's anchor and name. As on GitHub, a repeated anchor gets -1, -2 and so on.
fn anchors_in(text: Str, dot: Str) -> List<(Text, Text)> {
  lines = text.lines()
  var found = List<(Text, Text)>(), seen = Map<Text, Int>()
  for at, line in lines {
    if not line.starts_with("#") { continue }
    words = without_links(line.trim_start_chars("#").trim().lower_ascii())
    slug = words.replace("?", "").replace(". ", " ").replace(".", dot).replace(" ", "-")
    earlier = seen.get(slug) else 0
    found.push((if earlier == 0 { copy slug } else { "{slug}-{earlier}" }, copy lines[at + 1]))
    seen.increment(slug)
  }

  found
}

// Leaves just the label of each link.
fn without_links(words: Str) -> Text {
  (before, some(rest)) = words.cut('[') else return words
  (label, target) = rest.cut(']')
  before + label + without_links((target else "").cut(')').1 else "")
}

fn with_links(body: Str, dot: Str) -> Editor {
  links = anchors_in(body, dot).map(((anchor, _)) => "[x](#{anchor})\n")
  open(links.join("") + body)
}

// Returns the name of the heading that each link leads to in the saved text.
fn destinations(editor: Editor, dot: Str) -> List<Text?> {
  text = saved_text(editor)
  anchors = anchors_in(text, dot)
  text.lines().filter(line => line.starts_with("[x]")).map(line => {
    anchors.first_where(((anchor, _)) => line == "[x](#{anchor})")?.1
  })
}

fn has_warning(editor: Editor, link: Size) -> Bool {
  editor.warnings.value.any(warning => warning.spot.line == link + 1)
}

fn named(headings: [Text]) -> Text {
  List.filled_by(headings.size, at => "{headings[at]}\nH{at}\n").join("")
}

test "a link to 11.1 isn't taken for one to 1.11" {
  text = "[x](#11.1-rates)\n# 1 A\n## 1.11 Rates\n# 11 B\n## 11.1 Rates\n"
  expect saved_text(open(text)).starts_with("[x](#2.1-rates)")
}

test "there's a warning when two headings with one anchor change places" {
  var editor = with_links(named(["# 1 A", "## Example", "# 2 B", "## Example"]), "")
  expect editor.step(:down)
  expect has_warning(editor, 1) and has_warning(editor, 3)
}

test "the link is kept as it is then, and its warning says why it misses" {
  var editor = open("# 1 Pay\n## Example\n# 2 Leave\n## Example\nSee [it](#example-1).\n")
  expect editor.step(:down) and saved_text(editor).contains("\nSee [it](#example-1).\n")
  expect told(editor)
    == ["§1: a link misses its heading, since headings with one anchor go by their order"]
}

type Moves = List<(u8, u8, Side)> where it.size <= 6

fn move_all(edit editor: Editor, moves: Moves) {
  for (from, to, side) in moves {
    editor.select(from % editor.outline.entries.size)
    _ = editor.put_beside(to % editor.outline.entries.size, side)
  }
}

// With twelve chapters and one title, 1.1 and 11 have the same anchor, and so do 1.2 and 12.
fn alike_headings(extras: [u8]) -> List<Text> {
  var headings = List<Text>()
  for chapter in 1..=12 {
    headings.push("# {chapter} Rates")
    extra = extras.get(chapter - 1) else 1
    for section in 1..=extra % 3 { headings.push("## {chapter}.{section} Rates") }
    if extra / 3 % 3 == 1 { headings.push("### Example") }
    if extra / 3 % 3 == 2 { headings.push("### 2. Rates") }
  }

  headings
}

test "a link gets a warning exactly when it no longer leads to its heading" (
  extras: List<u8>,
  moves: Moves,
) {
  var editor = with_links(named(alike_headings(extras)), "")
  move_all(edit editor, moves)
  for link, name in destinations(editor, "") {
    expect has_warning(editor, link) == (name != "H{link}")
  }
}

test "a link that has its number's dots always leads to its heading" (
  extras: List<u8>,
  moves: Moves,
) {
  dot = each(".", "-")
  headings = alike_headings(extras.map(extra => extra % 3))
  var editor = with_links(named(headings), dot)
  move_all(edit editor, moves)
  for link, name in destinations(editor, dot) {
    if headings[link].has('.') { expect name == "H{link}" and not has_warning(editor, link) }
  }
}

test "a link leads to its heading after any moves, whatever references the heading has" (
  choices: List<u8>,
  moves: Moves,
) {
  wordings = [
    "",
    " beyond section 2",
    " in sections 1.1 to 3",
    " 24 hours",
    " clause 2",
    " as [2 B](#2-b)",
    " as [section 1.1](#11-c)",
    ` as [this](#2-b "See section 3") and section 1`,
  ]
  shapes = [
    "# Front@", "# 1 A@", "## Notes@", "## 1.1 C", "## 1.2 D@", "### 2 Step@", "# 2 B", "# 3 E@",
    "# Back@", "## End@",
  ]
  headings = List.filled_by(shapes.size, at => {
    shapes[at].replace("@", wordings[(choices.get(at) else 0) % wordings.size])
  })

  var editor = with_links(named(headings), "")
  move_all(edit editor, moves)
  for link, name in destinations(editor, "") {
    expect name == "H{link}" and not has_warning(editor, link)
  }
}

test "a link that's tied to no heading gets a warning" {
  text = each("[x](#2-ete)\n# 1 A\n# 2 Été\n", "[x](#chapter-??1-pay)\n# Chapter 1 Leave\n")
  expect has_warning(open(text), 0)
}

test "however a renderer names a heading, its link is repaired or has a warning" {
  (title, words) = each(
    ("Pay", "pay"),
    ("Été", "ete"),
    ("Größe", "groesse"),
    ("Pay & tax", "pay-and-tax"),
    ("Pay \{.wide}", "pay"),
    ("Pay[^1]", "pay"),
  )
  prefix = each("", "_", "user-content-", "markdown-header-")
  var editor = open("[x](#{prefix}1-{words})\n# 1 {title}\n# 2 B\n")
  expect editor.step(:down)
  expect saved_text(editor).starts_with("[x](#{prefix}2-{words})") != has_warning(editor, 0)
}

test "a link to the top of the page needs no heading" {
  expect not has_warning(open("[x](#{each("", "top", "Top")})\n# 1\n"), 0)
}

type Turn = move(u8, u8, Side) | yes(u8) | no(u8) | point(u8, target: u8) | retitle(u8, u8) | undo
type Turns = List<Turn> where it.size <= 12

const new_titles = ["Rates", "Example", "Past", "B 1.1", "Past section 2", "Past section 2 too"]

fn take_turn(edit editor: Editor, turn: Turn) {
  (choice, reply): (u8, Reply) = match turn {
    :move(from, to, side) => return move_all(edit editor, [(from, to, side)])
    :retitle(section, title) => {
      editor.select(section % editor.outline.entries.size)
      _ = editor.retitle(new_titles[title % new_titles.size])
      return
    }
    :undo => {
      _ = editor.undo()
      return
    }
    :yes(index) => (index, :confirm)
    :no(index) => (index, :dismiss)
    :point(index, target) => (index, :point_at(target % editor.outline.entries.size))
  }

  count = editor.warnings.value.size
  if count > 0 { _ = editor.answer(choice % count, reply) }
}

test "no answer or title takes a link from its heading, whatever numbers the headings have" (
  choices: List<u8>,
  turns: Turns,
) {
  wordings = ["1.1", "1.2", "2.1", "clause 2", "section 9", "section 2 of chapter 1", "1.1 to 1.2"]
  shapes = [
    "# 1 A", "### Past @", "### Past @", "### Past @", "## 1.1 B @", "## 1.2 C", "# 2 D @",
    "## 2.1 E",
  ]
  headings = List.filled_by(shapes.size, at => {
    shapes[at].replace("@", wordings[(choices.get(at) else 0) % wordings.size])
  })

  var editor = with_links(named(headings), "")
  expect editor.step(:down)
  for turn in turns {
    take_turn(edit editor, turn)
    for link, name in destinations(editor, "") {
      expect name == "H{link}" and not has_warning(editor, link)
    }
  }
}

test "a new title takes no link from its heading, however many headings are alike" (
  extras: List<u8>,
  titles: List<(u8, Bool)>,
) {
  (dot, headings) = (each("", "."), alike_headings(extras))
  var editor = with_links(named(headings), dot)
  for (section, is_alike) in titles.first_items(6) {
    take_turn(edit editor, :retitle(section, if is_alike { 0 } else { 1 }))
    for link, name in destinations(editor, dot) {
      // A link with no dots is read as on GitHub, where #11-rates means 1.1 and not 11.
      if dot == "." and not headings[link].starts_with("## ") { continue }
      expect name == "H{link}" and not has_warning(editor, link)
    }
  }
}

// Whether the name that's used on line k still has the definition whose title is Dk, or one that
// leads to the same heading.
fn has_its_definition(text: Str, k: Size) -> Bool {
  lines = text.lines()
  name = lines[k].trim_prefix("See ").trim_suffix(".")
  own = lines.first_where(line => line.ends_with("'D{k}'")) else panic("it's kept")
  first = lines.first_where(line => line.starts_with("{name}: ")) else return false
  is_same_heading = not name.has('^') and own.has('#') and first.has('#')
  own.starts_with("{name}: ") and (first == own or is_same_heading)
}

// A move alone can give a name the spelling of one that has a doubtful number, as README.md says.
test "no answer takes a name from its definition" (choices: List<u8>, turns: Turns) {
  all = [
    "1.1", "1.2", "2.1", "1", "2", "section 1", "section 2", "section 3", "1.1 B", "^1.1", "^1.2",
  ]
  var names = List<Str>()
  for choice in choices { names.push_unique(all[choice % all.size]) }
  uses = names.map(name => "See [{name}].\n").join("")
  definitions = List.filled_by(names.size, at => {
    "\n[{names[at]}]: {if at % 2 == 0 { "d{at}.md" } else { "#11-b" }} 'D{at}'"
  })

  text = "{uses}# 1 A\n## 1.1 B\n## 1.2 C\n# 2 D\n## 2.1 E\n# Index\n{definitions.join("")}\n"
  var editor = open(text)
  expect editor.step(:down)
  for turn in turns {
    take_turn(edit editor, turn)
    unanswered = rewrite.new_text(Document.read(text), editor.outline.value).utf8_lossy()
    for k in 0..names.size {
      expect has_its_definition(saved_text(editor), k) or not has_its_definition(unanswered, k)
    }
  }
}
