import ./harness { open, told }
import ./wording

// What a section may hold, and a way to link to that. @ is a name.
const ways = [
  ("[@ Form]: https://x.example", "[text][@ form]"),
  ("> [@ form]: <a b.md> 'Title'", "[@\n  FORM][]"),
  ("[@]: a.png", "![@]"),
  ("[^@]: A note, in [brackets].", "text[^@][^other]"),
  ("###### The @ list", "[text](#the-@-list)"),
  ("###### @ é", "<a href=\"#@-%C3%A9\">text</a>"),
  ("###### List \{#@ .wide}", "[text](#@)"),
  ("<a name='@'></a> Text.", "[text](#@ \"Title\")"),
  ("<table class=x ID=\"@\">", "[unused @]: #@"),
]

// It has what's linked to in section `holder`, and the link in section `user`.
type Drawn { way: u8, holder: u8, user: u8, is_in_code: Bool }

const section_count = 4

// Returns the text, and the line of each link.
fn written(all: [Drawn]) -> (Text, List<Size>) {
  var text = "", lines = List<Size>.filled(all.size, 0)
  for section in 0..section_count {
    text.add("# {section + 1} T{section}\n")
    for at, drawn in all {
      (held, link) = ways[drawn.way % ways.size]
      if drawn.holder % section_count == section { text.add("\n{held.replace("@", "n{at}")}\n") }
      if drawn.user % section_count == section {
        fence = if drawn.is_in_code { "```" } else { "" }
        lines[at] = text.count("\n") + 2
        text.add("{fence}\n{link.replace("@", "n{at}")}\n{fence}\n")
      }
    }
  }

  (text, lines)
}

test "just the links that a deletion breaks are listed before it, and warned of after it" (
  all: List<Drawn>,
) {
  (text, lines) = written(all)
  doomed = each(0..section_count)
  var broken = List<Size>()
  for at, drawn in all {
    if drawn.holder % section_count == doomed
        and drawn.user % section_count != doomed
        and not drawn.is_in_code {
      broken.push(lines[at])
    }
  }

  var editor = open(text)
  expect editor.warnings.value.is_empty()
  editor.select(doomed)
  expect editor.propose_deletion()
  expect editor.referrers?.value.map(finding => finding.spot.line) == broken.sorted()

  editor.confirm_deletion()
  expect editor.warnings.value.map(warning => warning.spot.line) == broken.sorted()
  expect editor.undo() and editor.warnings.value.is_empty()
}

test "a link by a heading's title alone is listed, in words that name it" {
  var editor = open("# 1 Sick pay\n# 2 B\n[x](#sick-pay)\n")
  expect editor.propose_deletion()
  expect editor.referrers?.value.map(finding => wording.referrer(editor, finding))
    == ["§2: links to #sick-pay, which is in §1"]

  editor.confirm_deletion()
  expect told(editor) == ["§1: links to #sick-pay, which is deleted"]
}
