// Follows links to headings as a reader would, with none of the program's scanners. The line below
// each heading names it, and line k at the top of the text links to the kth heading.
import ./document { Document }
import ./editor { Editor }
import ./rewrite

// Lists each heading's anchor and name. As on GitHub, a repeated anchor gets -1, -2 and so on.
fn anchors_in(text: Str, dot: Str) -> List<(Text, Text)> {
  lines = text.lines()
  var found = List<(Text, Text)>(), seen = Map<Text, Int>()
  for at, line in lines {
    if not line.starts_with("#") { continue }
    words = line.trim_start_chars("#").trim().lower_ascii()
    slug = words.replace(". ", " ").replace(".", dot).replace(" ", "-")
    earlier = seen.get(slug) else 0
    found.push((if earlier == 0 { copy slug } else { "{slug}-{earlier}" }, copy lines[at + 1]))
    seen.increment(slug)
  }

  found
}

fn with_links(body: Str, dot: Str) -> Editor {
  links = anchors_in(body, dot).map(((anchor, _)) => "[x](#{anchor})\n")
  Editor.new(Document.read(links.join("") + body))
}

fn saved(editor: Editor) -> Text {
  rewrite.new_text(editor.document.value, editor.outline.value).utf8_lossy()
}

fn has_warning(editor: Editor, link: Size) -> Bool {
  editor.warnings.value.any(warning => warning.spot.line == link + 1)
}

fn named(headings: [Text]) -> Text {
  List.filled_by(headings.size, at => "{headings[at]}\nH{at}\n").join("")
}

test "a link to 11.1 isn't taken for one to 1.11" {
  text = "[x](#11.1-rates)\n# 1 A\n## 1.11 Rates\n# 11 B\n## 11.1 Rates\n"
  expect saved(Editor.new(Document.read(text))).starts_with("[x](#2.1-rates)")
}

test "there's a warning when two headings with one anchor change places" {
  var editor = with_links(named(["# 1 A", "## Example", "# 2 B", "## Example"]), "")
  expect editor.step(:down)
  expect has_warning(editor, 1) and has_warning(editor, 3)
}
