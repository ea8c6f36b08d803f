import ./outline { Outline, Place }
import ./terms

fn problems(text: Str, change: fn(Outline) -> Outline) -> List<(Size, Problem)> {
  document = Document.read(text)
  numbering = Numbering.new(change(document.original_outline()))
  find(document, findings.find(document, terms.find(document)), numbering)
    .map(warning => (warning.spot.line, warning.problem))
}

fn to_front(outline: Outline, start: Size) -> Outline {
  outline.moved(start, Place { position: 0, depth: 1 })
}

const with_term = "# 1 A\nA **shift** is work.\n# 2 B\nSwap shifts.\n# 3 C\n"

test "a term that's moved ahead of its definition is noticed" {
  expect problems(with_term, outline => outline).is_empty()
  expect problems(with_term, outline => to_front(outline, 2)).is_empty()
  expect problems(with_term, outline => to_front(outline, 1))
    == [(4, :used_early("shift", :section(0)))]
}

test "so is a term whose definition is deleted, unless its use is too" {
  expect problems(with_term, outline => outline.without(0)) == [(4, :definition_deleted("shift"))]
  expect problems(with_term, outline => outline.without(0).without(0)).is_empty()
}

test "a term that was early already is told apart, and can be mended" {
  text = "# 1 A\nshift\n# 2 B\n**shift**\n"
  expect problems(text, outline => outline) == [(2, :was_used_early("shift", :section(1)))]
  expect problems(text, outline => to_front(outline, 1)).is_empty()
}

test "a range has to cover the same sections" {
  text = "sections 2 to 4\n# 1 A\n# 2 B\n# 3 C\n# 4 D\n"
  expect problems(text, outline => outline.without(0)).is_empty()
  expect problems(text, outline => to_front(outline, each(2, 3))) == [(1, :range_changed)]
  expect problems(text, outline => to_front(outline, 2).moved(1, Place { position: 2, depth: 1 }))
    == [(1, :range_changed)]
  expect problems(text, outline => outline.without(1)) == [(1, :target_deleted(1))]
}

test "a doubtful number matters only once its section is renumbered" {
  text = "# 1 A\n## 1.1 B\nas 1.1 says\n# 2 C\n"
  expect problems(text, outline => outline).is_empty()
  expect problems(text, outline => to_front(outline, 2)) == [(3, :left_alone(1))]
}

test "a doubtful 1 still means chapter 1.0 when that's saved as 1" {
  text = "# 1.0 A\nclause 1\nclause 1.0\n# 2.0 B\n"
  expect problems(text, outline => outline) == [(3, :left_alone(0))]
  expect problems(text, outline => to_front(outline, 1))
    == [(2, :left_alone(0)), (3, :left_alone(0))]
}

test "faults in the original are reported" {
  expect problems(
    "# 1 A\nsection 9, section ??1\n[x](#??1-a)\n# Part II\n# 1 B\nsection 1\n",
    outline => outline,
  ) == [(2, :dangling), (2, :dangling), (3, :dangling), (6, :shared_number(0)), (4, :loose_heading)]
}

test "each unnumbered heading that isn't below its section's is reported, until that's deleted" {
  text = "# 1 A\n## 1.1 B\n## Notes\n### Below\n# Part II\n# 2 C\n"
  expect problems(text, outline => outline) == [(3, :loose_heading), (5, :loose_heading)]
  expect problems(text, outline => outline.without(1)).is_empty()
}

test "a number within a chapter gets a warning even if its section now has just that number" {
  text = "# 1.0 A\nsection 2 of chapter {each("1", "1.0")}\n## 1.1 B\n## 1.2 C\n"
  expect problems(text, outline => outline).is_empty()
  expect problems(text, outline => outline.moved(2, Place { position: 2, depth: 1 }))
    == [(2, :left_alone(2))]
}

test "a term is used however its space is spelled, and no tag defines one" {
  use = "sick{each("&nbsp;", "&#160;", "&#xA0;")}leave"
  expect problems("# 1 A\n{use} rota\n# 2 B\n**sick leave** <b>rota</b>\n", outline => outline)
    == [(2, :was_used_early("sick leave", :section(1)))]
}
