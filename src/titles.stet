// The titles that the writer has entered, and the document as it reads with them.
import unicode
import ./document { Document, Section }
import ./headings { WrittenHeading, common_size }
import ./markdown { Span }
import ./numbering { Numbering }
import ./outline { SectionId }
import ./passage { Passage }
import ./splicing

pub type Refusal = empty | unprintable | second_encoding | new_link | lost_link(address: Text)

// Each section that has a new title, before anything in it is settled.
pub type Titles { sections: Map<SectionId, Frozen<Section>> = Map() }

pub Titles is Equal

pub fn Titles.new() -> Titles { Titles {} }

// A section with its new title, if it has one.
pub spec fn Titles.entered(self, id: SectionId) -> Section? { (try @sections.get(id)).value }

pub fn Titles.applied_to(self, original: Frozen<Document>) -> Frozen<Document> {
  // Each section is in its own place, with its own title, and the rest is as it was.
  claim result.sections.size == original.sections.size
    and result.first_chapter == original.first_chapter
  claim identical(result.front, original.front) and identical(result.back, original.back)
  claim every id, was in original.sections { identical(result.sections[id], @entered(id) else was) }

  if @sections.is_empty() { return original }
  sections = List.filled_by(original.sections.size, id => copy @section(id, original.value))
  words = Map.of_pairs(@sections.map((id, section) => (id, section.value.heading_words())))
  Frozen.of(Document { ..original.value, sections, index: original.index.with_titles(words) })
}

fn Titles.section(self, id: SectionId, original: Document) -> read Section {
  if @sections.get(id) is some(section) { section.value } else { original.sections[id] }
}

fn without_blanks(title: Str) -> Str {
  unicode.trim_where(title, char => char == '\t' or unicode.category(char).label == "Zs")
}

// Returns the titles with this one in place of `was`, or none if it's the same. `typed_before` is
// as in `Document.read_typed`.
pub fn Titles.with_title(
  self,
  original: Document,
  was: WrittenHeading,
  entered: Str,
  numbering: Numbering,
  typed_before: Size,
) -> Titles? {
  claim if succeeds and result is some(after) {
    every id: SectionId { id == was.id or identical(after.entered(id), @entered(id)) }
  }

  (old_title, title) = (was.title(), without_blanks(entered))
  if title == without_blanks(old_title) { return none }
  if title.is_empty() { fail Refusal.empty }

  added = title.bytes[title.first_bytes(common_size(title, old_title)).size..].utf8_lossy()
  if added.chars.any(char => char.is_unsafe_to_print() and char != '\t') {
    fail Refusal.unprintable
  }

  is_utf8 = original.homes().all(home => original.passage(home).bytes.utf8() is not none)
  if not is_utf8 and not added.bytes.is_ascii() { fail Refusal.second_encoding }

  line = was.line_with(title)
  (cut, typed_start) = was.kept_by(line)
  typed = splicing.part_of(
    original.read_typed(line, was.line_number, numbering, typed_before),
    Span { start: typed_start, end: line.size },
  )
  if has_link_to_repair(typed) { fail Refusal.new_link }

  retitled = @section(was.id, original).retitled(title, cut, typed, numbering)
  var sections = copy @sections
  if retitled.passage == original.sections[was.id].passage {
    _ = sections.swap_remove(was.id)
  } else {
    sections[was.id] = Frozen.of(retitled)
  }

  Titles { sections }
}

// The program knows anchors and names only as the file has them, so it couldn't keep these right.
fn has_link_to_repair(typed: Passage) -> Bool {
  not typed.section_links.is_empty()
    or not typed.heading_links.is_empty()
    or typed.name_uses.any(use => use.title is not none)
    or typed.slots.any(slot => slot.id is :in_name(_, _) and slot.role is :reference(_) | :dangling)
}
