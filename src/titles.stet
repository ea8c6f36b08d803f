// The titles that the writer has entered, and the document as it reads with them.
import unicode
import ./document { Document, Section }
import ./markdown { Span }
import ./outline { SectionId }
import ./passage { Passage }

pub table Refusal | reason: Str {
  empty           | "A title can't be empty."
  unprintable     | "A title can't have a control character in it."
  second_encoding | "FILE isn't UTF-8, so a title can add only ASCII characters."
}

// Each section that has a new title, before anything in it is settled.
pub type Titles { sections: Map<SectionId, Frozen<Section>> = Map() }

pub Titles is Equal

pub fn Titles.new() -> Titles { Titles {} }

pub fn Titles.applied_to(self, original: Frozen<Document>) -> Frozen<Document> {
  if @sections.is_empty() { return original }
  sections = List.filled_by(original.sections.size, id => copy @section(id, original.value))
  headings = Map.of_pairs(@sections.map((id, section) => (id, section.value.heading_words())))
  Frozen.of(Document { ..original.value, sections, index: original.index.with_titles(headings) })
}

fn Titles.section(self, id: SectionId, original: Document) -> read Section {
  if @sections.get(id) is some(section) { section.value } else { original.sections[id] }
}

// A section's title as it would be saved now.
pub type Written { id: SectionId, bytes: List<u8> }

pub fn Written.new(document: Document, id: SectionId) -> Written {
  section = document.sections[id]
  words = section.title_words()
  Written { id, bytes: copy section.passage.bytes[words.start..words.end] }
}

// A title that isn't UTF-8 is read as Latin-1, so that each byte comes back as it was.
pub fn Written.text(self) -> Text {
  if @bytes.utf8() is some(text) { text } else { @bytes.map(byte => "{Char(byte)}").join("") }
}

fn Written.encoded(self, title: Str) -> List<u8>? {
  if @bytes.utf8() is not none { return copy title.bytes }
  var bytes = List<u8>()
  for char in title.chars { bytes.push(try u8.of(Int(char))) }
  bytes
}

fn without_blanks(title: Str) -> Str {
  unicode.trim_where(title, char => char == '\t' or unicode.category(char).label == "Zs")
}

fn common_size(first: [u8], second: [u8]) -> Size {
  var size: Size = 0
  while size < first.size and second.get(size) == first[size] { size += 1 }
  size
}

// Returns the titles with this one in place of `was`, or none if it's the same.
pub fn Titles.with_title(self, original: Document, was: Written, entered: Str) -> Titles? {
  (old_title, title) = (was.text(), without_blanks(entered))
  if title == without_blanks(old_title) { return none }
  if title.is_empty() { fail Refusal.empty }

  added = title.bytes[title.first_bytes(common_size(title, old_title)).size..].utf8_lossy()
  if added.chars.any(char => char.is_unsafe_to_print() and char != '\t') {
    fail Refusal.unprintable
  }

  is_utf8 = original.homes().all(home => original.passage(home).bytes.utf8() is not none)
  if not is_utf8 and not added.bytes.is_ascii() { fail Refusal.second_encoding }

  bytes = was.encoded(title) else panic("it has the old title's letters, and ASCII")
  section = @section(was.id, original)
  typed = Passage {
    bytes: if was.bytes.is_empty() { concat([" ", bytes]) } else { bytes },
    first_line: 0,
    slots: [],
  }

  whole = Span { start: 0, end: typed.bytes.size }
  retitled = section.retitled(title, section.title_words().start, typed, whole)

  var sections = copy @sections
  if retitled.passage == original.sections[was.id].passage {
    _ = sections.swap_remove(was.id)
  } else {
    sections[was.id] = Frozen.of(retitled)
  }

  Titles { sections }
}
