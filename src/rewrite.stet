// Writes a document in the order of an outline, and the table of its old and new numbers.
import ./clashes
import ./document { Document, Home, Section }
import ./markdown { Span, max_marks }
import ./numbering { Numbering }
import ./outline { Entry, Outline, SectionId }
import ./passage { NumberId, Passage, Reference, Role }
import ./sections { normalize }
import ./slugs
import ./tokens { broken_mark }

// A heading's anchor in the new text, and how many headings ahead of it have the same one. Some
// renderers make it of the title alone.
data Slug { text: Text, repeats: Size, of_title: Text }

type Writer {
  numbering: Numbering,
  taken: Set<Text>,
  recounts: Map<Size, Size> = Map(),
  held: Set<NumberId> = Set(),
  // These are only made if a link needs a new anchor.
  slugs: Map<SectionId, Slug> = Map(),
}
  // `taken` has every number that's now in use, and no other.
  claim every number: Text { @taken.has(number) == is_in_use(@numbering, number) }

spec fn is_in_use(numbering: Numbering, number: [u8]) -> Bool {
  any id: SectionId { numbering.written(id) == number }
}

fn Writer.new(document: Document, outline: Outline) -> Writer {
  claim identical(result.numbering, Numbering.new(outline, document.first_chapter))
  claim document.has_titles_or_choices or result.held.is_empty()

  numbering = Numbering.new(outline, document.first_chapter)
  var taken = Set<Text>()
  for at, entry in outline.entries {
    invariant every number in taken { is_in_use(numbering, number) }
    invariant every earlier in outline.entries[..at] {
      numbering.number(earlier.id) is some(number) and taken.has(number)
    }

    taken.add(numbering.number(entry.id) else panic("every section of the outline has a number"))
  }

  var writer = Writer { numbering, taken }
  if not document.has_titles_or_choices { return writer }
  writer.recounts = document.index.recounts(writer.numbering)
  writer.held = clashes.find(document, writer.numbering)
  if has_new_addresses(document) { writer.slugs = writer.all_slugs(document, outline) }
  writer
}

fn has_new_addresses(document: Document) -> Bool {
  document.homes().any(
    home => document.passage(home).slots
      .any(slot => slot.role is :address(_, _, _) | :title_address(_))
  )
}

// No heading's anchor depends on the addresses of the links in it, so those needn't be known yet.
fn Writer.all_slugs(self, document: Document, outline: Outline) -> Map<SectionId, Slug> {
  var found = Map<SectionId, Slug>(), seen = Map<Text, Size>()
  for home in [Home.front] + outline.entries.map(entry => Home.section(entry.id)) {
    written = @rewritten(document.passage(home), 0)
    structure = markdown.passage_structure(written)
    for at, heading in structure.headings {
      text = slugs.of_heading(written[heading.marks.end..heading.title.end])
      edit earlier = seen.get_or_insert(text, 0)
      if at == 0 and home is :section(id) {
        words = markdown.title_words(written, heading)
        found[id] = Slug {
          text,
          repeats: earlier,
          of_title: slugs.of_heading(written[words.start..words.end]),
        }
      }

      earlier += 1
    }
  }

  found
}

pub fn new_text(document: Document, outline: Outline) -> List<u8> {
  // Between the front and the back, each section is written once, in the outline's order.
  claim if Writer.new(document, outline) returns expected {
    result
      == expected.rewritten(document.front, 0)
        + with_line_breaks(outline.entries.map(entry => expected.section_text(document, entry)))
          .join([])
        + expected.rewritten(document.back, 0)
  }

  writer = Writer.new(document, outline)
  parts = with_line_breaks(outline.entries.map(entry => writer.section_text(document, entry)))
  writer.rewritten(document.front, 0) + parts.join([]) + writer.rewritten(document.back, 0)
}

// Lists the passages as they're saved, but with the marks that they had.
pub fn written_passages(document: Document, outline: Outline) -> List<(Home, List<u8>)> {
  writer = Writer.new(document, outline)
  homes = [Home.front] + outline.entries.map(entry => Home.section(entry.id)) + [Home.back]
  homes.map(home => (home, writer.rewritten(document.passage(home), 0)))
}

// Returns what's saved in each of the slots that begin in a span. None of them is a heading's
// marks.
pub fn fillings(
  document: Document,
  outline: Outline,
  passage: Passage,
  span: Span,
) -> List<(Span, List<u8>)> {
  writer = Writer.new(document, outline)
  passage.slots_in(span).map(slot => {
    (slot.span, writer.filling(slot.role, slot.id, passage.original(slot), 0))
  })
}

// Has a line for each section in the old order, with tabs between its columns.
pub fn number_table(document: Document, outline: Outline) -> Text {
  // Its numbering is the one that `Writer.new` gives the headings.
  claim if Numbering.new(outline, document.first_chapter) returns in_headings {
    result.bytes == "old\tnew\ttitle\n" + rows(document.sections, in_headings)
  }

  numbering = Numbering.new(outline, document.first_chapter)
  var text = "old\tnew\ttitle\n"
  for id, section in document.sections {
    invariant text.bytes == "old\tnew\ttitle\n" + rows(document.sections[..id], numbering)

    new_number = numbering.number(id) else "deleted"
    text.add("{section.old_number}\t{new_number}\t{section.title.replace("\t", " ")}\n")
  }

  text
}

spec fn rows(listed: [Section], numbering: Numbering) -> [u8] {
  section = listed.last() else return []
  id = SectionId.of(listed.size - 1) else return []
  rows(listed[..id], numbering)
    + section.old_number.bytes
    + "\t"
    + (numbering.written(id) else "deleted")
    + "\t"
    + section.title.bytes.replace("\t", " ")
    + "\n"
}

// A heading that stays at its level keeps its marks, even if they're unusual for that level.
fn added_marks(document: Document, section: Section, depth: Size) -> Int {
  if depth == section.level { 0 } else { document.chapter_marks + depth - 1 - section.marks }
}

fn Writer.section_text(self, document: Document, entry: Entry) -> List<u8> {
  require entry.id < document.sections.size
  spec own = document.sections[entry.id]
  claim result == @rewritten(own.passage, added_marks(document, own, entry.depth))

  // It begins with its heading, which has the marks for its level and the number in the table.
  spec marks = if entry.depth == own.level {
    own.marks
  } else {
    min(document.chapter_marks + entry.depth - 1, 6)
  }

  claim if entry.depth >= 1 {
    @numbering.written(entry.id) is some(number)
      and own.passage.opening(repeated_byte('#', marks), number).is_prefix_of(result)
  }

  section = document.sections[entry.id]
  @rewritten(section.passage, added_marks(document, section, entry.depth))
}

fn Writer.rewritten(self, passage: Passage, added_marks: Int) -> List<u8> {
  claim result == passage.filled(passage.slots.map(slot => {
    @filling(slot.role, slot.id, passage.original(slot), added_marks)
  }))

  passage.filled(passage.slots.map(slot => {
    @filling(slot.role, slot.id, passage.original(slot), added_marks)
  }))
}

// Returns what's written in a slot that held `was`.
fn Writer.filling(self, role: Role, number_id: NumberId, was: [u8], added_marks: Int) -> List<u8> {
  // A reference gets the number that's in its section's heading, or else one that no heading has.
  spec broken = if was.starts_with("??") { was } else { "??" + was }
  claim if role is :heading_number(id) { @numbering.written(id) == result }
  spec is_held = number_id is :in_name(_, _) and @held.has(number_id)
  claim if role is :reference(reference) {
    if @numbering.written(reference.target) is none or is_held {
      result == broken
    } else {
      reference.is_written_as(result, @numbering)
    }
  }

  // So does an anchor, with the separator that it had.
  claim if role is :anchor(reference, _) {
    match reference.number(@numbering) {
      some(number) if not is_held => result == number.bytes.replace(".", separator_in(was))
      else => result == broken
    }
  }

  // A link that was pointed at a section that's now deleted is as it was, with its number marked.
  claim if role is :address(reference, _, number) and @numbering.written(reference.target) is none {
    result
      == if was[number.start..].starts_with("??") {
        was
      } else {
        was[..number.start] + "??" + was[number.start..]
      }
  }

  // A number that meant no section is marked exactly when it would now mean one.
  claim if role is :dangling {
    result == if is_in_use(@numbering, normalize(was.utf8_lossy())) { broken } else { was }
  }

  claim if role is :doubtful(_, _)
      | :heading_date
      | :heading_quantity
      | :plain
      | :dismissed
      | :echo(_, _) {
    result == was
  }

  claim if role is :marks and was.size + added_marks >= 1 {
    result == repeated_byte('#', min(was.size + added_marks, 6))
  }

  match role {
    // Below Markdown's last level, only the number shows how deep a section is.
    :marks => "#".repeat(min(was.size + added_marks, max_marks)).into_bytes()
    :heading_number(id) =>
      (@numbering.number(id) else panic("a deleted section isn't written")).into_bytes()
    :reference(reference) => @number(reference, number_id)?.into_bytes() else marked(was)
    :anchor(reference, _) => {
      number = @number(reference, number_id) else return marked(was)
      number.replace(".", separator_in(was)).into_bytes()
    }
    :address(reference, _, number) => {
      separator = separator_in(was[number.start..number.end])
      @address(reference.target, separator)?.into_bytes()
        else concat([was[..number.start], marked(was[number.start..])])
    }
    :title_address(id) => (@slugs.get(id) else return was).of_title.bytes
    :suffix(anchor) => suffix(@recounts.get(anchor) else return was).into_bytes()
    // It pointed nowhere, so it mustn't start to point at a section that has taken its number.
    :dangling => if @taken.has(normalize(was.utf8_lossy())) { marked(was) } else { was }
    :doubtful(_, _) | :heading_date | :heading_quantity | :plain | :dismissed | :echo(_, _) => was
  }
}

// Returns none if the number has to be kept as it was.
fn Writer.number(self, reference: Reference, id: NumberId) -> Text? {
  if id is :in_name(_, _) and @held.has(id) { none } else { reference.number(@numbering) }
}

// A number may have its mark already, from an earlier session.
fn marked(number: [u8]) -> List<u8> {
  if number.starts_with(broken_mark) { number } else { concat([broken_mark, number]) }
}

// Returns what follows the # of a link to a section, or none if that's deleted.
fn Writer.address(self, id: SectionId, separator: Str) -> Text? {
  (number, slug) = (try @numbering.number(id), try @slugs.get(id))
  if separator.is_empty() or not number.has('.') { return slug.text + suffix(slug.repeats) }

  // With its parts kept apart, the number is no other heading's.
  (before, after) = slug.text.cut_text(number.replace(".", ""))
  before + number.replace(".", separator) + (after else panic("an anchor has its heading's number"))
}

fn suffix(repeats: Size) -> Text {
  if repeats == 0 { "" } else { "-{repeats}" }
}

// Markdown's renderers differ on what they put between the parts of a number in an anchor.
fn separator_in(number: [u8]) -> Str {
  claim result is "." | "-" | "_" | ""
  claim if result == "" {
    not number.any(byte => byte is '.' | '-' | '_')
  } else {
    number.has(result[0])
  }

  if number.has('.') {
    "."
  } else if number.has('-') {
    "-"
  } else if number.has('_') {
    "_"
  } else {
    ""
  }
}

// If the file's last line has no line break and is moved up, the next heading would be joined to
// it. So it gets the break from the line that's now last, and the file ends as it did.
fn with_line_breaks(take parts: List<List<u8>>) -> List<List<u8>> {
  spec given = old parts
  claim result.size == given.size
  claim match given.find_where(part => not part.ends_with("\n")) {
    some(at) if at < given.size - 1 => is_break_lent(given, result, at)
    else => result == given
  }

  unfinished = parts.find_where(part => not part.ends_with("\n")) else return parts
  last = parts.size - 1
  if unfinished == last { return parts }
  if not parts[last].ends_with("\n") { panic("only the file's last line can have no line break") }
  break_size = if parts[last].ends_with("\r\n") { 2 } else { 1 }
  line_break = parts[last].split_off(parts[last].size - break_size)
  parts[unfinished].append(line_break)
  parts
}

// Whether one whole line break went from the last part to this one, and nothing else changed.
spec fn is_break_lent(before: [List<u8>], after: [List<u8>], borrower: Size) -> Bool {
  last = before.size - 1
  if not borrower < last or after.size != before.size { return false }
  line_break: [u8] = if before[last].ends_with("\r\n") { "\r\n" } else { "\n" }
  after[borrower] == before[borrower] + line_break
    and after[last] + line_break == before[last]
    and every at in 0..last { at == borrower or after[at] == before[at] }
}
