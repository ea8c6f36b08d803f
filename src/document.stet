// The text as it was opened, cut into sections. It never changes: an Outline says what's moved,
// and the writer's Titles and Choices make copies of it.
part resolving, retitling, scanning

import ./anchors { HeadingLink, Target }
import ./hyperlinks { Hyperlink }
import ./markdown { Heading, Span, Structure, excerpt, is_in_any }
import ./names { NamedLink, Names }
import ./numbering { Numbering }
import ./outline { Outline, SectionId }
import ./passage {
  Chapter, Label, NameUse, NumberId, Passage, Range, Reference, Role, SectionLink, Slot,
}
import ./references { Mention }
import ./respelling { with_nbsp, with_stars }
import ./sections { DateOrQuantity, NumberedHeading, Sections, normalize }
import ./splicing
import ./tokens { Token, broken_mark }
import ./verbatim

pub data Section {
  old_number: Text,
  // Whether a later section has the same number. References are tied to this one.
  shares_number: Bool = false,
  title: Text,
  // How many parts its old number has, and how many marks its heading has.
  level: Size,
  marks: Size,
  // Its heading and its own text, without its subsections.
  passage: Passage,
  loose_headings: List<LooseHeading>,
  retitling: Retitling? = none,
}

// An unnumbered heading such as "# Part II", which is in a section's text but isn't below it.
pub data LooseHeading { spot: Spot, has_quantity: Bool }

pub data Document {
  // What comes before the first section, such as a title and a preface. It stays there.
  front: Passage,
  // In their original order, so that a SectionId is a position in this list.
  sections: List<Section>,
  // Unnumbered chapters after the last section, such as a glossary. They stay at the end.
  back: Passage,
  chapter_marks: Size,
  first_chapter: Size,
  index: anchors.Index,
  // Until the writer has entered a title or made a choice, nothing has to be searched for those.
  has_titles_or_choices: Bool = false,
}
  where sections.size > 0
    and sections[0].level == 1
    and chapter_marks >= 1
    and every id, section in sections { section.has_heading(id) }

// Whether its first two slots are its own heading's marks and number.
fn Section.has_heading(self, id: SectionId) -> Bool {
  [first, second, ..] = @passage.slots else return false
  first.role is :marks
    and first.span.size() == @marks
    and 1 <= @marks <= markdown.max_marks
    and @passage.original(first).all(byte => byte == '#')
    and second.role == :heading_number(id)
}

// Which passage something is in.
pub type Home = front | section(SectionId) | back

// `line` is a line of the original file, and `offset` counts bytes from the start of the passage.
pub data Spot { home: Home, line: Size, offset: Size }

pub data NoSections {}

// `file_name` has no folders. A link that has it in front of its # is a link within the text.
pub fn Document.read(text: [u8], file_name: Str? = none) -> Document {
  // Every byte is in exactly one passage, and the passages are in order.
  claim if succeeds {
    result.front.bytes + all_bytes(result.sections) + result.back.bytes == text
  }

  var source = Source.new(text, anchors.Index.new(file_name))

  // A heading may have a link in it, whose label is only understood once every heading is known.
  source.index = source.anchor_index(file_name)
  source.index = source.anchor_index(file_name)

  (headings, back_start) = (source.found.headings, source.back_start)
  var all_sections = List<Section>()
  for id, numbered in headings {
    invariant all_sections.size == id
    invariant id == 0
      or is_stretch(
        all_bytes(all_sections),
        text,
        headings[0].heading.start,
        headings.get(id)?.heading.start else back_start,
      )

    end = headings.get(id + 1)?.heading.start else back_start
    all_sections.push(source.section(id, numbered, end))
    first = source.find(all_sections[id].old_number) else panic("every heading's number is listed")
    if first != id { all_sections[first].shares_number = true }
  }

  Document {
    front: source.passage(Span { start: 0, end: headings[0].heading.start }, 1, []),
    sections: all_sections,
    back: source.passage(Span { start: back_start, end: text.size }, source.back_line, []),
    chapter_marks: source.found.chapter_marks,
    first_chapter: source.found.first_chapter,
    index: source.index,
  }
}

spec fn all_bytes(some_sections: [Section]) -> [u8] {
  some_sections.flat_map(section => section.passage.bytes)
}

spec fn is_stretch(part: [u8], text: [u8], start: Int, end: Int) -> Bool {
  0 <= start <= end <= text.size and part == text[start..end]
}

pub fn Document.original_outline(self) -> Outline {
  // It has every section, in the file's order.
  claim result.entries.size == @sections.size
  claim every at, entry in result.entries { entry.id == at }

  // Opening a text doesn't make a chapter of any section whose number has more than one part.
  claim every at, entry in result.entries {
    if entry.depth == 1 { @sections[at].level <= 1 }
  }

  Outline.from_levels(@sections.map(section => Int(section.level)))
}

pub fn Document.has_new_titles(self) -> Bool { @sections.any(section => section.is_retitled()) }

// Lists the passages in their original order.
pub fn Document.homes(self) -> List<Home> {
  claim result.size == @sections.size + 2
    and result[0] is :front
    and result[result.size - 1] is :back
  claim every id in 0..@sections.size { result[id + 1] == :section(id) }

  var homes: List<Home> = [:front]
  for id in 0..@sections.size { homes.push(:section(id)) }
  homes + [:back]
}

pub fn Document.passage(self, home: Home) -> read Passage {
  match home {
    :front => @front
    :section(id) => @sections[id].passage
    :back => @back
  }
}

// Returns the whole number that the one at a spot stands for, if it means this section. That's 1.2
// for the 2 of "section 2 of chapter 1". A chapter's is kept as written, be it 4 or 4.0.
pub fn Document.number_meant(self, spot: Spot, id: SectionId) -> Text {
  if spot.home is :section(home)
      and @sections[home].retitling is some(retitling)
      and retitling.numbers_meant.get(spot.offset) is some(number) {
    return number
  }

  if @sections[id].level > 1 { return @sections[id].old_number }
  bytes = @passage(spot.home).bytes
  excerpt(bytes, markdown.number_at(bytes, spot.offset) else panic("the spot is a number's"))
}

fn ids_by_number(text: [u8], headings: [NumberedHeading]) -> Map<Text, SectionId> {
  var ids = Map<Text, SectionId>()
  for id, numbered in headings {
    number = normalize(excerpt(text, numbered.number))
    _ = ids.get_or_insert(number, id)

    // Chapter 4 is also known as 4.0, if that's how its heading has it.
    if numbered.level == 1 { _ = ids.get_or_insert(number.trim_suffix(".0"), id) }
  }

  ids
}

fn ids_by_new_number(numbering: Numbering, section_count: Size) -> Map<Text, SectionId> {
  var ids = Map<Text, SectionId>()
  for id in 0..section_count { ids[numbering.number(id) else continue] = id }
  ids
}

// The whole text while it's being cut up. Its spans count from the start of the file.
type Source {
  text: [u8],
  structure: Structure,
  found: Sections,
  // Where the back begins, and its first line.
  back_start: Size,
  back_line: Size,
  names: Names,
  // These say which section a number means and which is inside which, for what's being read.
  ids: Map<Text, SectionId>,
  numbering: Numbering,
  index: anchors.Index,
}

// A number means the section that has it in `renumbered`, if that's given, or else in the text.
fn Source.new(text: [u8], take index: anchors.Index, renumbered: Numbering? = none) -> Source {
  claim if succeeds { result.text == text }

  structure = markdown.structure(text)
  found = sections.find(text, structure.headings) else fail NoSections {}
  last = found.headings[found.headings.size - 1].heading
  back_heading = structure.headings.first_where(heading => {
    heading.start > last.start and heading.marks.size() <= found.chapter_marks
  })

  (ids, numbering) = match renumbered {
    some(now) => (ids_by_new_number(now, found.headings.size), copy now)
    none => {
      outline = Outline.from_levels(found.headings.map(each => Int(each.level)))
      (ids_by_number(text, found.headings), Numbering.new(outline))
    }
  }

  Source {
    text,
    back_start: back_heading?.start else text.size,
    back_line: back_heading?.start_line else 0,
    names: Names(text, structure),
    structure,
    found,
    ids,
    numbering,
    index,
  }
}

fn Source.find(self, number: Str) -> SectionId? { try @ids.get(normalize(number)) }

fn Source.home_at(self, position: Size) -> Home {
  if position >= @back_start { return :back }
  begun = @found.headings.partition_point(section => section.heading.start <= position)
  if begun == 0 { :front } else { :section(begun - 1) }
}

// An anchor's numbers are its heading's slots, so that the two change together.
fn Source.anchor_index(self, file_name: Str?) -> anchors.Index {
  var index = anchors.Index.new(file_name)
  for heading in @structure.headings {
    home = @home_at(heading.start)
    var own = List<Slot>()
    if home is :section(id) and @found.headings[id].heading == heading {
      own.push(Slot {
        span: @found.headings[id].number,
        line: heading.line,
        role: :heading_number(id),
      })
    }

    words = @passage(Span { start: heading.marks.end, end: heading.title.end }, heading.line, own)
    index.add(home, words.bytes, words.slots)
    if heading.number is not none {
      index.add_title(words, heading.title.start - heading.marks.end, heading.title.start)
    }
  }

  index
}

fn Source.section(self, id: SectionId, numbered: NumberedHeading, end: Size) -> Section {
  claim numbered.heading.start <= end <= @text.size
  claim result.passage.bytes == @text[numbered.heading.start..end]

  heading = numbered.heading
  var slots: List<Slot> = [
    Slot { span: heading.marks, line: heading.line, role: :marks },
    Slot { span: numbered.number, line: heading.line, role: :heading_number(id) },
  ]
  var loose_headings = List<LooseHeading>()
  for inner in @headings_in(Span { start: heading.title.end, end }) {
    if inner.marks.size() > heading.marks.size() {
      slots.push(Slot { span: inner.marks, line: inner.line, role: :marks })
    } else {
      offset = inner.marks.start - heading.start
      loose_headings.push(LooseHeading {
        spot: Spot { home: :section(id), line: inner.line, offset },
        has_quantity: inner.number is some(number)
          and @dates_and_quantities_in(number).any(found => not found.is_date),
      })
    }
  }

  Section {
    old_number: excerpt(@text, numbered.number),
    title: excerpt(@text, heading.title),
    level: numbered.level,
    marks: heading.marks.size(),
    passage: @passage(Span { start: heading.start, end }, heading.start_line, slots),
    loose_headings,
  }
}

fn Source.headings_in(self, span: Span) -> [Heading] {
  first = @structure.headings.partition_point(heading => heading.start < span.start)
  end = @structure.headings.partition_point(heading => heading.start < span.end)
  @structure.headings[first..end]
}

fn Source.dates_and_quantities_in(self, span: Span) -> [DateOrQuantity] {
  all = @found.dates_and_quantities
  first = all.partition_point(number => number.span.start < span.start)
  all[first..all.partition_point(number => number.span.start < span.end)]
}
