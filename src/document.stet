// The text as it was opened, cut into sections. It never changes: an Outline says what's moved.
import ./anchors
import ./hyperlinks
import ./markdown { Heading, Span, Structure, excerpt, is_in_any }
import ./names { Names }
import ./outline { Outline, SectionId }
import ./passage { NameUse, Passage, Reference, Role, Slot }
import ./references { Mention }
import ./sections { NumberedHeading, normalize }
import ./tokens { Token }

pub data Section {
  old_number: Text,
  // Whether a later section has the same number. References are tied to this one.
  shares_number: Bool = false,
  title: Text,
  // How many parts its old number has, and how many marks its heading has.
  level: Size,
  marks: Size,
  // Its heading and its own text, without its subsections.
  passage: Passage,
  // Unnumbered headings in that text that aren't below its own, such as "# Part II".
  loose_headings: List<Spot>,
}

pub data Document {
  // What comes before the first section, such as a title and a preface. It stays there.
  front: Passage,
  // In their original order, so that a SectionId is a position in this list.
  sections: List<Section>,
  // Unnumbered chapters after the last section, such as a glossary. They stay at the end.
  back: Passage,
  chapter_marks: Size,
  first_chapter: Size,
  index: anchors.Index,
}
  where sections.size > 0
    and sections[0].level == 1
    and chapter_marks >= 1
    and every id, section in sections { section.has_heading(id) }

// Whether its first two slots are its own heading's marks and number.
fn Section.has_heading(self, id: SectionId) -> Bool {
  [first, second, ..] = @passage.slots else return false
  first.role is :marks
    and first.span.size() == @marks
    and 1 <= @marks <= markdown.max_marks
    and @passage.original(first).all(byte => byte == '#')
    and second.role == :heading_number(id)
}

// Which passage something is in.
pub type Home = front | section(SectionId) | back

// `line` is a line of the original file, and `offset` counts bytes from the start of the passage.
pub data Spot { home: Home, line: Size, offset: Size }

pub data NoSections {}

pub fn Document.read(text: [u8]) -> Document {
  // Every byte is in exactly one passage, and the passages are in order.
  claim if succeeds {
    result.front.bytes + all_bytes(result.sections) + result.back.bytes == text
  }

  structure = markdown.structure(text)
  found = sections.find(text, structure.headings) else fail NoSections {}
  last = found.headings[found.headings.size - 1].heading
  back_heading = structure.headings.first_where(heading => {
    heading.start > last.start and heading.marks.size() <= found.chapter_marks
  })

  back_start = back_heading?.start else text.size

  var source = Source {
    text,
    structure,
    numbered: found.headings,
    back_start,
    names: Names(text, structure),
    ids: ids_by_number(text, found.headings),
    index: anchors.Index.new(),
  }

  // A heading may have a link in it, whose label is only understood once every heading is known.
  source.index = source.anchor_index()
  source.index = source.anchor_index()

  var all_sections = List<Section>()
  for id, numbered in found.headings {
    invariant all_sections.size == id
    invariant id == 0
      or is_stretch(
        all_bytes(all_sections),
        text,
        found.headings[0].heading.start,
        found.headings.get(id)?.heading.start else back_start,
      )

    end = found.headings.get(id + 1)?.heading.start else back_start
    all_sections.push(source.section(id, numbered, end))
    first = source.find(all_sections[id].old_number) else panic("every heading's number is listed")
    if first != id { all_sections[first].shares_number = true }
  }

  Document {
    front: source.passage(Span { start: 0, end: found.headings[0].heading.start }, 1, []),
    sections: all_sections,
    back: source.passage(
      Span { start: back_start, end: text.size },
      back_heading?.start_line else 0,
      [],
    ),
    chapter_marks: found.chapter_marks,
    first_chapter: found.first_chapter,
    index: source.index,
  }
}

spec fn all_bytes(some_sections: [Section]) -> [u8] {
  some_sections.flat_map(section => section.passage.bytes)
}

spec fn is_stretch(part: [u8], text: [u8], start: Int, end: Int) -> Bool {
  0 <= start <= end <= text.size and part == text[start..end]
}

pub fn Document.original_outline(self) -> Outline {
  // It has every section, in the file's order.
  claim result.entries.size == @sections.size
  claim every at, entry in result.entries { entry.id == at }

  // Opening a text doesn't make a chapter of any section whose number has more than one part.
  claim every at, entry in result.entries {
    if entry.depth == 1 { @sections[at].level <= 1 }
  }

  Outline.from_levels(@sections.map(section => Int(section.level)))
}

// Lists the passages in their original order.
pub fn Document.homes(self) -> List<Home> {
  claim result.size == @sections.size + 2
    and result[0] is :front
    and result[result.size - 1] is :back
  claim every id in 0..@sections.size { result[id + 1] == :section(id) }

  var homes: List<Home> = [:front]
  for id in 0..@sections.size { homes.push(:section(id)) }
  homes + [:back]
}

pub fn Document.passage(self, home: Home) -> read Passage {
  match home {
    :front => @front
    :section(id) => @sections[id].passage
    :back => @back
  }
}

// Returns the number that's written at a spot.
pub fn Document.number_at(self, spot: Spot) -> Text {
  bytes = @passage(spot.home).bytes
  excerpt(bytes, markdown.number_at(bytes, spot.offset) else panic("the spot is a number's"))
}

fn ids_by_number(text: [u8], headings: [NumberedHeading]) -> Map<Text, SectionId> {
  var ids = Map<Text, SectionId>()
  for id, numbered in headings {
    number = normalize(excerpt(text, numbered.number))
    _ = ids.get_or_insert(number, id)

    // Chapter 4 is also known as 4.0, if that's how its heading has it.
    if numbered.level == 1 { _ = ids.get_or_insert(number.trim_suffix(".0"), id) }
  }

  ids
}

// The whole text while it's being cut up. Its spans count from the start of the file.
type Source {
  text: [u8],
  structure: read Structure,
  numbered: [NumberedHeading],
  back_start: Size,
  names: Names,
  ids: Map<Text, SectionId>,
  index: anchors.Index,
}

fn Source.find(self, number: Str) -> SectionId? { try @ids.get(normalize(number)) }

fn Source.home_at(self, position: Size) -> Home {
  if position >= @back_start { return :back }
  begun = @numbered.partition_point(section => section.heading.start <= position)
  if begun == 0 { :front } else { :section(begun - 1) }
}

// An anchor's numbers are its heading's slots, so that the two change together.
fn Source.anchor_index(self) -> anchors.Index {
  var index = anchors.Index.new()
  for heading in @structure.headings {
    home = @home_at(heading.start)
    var own = List<Slot>()
    if home is :section(id) and @numbered[id].heading == heading {
      own.push(Slot { span: @numbered[id].number, line: heading.line, role: :heading_number(id) })
    }

    words = @passage(Span { start: heading.marks.end, end: heading.title.end }, heading.line, own)
    index.add(home, words.bytes, words.slots)
  }

  index
}

fn Source.section(self, id: SectionId, numbered: NumberedHeading, end: Size) -> Section {
  claim numbered.heading.start <= end <= @text.size
  claim result.passage.bytes == @text[numbered.heading.start..end]

  heading = numbered.heading
  var slots: List<Slot> = [
    Slot { span: heading.marks, line: heading.line, role: :marks },
    Slot { span: numbered.number, line: heading.line, role: :heading_number(id) },
  ]
  var loose_headings = List<Spot>()
  for inner in @headings_in(Span { start: heading.title.end, end }) {
    if inner.marks.size() > heading.marks.size() {
      slots.push(Slot { span: inner.marks, line: inner.line, role: :marks })
    } else {
      loose_headings.push(Spot {
        home: :section(id),
        line: inner.line,
        offset: inner.marks.start - heading.start,
      })
    }
  }

  Section {
    old_number: excerpt(@text, numbered.number),
    title: excerpt(@text, heading.title),
    level: numbered.level,
    marks: heading.marks.size(),
    passage: @passage(Span { start: heading.start, end }, heading.start_line, slots),
    loose_headings,
  }
}

fn Source.headings_in(self, span: Span) -> [Heading] {
  first = @structure.headings.partition_point(heading => heading.start < span.start)
  end = @structure.headings.partition_point(heading => heading.start < span.end)
  @structure.headings[first..end]
}

fn Source.passage(self, span: Span, first_line: Size, heading_slots: [Slot]) -> Passage {
  claim span.end <= @text.size and result.bytes == @text[span.start..span.end]

  bytes = @text[span.start..span.end]
  var slots = heading_slots.map(slot => Slot {
    ..slot,
    span: Span { start: slot.span.start - span.start, end: slot.span.end - span.start },
  })

  all_tokens = tokens.split(bytes, first_line)
  slots.append(anchors.slots(bytes, all_tokens, @index))
  slots.append(@prose_slots(bytes, all_tokens))
  slots.append(@label_slots(bytes, all_tokens))

  // The anchors above a section's heading aren't prose.
  if heading_slots.first() is some(marks) {
    slots.retain(slot => span.start + slot.span.start >= marks.span.start)
  }

  // A number in a heading or a link may be a mention too. The slot that was added first wins.
  slots.sort_by_int(slot => slot.span.start)
  slots.dedup_by(slot => slot.span.start)
  Passage {
    bytes: copy bytes,
    first_line,
    slots,
    heading_links: anchors.heading_links(bytes, all_tokens, @index),
    name_uses: @name_uses(span, first_line),
  }
}

// Where it returns two slots for one number, the first is right.
fn Source.prose_slots(self, bytes: [u8], all_tokens: [Token]) -> List<Slot> {
  var slots = List<Slot>(), doubted = List<Span>()

  // A number in a link to another file is likely one of that file's.
  for link in hyperlinks.find(bytes) {
    if anchors.fragment_of(bytes, link) is none and not hyperlinks.is_picture(bytes, link.label) {
      doubted.push(Span { start: link.label.start, end: max(link.label.end, link.target.end) })
    }
  }

  // A name has to match its definition's, so it's never changed for the words around it.
  for link in @names.links_in(bytes) {
    leads_elsewhere = link.definition.address is some(address) and @text.get(address.start) != '#'
    has_their_label = leads_elsewhere and not hyperlinks.is_picture(bytes, link.label)
    doubted.push(
      if has_their_label { Span { start: link.label.start, end: link.name.end } } else { link.name }
    )
    if not leads_elsewhere {
      slots.append(@slots_of(bytes, references.find(bytes, tokens.within(all_tokens, link.name))))
    }
  }

  doubted.sort_by_int(span => span.start)
  mentions = references.find(bytes, all_tokens).map(mention => {
    if is_in_any(doubted, mention.span.start) {
      Mention { ..mention, reading: :doubtful }
    } else {
      mention
    }
  })

  slots + @slots_of(bytes, mentions)
}

// Only an inline link's label is repaired. In any other, the section's number is doubtful.
fn Source.label_slots(self, bytes: [u8], all_tokens: [Token]) -> List<Slot> {
  var links = hyperlinks.find(bytes).filter_map(link => {
    if link.form is :html { (link.label, try anchors.fragment_of(bytes, link)) } else { none }
  })

  for link in @names.links_in(bytes) {
    address = link.definition.address else continue
    links.push((link.label, @text[address.start..address.end].strip_prefix("#") else continue))
  }

  links.filter_map(((label, fragment)) => {
    (id, number) = try @index.label_number(bytes, tokens.within(all_tokens, label), fragment)
    Slot { span: number.span, line: number.line, role: :doubtful(id) }
  })
}

fn Source.slots_of(self, bytes: [u8], mentions: [Mention]) -> List<Slot> {
  var slots = List<Slot>()
  for at, mention in mentions {
    role = @role_of(bytes, mentions, at) else continue
    slots.push(Slot { span: mention.span, line: mention.line, role })
  }

  slots
}

fn Source.name_uses(self, span: Span, first_line: Size) -> List<NameUse> {
  bytes = @text[span.start..span.end]
  var found = List<(Span, Home?)>()
  for link in hyperlinks.find(bytes) {
    fragment = anchors.fragment_of(bytes, link) else continue
    is_top_of_page = fragment.is_empty() or fragment.equals_no_case_ascii("top")
    if is_top_of_page or fragment.starts_with(tokens.broken_mark) { continue }

    anchor = @index.find(fragment).map(target => @index.anchors[target.anchor])
    if anchor?.number is not none { continue }
    home = @names.find_id(fragment).map(position => @home_at(position))
      else anchor?.home
      else @names.find_title(fragment).map(position => @home_at(position))
    found.push((link.address, home))
  }

  for link in @names.links_in(bytes) {
    if not link.defines {
      brackets = Span { start: link.name.start - 1, end: link.name.end + 1 }
      found.push((brackets, @home_at(link.definition.position)))
    }
  }

  line_breaks = bytes.find_all_bytes("\n")
  found.filter_map(((name, home)) => {
    if @structure.is_in_block(span.start + name.start) { return none }
    line = first_line + line_breaks.partition_point(at => at < name.start)
    NameUse { line, offset: name.start, name: excerpt(bytes, name).words().list().join(" "), home }
  })
}

// Returns none for a doubtful number that no section has.
fn Source.role_of(self, bytes: [u8], mentions: [Mention], at: Size) -> Role? {
  target = @find(excerpt(bytes, mentions[at].span))
  match (mentions[at].reading, target) {
    (:doubtful, _) => :doubtful(try target)
    (_, none) => :dangling
    (:reference, some(id)) => :reference(Reference { target: id })
    (:range_end, some(id)) => {
      :reference(Reference {
        target: id,
        range_start: @find(excerpt(bytes, mentions[at - 1].span)),
      })
    }
  }
}
