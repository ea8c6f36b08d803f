// Makes a passage from parts of others, and takes along what was found in them.
import ./anchors { HeadingLink }
import ./markdown { Span }
import ./passage { Label, NameUse, Passage, SectionLink, Slot }

// A part of one passage, and where it begins in another.
type Shift { part: Span, start: Size }

// Whatever reaches beyond the part, as a label may, is cut off at its edge.
fn Shift.offset(self, at: Size) -> Size { @start + at.clamp(@part.start, @part.end) - @part.start }

fn Shift.span(self, span: Span) -> Span {
  Span { start: @offset(span.start), end: @offset(span.end) }
}

fn Shift.holds(self, span: Span) -> Bool { @part.start <= span.start and span.end <= @part.end }

fn Shift.slot(self, slot: Slot) -> Slot? {
  if not @holds(slot.span) { return none }
  Slot {
    ..slot,
    span: @span(slot.span),
    role: match slot.role {
      :anchor(reference, label) => :anchor(reference, @span(label))
      :echo(section, label) => :echo(section, @span(label))
      else => slot.role
    },
    range_start: if slot.range_start is some(at) and @part.has(at) { @offset(at) } else { none },
  }
}

fn Shift.heading_link(self, link: HeadingLink) -> HeadingLink? {
  if not @holds(Span { start: link.offset, end: link.suffix.end }) { return none }
  HeadingLink { ..link, offset: @offset(link.offset), suffix: @span(link.suffix) }
}

fn Shift.section_link(self, link: SectionLink) -> SectionLink? {
  if not @holds(link.fragment else link.words) { return none }
  SectionLink {
    ..link,
    words: @span(link.words),
    fragment: link.fragment.map(span => @span(span)),
    label: link.label.map(label => Label { ..label, span: @span(label.span) }),
  }
}

fn Shift.name_use(self, use: NameUse) -> NameUse? {
  if not @part.has(use.offset) { return none }
  NameUse {
    ..use,
    offset: @offset(use.offset),
    title: use.title.map(span => @span(span)),
    label: use.label.map(span => @span(span)),
  }
}

pub fn part_of(whole: Passage, part: Span) -> Passage {
  claim part.end <= whole.bytes.size and result.bytes == whole.bytes[part.start..part.end]

  with_part(Passage { bytes: [], first_line: whole.first_line, slots: [] }, whole, part)
}

// Adds a part of another passage, which hasn't been settled, at the end of this one.
pub fn with_part(take first: Passage, other: Passage, part: Span) -> Passage {
  claim part.end <= other.bytes.size
    and result.bytes == old first.bytes + other.bytes[part.start..part.end]

  shift = Shift { part, start: first.bytes.size }
  first.bytes.extend(other.bytes[part.start..part.end])
  first.slots.append(other.slots.filter_map(slot => shift.slot(slot)))
  first.heading_links.append(other.heading_links.filter_map(link => shift.heading_link(link)))
  first.section_links.append(other.section_links.filter_map(link => shift.section_link(link)))
  first.name_uses.append(other.name_uses.filter_map(use => shift.name_use(use)))
  for name in other.numbered_names {
    if shift.holds(name) { first.numbered_names.push(shift.span(name)) }
  }

  first
}
