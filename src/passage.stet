// A stretch of the writer's text, with the few places in it that may be rewritten.
import ./anchors { HeadingLink }
import ./document { Home }
import ./markdown { Span }
import ./numbering { Numbering }
import ./outline { SectionId }

pub type Role =
  // The marks of a section's heading, or of an unnumbered heading below it.
  | marks
  // The number in a section's own heading.
  | heading_number(SectionId)
  | reference(Reference)
  // The section's number in a link such as (#42-sick-leave) or (#4.2-sick-leave).
  | anchor(Reference, label: Span)
  // All that follows the # of a link that's pointed at another section than it named, or whose
  // section has a new title. `number` is where the old section's number is in that.
  | address(Reference, label: Span, number: Span)
  // All that follows the # of a link by a heading's title alone, once that section has a new one.
  | title_address(SectionId)
  // A number in a link's anchor that's left as it is until it's settled in the link's heading,
  // where it may be a reference to this section.
  | echo(SectionId?, label: Span)
  // The -1 of a link to this anchor of the index, or the empty place where one would go.
  | suffix(anchor: Size)
  // A reference to a number that no section had.
  | dangling
  // The number of this section, in a place where it may mean something else. It's left as it is.
  | doubtful(SectionId, counted_in: Chapter?)
  // The number that begins a heading that counts as unnumbered. A quantity gets a warning, since it
  // may be a mistyped section's number. No answer is about either.
  | heading_date
  | heading_quantity
  // A number that means nothing until it's settled, along with another that has its id.
  | plain
  // A number that the writer has said isn't her section's.
  | dismissed

// How a number came to mean its section: by its wording, by the writer's yes, or by her choice.
pub type Origin = worded | confirmed | chosen

// The 2 of "section 2 of chapter 1" is `counted_in` the 1. That says how the number is written, so
// it's a part of the writer's answer, and goes to every place that the answer settles.
pub data Reference { target: SectionId, origin: Origin = :worded, counted_in: Chapter? = none }

// The 1 of "section 2 of chapter 1" or "section 1.2 of chapter 1", and the section that it means.
pub data Chapter { id: NumberId, section: SectionId? }

// Returns the number as it's written, or none if its section is deleted.
pub fn Reference.number(self, numbering: Numbering) -> Text? {
  claim (result is none) == (numbering.written(@target) is none)
  claim if result is some(number) { @is_written_as(number, numbering) }

  @within_chapter(numbering) else numbering.number(@target)
}

// Whether a reader who meets this number, beside its chapter's if it has one, finds its section.
pub spec fn Reference.is_written_as(self, number: [u8], numbering: Numbering) -> Bool {
  numbering.written(@target) == number
    or (@counted_in?.section is some(id)
      and numbering.written(id) is some(parent)
      and numbering.written(@target) == parent + "." + number
      and not number.has('.'))
}

// Returns the last part of the section's number, while the section is directly in the chapter.
pub fn Reference.within_chapter(self, numbering: Numbering) -> Text? {
  parent = try numbering.number(try @counted_in?.section)
  whole = try numbering.number(@target)
  last = try whole.strip_prefix("{parent}.")
  if last.has('.') { none } else { last }
}

// Whether the writer has had her say about it.
pub fn Role.is_settled(self) -> Bool {
  self is :dismissed or (self is :reference(reference) and reference.origin is not :worded)
}

// Returns the section that a number in prose means, or may mean.
pub fn Role.section(self) -> SectionId? {
  match self {
    :reference(reference) => reference.target
    :doubtful(id, _) => id
    else => none
  }
}

// What an answer is about. Slots that have to change together have the same one.
pub type NumberId =
  // No answer is about a heading's own marks or number.
  | fixed
  // A position in the original file. What's typed in titles is counted on from its end.
  | at(Size)
  // One of the numbers in a link's name, in every place that has the name that's defined here.
  | in_name(definition: Size, ordinal: Size)

// `line` is the line of the original file.
pub data Slot {
  span: Span,
  line: Size,
  role: Role,
  id: NumberId = :fixed,
  // The 4 of "sections 2 to 4" has the offset of the 2, even if either is doubtful. It has the
  // range only while that counts as one.
  range_start: Size? = none,
  range: Range? = none,
  // The chapter that's named beside the number, if its section was inside that when it was read.
  // Unlike `counted_in`, it's about this one sentence, and is only for a warning.
  was_inside: Chapter? = none,
}

// The sections at a range's two ends now, and those that were at its ends in the original.
pub data Range { first: SectionId, last: SectionId, old_first: SectionId, old_last: SectionId }

pub fn Range.new(first: SectionId, last: SectionId) -> Range {
  Range { first, last, old_first: first, old_last: last }
}

// A link that has no section's number to rewrite, and the passage that holds what it names, if any
// was found. If it goes by a section's title alone, `title` is what follows its #. If it goes by an
// id that's named after a section, it has its `label`.
pub data NameUse { line: Size, offset: Size, name: Text, home: Home?, title: Span?, label: Span? }

// A link to a section's heading, or a use of that link's name. They have the id of its number.
pub data SectionLink {
  id: NumberId,
  // It's none for a link that was marked in an earlier session, such as #??42-sick-leave.
  section: SectionId?,
  // Its label and its name.
  words: Span,
  // What follows its #, unless it goes by a name or an id.
  fragment: Span?,
  // Whether it leads to an id that's named after the section. Then no choice changes its address.
  is_to_id: Bool = false,
  // A definition has none.
  label: Label?,
  // For a marked link, the rest of its anchor, which is all that's known of its section.
  lost_title: Text = "",
  // Whether it's pointed at another section or a retitled one, and its label is just the old title.
  has_old_title: Bool = false,
}

// `span` begins at its first word, which is on this line.
pub data Label { span: Span, line: Size }

pub data Passage {
  bytes: List<u8>,
  first_line: Size,
  slots: List<Slot>,
  heading_links: List<HeadingLink> = [],
  section_links: List<SectionLink> = [],
  // Each place with a link's name, or an id, that has a number in it.
  numbered_names: List<Span> = [],
  name_uses: List<NameUse> = [],
}
  where every at, slot in slots {
    gap_start(slots, at) <= slot.span.start and slot.span.end <= bytes.size
  }

// Where the fixed text before a slot begins, or for `slots.size`, the text after the last one.
fn gap_start(slots: [Slot], at: Size) -> Size {
  if at == 0 { 0 } else { slots[at - 1].span.end }
}

pub fn Passage.original(self, slot: Slot) -> [u8] { @bytes[slot.span.start..slot.span.end] }

// Returns the slot that begins at an offset.
pub fn Passage.slot_at(self, offset: Size) -> Slot? {
  slot = try @slots.get(@slots.partition_point(slot => slot.span.start < offset))
  if slot.span.start == offset { slot } else { none }
}

// Returns the slots that begin in a span.
pub fn Passage.slots_in(self, span: Span) -> [Slot] {
  first = @slots.partition_point(slot => slot.span.start < span.start)
  @slots[first..@slots.partition_point(slot => slot.span.start < span.end)]
}

// Returns the text with a filling in the place of each slot.
pub fn Passage.filled(self, fillings: [List<u8>]) -> List<u8> {
  require fillings.size == @slots.size
  claim result == woven(self, fillings, @slots.size) + @bytes[gap_start(@slots, @slots.size)..]
  claim if @slots.size >= 2 { @opening(fillings[0], fillings[1]).is_prefix_of(result) } by {
    woven_keeps_opening(self, fillings, @slots.size)
  }

  var text = List<u8>()
  for at, slot in @slots {
    // This is the step that ties the loop to the claim.
    invariant text == woven(self, fillings, at)

    text.extend(@bytes[gap_start(@slots, at)..slot.span.start])
    text.extend(fillings[at])
  }

  text.extend(@bytes[gap_start(@slots, @slots.size)..])
  text
}

// The first `count` fillings, each after the original bytes that lead up to its slot.
spec fn woven(passage: Passage, fillings: [List<u8>], count: Size) -> [u8] {
  require count <= passage.slots.size and count <= fillings.size

  if count == 0 { return [] }
  start = if count == 1 { 0 } else { passage.slots[count - 2].span.end }
  woven(passage, fillings, count - 1)
    + passage.bytes[start..passage.slots[count - 1].span.start]
    + fillings[count - 1]
}

// The text up to the end of the second slot, with these in the first two.
pub spec fn Passage.opening(self, first: [u8], second: [u8]) -> [u8] {
  [one, two, ..] = @slots else return []
  @bytes[..one.span.start] + first + @bytes[one.span.end..two.span.start] + second
}

proof fn woven_keeps_opening(passage: Passage, fillings: [List<u8>], count: Size) {
  require 2 <= count <= fillings.size == passage.slots.size
  claim passage.opening(fillings[0], fillings[1]).is_prefix_of(woven(passage, fillings, count))

  if count > 2 { woven_keeps_opening(passage, fillings, count - 1) }
}

// If no slot gets anything new, not a byte is lost, added or moved.
pub proof fn only_slots_change(passage: Passage, fillings: [List<u8>]) {
  require fillings.size == passage.slots.size
  require every at, slot in passage.slots { fillings[at] == passage.original(slot) }
  claim passage.filled(fillings) == passage.bytes

  woven_as_it_was(passage, fillings, fillings.size)
}

proof fn woven_as_it_was(passage: Passage, fillings: [List<u8>], count: Size) {
  require count <= fillings.size == passage.slots.size
  require every at, slot in passage.slots { fillings[at] == passage.original(slot) }
  claim woven(passage, fillings, count) == passage.bytes[..gap_start(passage.slots, count)]

  if count > 0 { woven_as_it_was(passage, fillings, count - 1) }
}
