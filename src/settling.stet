// What the writer has said that her numbers mean, and the document as it reads with that. The
// settled document has the original's bytes, and differs in what its slots stand for.
import ./anchors
import ./document { Document, Section }
import ./markdown { Span, excerpt, is_in_any }
import ./outline { SectionId }
import ./passage { Chapter, NameUse, NumberId, Passage, Range, Reference, Role, SectionLink, Slot }

// `first_target` is the section in the first answer for that number.
type Answer = means(Reference, first_target: SectionId) | not_ours

pub type Choices {
  answers: Map<NumberId, Answer> = Map(),
  // For each section that was deleted with a successor, the last in its line of successors.
  successors: Map<SectionId, SectionId> = Map(),
}

pub Choices is Equal

pub fn Choices.new() -> Choices { Choices {} }

// The section that now stands for this one.
pub spec fn Choices.heir(self, id: SectionId) -> SectionId { @successors.get(id) else id }

// The section that the writer gave in her answer for a number.
pub spec fn Choices.given(self, id: NumberId) -> SectionId? {
  if @answers.get(id) is some(:means(reference, _)) { reference.target } else { none }
}

pub spec fn Choices.is_dismissed(self, id: NumberId) -> Bool { @answers.get(id) == :not_ours }

// Whether no other number's answer has changed, and no section's successor.
pub spec fn Choices.differs_only_in(self, before: Choices, ids: [NumberId]) -> Bool {
  identical(@successors, before.successors)
    and every id: NumberId { ids.has(id) or @answers.get(id) == before.answers.get(id) }
}

// Takes a doubtful number for a reference to the section that it may mean.
pub fn Choices.confirm(edit self, id: NumberId, target: SectionId, counted_in: Chapter?) {
  @answers[id] = :means(Reference { target, origin: :confirmed, counted_in }, target)
}

pub fn Choices.point(edit self, id: NumberId, target: SectionId, counted_in: Chapter?) {
  @answers[id] = match @answers.get(id) {
    some(:means(earlier, first_target)) =>
      :means(Reference { ..earlier, target, origin: :chosen }, first_target)
    else => :means(Reference { target, origin: :chosen, counted_in }, target)
  }
}

pub fn Choices.dismiss(edit self, id: NumberId) { @answers[id] = :not_ours }

pub fn Choices.succeed(edit self, deleted: Set<SectionId>, successor: SectionId) {
  // Whatever led into the deleted part now leads to the successor, and nothing else has changed.
  claim every id: SectionId {
    @heir(id)
      == if deleted.has(id) or deleted.has((old self).heir(id)) {
        successor
      } else {
        (old self).heir(id)
      }
  }

  claim identical(@answers, old @answers)

  for _, edit last in @successors {
    if deleted.has(last) { last = successor }
  }

  for id in deleted { @successors[id] = successor }
}

pub fn Choices.applied_to(self, original: Frozen<Document>) -> Frozen<Document> {
  claim if identical(self, Choices.new()) and not original.has_new_titles() {
    identical(result, original)
  }

  // Every passage keeps its bytes, and every section what the table says of it.
  claim @settles(original.front, result.front, original.sections)
    and @settles(original.back, result.back, original.sections)
  claim result.sections.size == original.sections.size
    and result.first_chapter == original.first_chapter
  claim every id, was in original.sections {
    @settles(was.passage, result.sections[id].passage, original.sections)
      and result.sections[id].old_number == was.old_number
      and result.sections[id].title == was.title
  }

  if @answers.is_empty() and @successors.is_empty() and not original.has_new_titles() {
    return original
  }

  index = original.index.with_roles(number => @role(number.id, number.role))
  has_suffixes = index.has_title_or_choice()
  Frozen.of(Document {
    ..original.value,
    front: @passage(original.front, original.sections, has_suffixes),
    sections: original.sections.map(section => Section {
      ..section,
      passage: @passage(section.passage, original.sections, has_suffixes),
    }),
    back: @passage(original.back, original.sections, has_suffixes),
    index,
    has_titles_or_choices: true,
  })
}

// Whether a passage has the same bytes, and each of its numbers means what the choices say.
spec fn Choices.settles(self, was: Passage, now: Passage, sections: [Section]) -> Bool {
  now.bytes == was.bytes
    and (every slot in now.slots {
      slot.role is :suffix(_)
        or @is_new_address(slot, was, sections)
        or any earlier in was.slots { @turns(earlier, slot) }
    })
    and every earlier in was.slots {
      any slot in now.slots {
        @turns(earlier, slot)
          or (@is_new_address(slot, was, sections) and slot.span.has(earlier.span.start))
      }
    }
}

spec fn Choices.turns(self, was: Slot, now: Slot) -> Bool {
  now.span == was.span and @makes(was.id, was.role, now.role)
}

// Whether a slot is the anchor of a link that the writer has pointed away from its own section,
// or whose section she has retitled.
spec fn Choices.is_new_address(self, slot: Slot, passage: Passage, sections: [Section]) -> Bool {
  if slot.role is :title_address(id) {
    return has_new_title(id, sections)
      and any use in passage.name_uses { use.title == slot.span and use.home == :section(id) }
  }

  slot.role is :address(reference, _, _) and any link in passage.section_links {
    link.fragment == slot.span
      and (reference.target != link.section or has_new_title(reference.target, sections))
      and (@given(link.id) else link.section) is some(chosen)
      and reference.target == @heir(chosen)
  }
}

spec fn has_new_title(id: SectionId, sections: [Section]) -> Bool {
  sections.get(id) is some(section) and section.is_retitled()
}

// A number gets a new meaning only from its own answer, or from its section's successor.
spec fn Choices.makes(self, id: NumberId, was: Role, now: Role) -> Bool {
  if @is_dismissed(id) { return now is :dismissed }
  worded: SectionId? = match was {
    :reference(reference) | :anchor(reference, _) => reference.target
    :echo(some(target), _) if @successors.has(target) => target
    else => none
  }

  meant = (@given(id) else worded) else return now == was
  now is :reference(settled) | :anchor(settled, _) and settled.target == @heir(meant)
}

fn Choices.passage(self, passage: Passage, sections: [Section], has_suffixes: Bool) -> Passage {
  claim @settles(passage, result, sections)

  var addresses = passage.section_links.filter_map(link => @new_address(passage, link, sections))
    + passage.name_uses.filter_map(use => title_address(use, sections))
  addresses.sort_by_int(address => address.span.start)
  replaced = addresses.map(address => address.span)
  heading_links = passage.heading_links.filter(link => not is_in_any(replaced, link.suffix.end - 1))
  kept = passage.slots.filter_map(slot => {
    if is_in_any(replaced, slot.span.start) { return none }
    Slot {
      ..slot,
      role: @role(slot.id, slot.role),
      range: @range(slot, passage),
      was_inside: slot.was_inside.map(chapter => @chapter(chapter)),
    }
  })

  suffixes = heading_links.filter_map(link => {
    if not has_suffixes or link.target.repeats is none { return none }
    Slot { span: link.suffix, line: link.line, role: :suffix(link.target.anchor) }
  })

  prove every slot in addresses { @is_new_address(slot, passage, sections) }
  prove every slot in kept {
    any earlier in passage.slots { @turns(earlier, slot) }
  }

  prove every earlier in passage.slots {
    (any slot in kept { @turns(earlier, slot) })
      or any slot in addresses { slot.span.has(earlier.span.start) }
  }

  spec all_kept = kept
  spec all_addresses = addresses
  var slots = addresses + kept + suffixes
  slots.sort_by_int(slot => slot.span.start)
  prove every slot in all_kept { slots.has(slot) }
  prove every slot in all_addresses { slots.has(slot) }
  section_links = passage.section_links.map(link => @section_link(link, passage, sections))
  Passage { ..passage, slots, heading_links, section_links }
}

// Returns the range that a slot of the original ends, once both ends are settled as far as they
// are.
fn Choices.range(self, last: Slot, passage: Passage) -> Range? {
  first = passage.slot_at(try last.range_start) else return last.range
  (start, end) = (@role(first.id, first.role), @role(last.id, last.role))
  if not start.is_settled() and not end.is_settled() { return last.range }
  Range {
    first: try start.section(),
    last: try end.section(),
    old_first: try @old_section(first),
    old_last: try @old_section(last),
  }
}

// A number that no section had counts as if it had always been what it was first pointed at.
fn Choices.old_section(self, slot: Slot) -> SectionId? {
  if slot.role.section() is some(id) { return id }
  if @answers.get(slot.id) is some(:means(_, first_target)) { first_target } else { none }
}

fn Choices.section_link(
  self,
  link: SectionLink,
  passage: Passage,
  sections: [Section],
) -> SectionLink {
  reference = @new_target(link, sections) else return link
  if link.is_to_id and reference.target != link.section { return link }
  label = link.label.map(found => excerpt(passage.bytes, found.span)) else ""
  title = if link.section is some(id) { sections[id].old_title() } else { link.lost_title[..] }
  target = sections[reference.target]
  has_old_title = anchors.is_just_title(label, title)
    and not (target.is_retitled() and anchors.is_just_title(label, target.title))
  SectionLink { ..link, section: reference.target, has_old_title }
}

// Returns none while a link leads to the section that it named, and that has the title that it had.
fn Choices.new_target(self, link: SectionLink, sections: [Section]) -> Reference? {
  spec chosen = (@given(link.id) else link.section).map(id => @heir(id))
  spec is_as_it_was =
    chosen == link.section and not (chosen is some(id) and has_new_title(id, sections))
  claim result?.target == if is_as_it_was { none } else { chosen }

  worded = link.section.map(target => Reference { target })
  reference = try (@meaning(link.id, worded) else worded)
  is_new = reference.target != link.section or sections[reference.target].is_retitled()
  if is_new { reference } else { none }
}

// Returns the slot that takes the place of all those in a link's anchor.
fn Choices.new_address(self, passage: Passage, link: SectionLink, sections: [Section]) -> Slot? {
  (span, reference) = (try link.fragment, try @new_target(link, sections))
  own = passage.slots_in(span)[0]
  number = Span { start: own.span.start - span.start, end: own.span.end - span.start }
  Slot { ..own, span, role: :address(reference, link.words, number) }
}

fn title_address(use: NameUse, sections: [Section]) -> Slot? {
  :section(id) = try use.home else return none
  if not sections[id].is_retitled() { return none }
  Slot { span: try use.title, line: use.line, role: :title_address(id) }
}

fn Choices.role(self, id: NumberId, was: Role) -> Role {
  claim @makes(id, was, result)

  if @answers.get(id) == :not_ours { return :dismissed }
  match was {
    :anchor(reference, label) => :anchor(@meaning(id, reference) else return was, label)
    :echo(section, label) => {
      reference = @meaning(id, section.map(target => Reference { target })) else return was
      :anchor(reference, label)
    }
    :reference(reference) => :reference(@meaning(id, reference) else return was)
    else => :reference(@meaning(id, none) else return was)
  }
}

// Returns what the writer's choices make of a number, or none if they don't touch it. `worded` is
// what it refers to by its wording, if that's sure.
fn Choices.meaning(self, id: NumberId, worded: Reference?) -> Reference? {
  reference = try @followed(id, worded)
  Reference { ..reference, counted_in: reference.counted_in.map(chapter => @chapter(chapter)) }
}

fn Choices.followed(self, id: NumberId, worded: Reference?) -> Reference? {
  reference = try (@answered(id) else worded)
  successor = @successors.get(reference.target) else return @answered(id)
  Reference { ..reference, target: successor, origin: :chosen }
}

fn Choices.answered(self, id: NumberId) -> Reference? {
  if @answers.get(id) is some(:means(reference, _)) { reference } else { none }
}

fn Choices.chapter(self, was: Chapter) -> Chapter {
  if @answers.get(was.id) == :not_ours { return Chapter { ..was, section: none } }
  worded = was.section.map(target => Reference { target })
  Chapter { ..was, section: @followed(was.id, worded)?.target else was.section }
}
