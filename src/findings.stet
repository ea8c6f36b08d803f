// Every place in the text that a warning, or the list for a deletion, may be about. Most depend on
// where another part of the text is, which is their target.
import ./document { Document, Home, Spot }
import ./markdown { Span }
import ./outline { Entry, Outline, SectionId }
import ./passage { NameUse, Range, Role, Slot }
import ./terms { Term }

pub type Kind =
  | reference
  // A number that may or may not mean the target.
  | doubtful
  // A use of this term, which the target defines.
  | term_use(Text)
  // A use of this term, whose definition a new title has dropped. Its target is its own passage.
  | lost_term(Text)
  // A link to this definition, footnote, id or unnumbered heading, which is in the target.
  | name_use(Text)
  // A reference to a number that no section had. Its target is the passage that it's in.
  | dangling
  // A link to this name, which nothing has. Its target is the passage that it's in, too.
  | unknown_name(Text)
  // A quantity that begins a heading. Its target is its own passage.
  | heading_quantity

// `is_chosen` means that the writer chose its target. The 4 of "sections 2 to 4" has a `range`.
// `is_new` is for a term's use that depends on its target only because of a new title.
pub data Finding {
  spot: Spot,
  kind: Kind,
  target: Home,
  is_chosen: Bool = false,
  is_new: Bool = false,
  range: Range? = none,
}

// Lists the findings in the order of the original file.
pub fn find(document: Document, all_terms: [Term]) -> List<Finding> {
  // Nothing that was found in any passage is left out.
  claim lists_all(result, :front, document.front.slots)
  claim every id, section in document.sections {
    lists_all(result, :section(id), section.passage.slots)
  }

  claim lists_all(result, :back, document.back.slots)
  claim every home in document.homes() {
    every use in document.passage(home).name_uses {
      result.has(of_name_use(home, use))
        or is_referred_to_in_label(use, document.passage(home).slots)
    }
  }

  claim every term in all_terms {
    every spot in term.uses { result.has(of_term_use(term, spot)) }
  }

  var findings = List<Finding>()
  homes = document.homes()
  for at, home in homes {
    invariant every done in homes[..at] { lists_all(findings, done, document.passage(done).slots) }

    findings.append(in_slots(home, document.passage(home).slots))
  }

  findings.append(name_uses(document, homes))
  findings.append(term_uses(all_terms))
  findings.sort_by_int(finding => finding.spot.line)
  findings
}

// Whether each slot that names a section has its finding.
spec fn lists_all(findings: [Finding], home: Home, slots: [Slot]) -> Bool {
  every slot in slots { is_accounted_for(slot, slots, home, findings) }
}

spec fn is_accounted_for(slot: Slot, slots: [Slot], home: Home, findings: [Finding]) -> Bool {
  needs_no_finding(slot.role)
    or is_named_in_label(slot, slots)
    or any finding in findings { stands_for(finding, home, slot) }
}

spec fn needs_no_finding(role: Role) -> Bool {
  role is :marks
    | :heading_number(_)
    | :heading_date
    | :plain
    | :dismissed
    | :echo(_, _)
    | :suffix(_)
    | :title_address(_)
}

spec fn is_named_in_label(slot: Slot, slots: [Slot]) -> Bool {
  slot.role is :anchor(own, label) | :address(own, label, _)
    and has_reference(slots, label, own.target)
}

spec fn has_reference(slots: [Slot], label: Span, id: SectionId) -> Bool {
  any slot in slots {
    label.has(slot.span.start) and slot.role is :reference(reference) and reference.target == id
  }
}

spec fn stands_for(finding: Finding, home: Home, slot: Slot) -> Bool {
  if finding.spot != (Spot { home, line: slot.line, offset: slot.span.start }) { return false }
  if slot.range is some(range) and range.old_first < range.old_last and finding.range != range {
    return false
  }

  match slot.role {
    :reference(own) | :anchor(own, _) | :address(own, _, _) =>
      finding.kind is :reference and finding.target == :section(own.target)
    :doubtful(id, _) => finding.kind is :doubtful and finding.target == :section(id)
    :dangling => finding.kind is :dangling
    :heading_quantity => finding.kind is :heading_quantity
    else => false
  }
}

fn in_slots(home: Home, slots: [Slot]) -> List<Finding> {
  claim lists_all(result, home, slots)

  var findings = List<Finding>()
  for at, slot in slots {
    invariant every done in slots[..at] { is_accounted_for(done, slots, home, findings) }

    spot = Spot { home, line: slot.line, offset: slot.span.start }
    finding = of_slot(spot, slot) else continue
    if not repeats_label(slots, at) { findings.push(finding) }
  }

  findings
}

fn name_uses(document: Document, homes: [Home]) -> List<Finding> {
  claim every home in homes {
    every use in document.passage(home).name_uses {
      result.has(of_name_use(home, use))
        or is_referred_to_in_label(use, document.passage(home).slots)
    }
  }

  homes.flat_map(home => {
    passage = document.passage(home)
    passage.name_uses.filter_map(use => {
      is_repeat = use.label is some(label)
        and use.home is some(:section(id))
        and refers_to(passage.slots, label, id)
      if is_repeat { none } else { of_name_use(home, use) }
    })
  })
}

spec fn is_referred_to_in_label(use: NameUse, slots: [Slot]) -> Bool {
  use.label is some(label) and use.home is some(:section(id)) and has_reference(slots, label, id)
}

fn of_name_use(home: Home, use: NameUse) -> Finding {
  claim result.spot.home == home
  claim if use.home is some(target) { result.kind is :name_use(_) and result.target == target }
  claim (use.home is none) == (result.kind is :unknown_name(_))

  spot = Spot { home, line: use.line, offset: use.offset }
  match use.home {
    some(target) => Finding { spot, kind: :name_use(use.name), target }
    none => Finding { spot, kind: :unknown_name(use.name), target: home }
  }
}

fn term_uses(all_terms: [Term]) -> List<Finding> {
  claim every term in all_terms {
    every spot in term.uses { result.has(of_term_use(term, spot)) }
  }

  all_terms.flat_map(term => term.uses.map(spot => of_term_use(term, spot)))
}

fn of_term_use(term: Term, spot: Spot) -> Finding {
  claim result.spot == spot
  claim if term.is_lost {
    result.kind == :lost_term(term.name)
  } else {
    result.kind == :term_use(term.name) and result.target == term.definition.home
  }

  if term.is_lost {
    return Finding { spot, kind: :lost_term(term.name), target: spot.home }
  }

  is_new = term.new_users.has(spot.home)
  Finding { spot, kind: :term_use(term.name), target: term.definition.home, is_new }
}

// An anchor and a reference to the same section in its label are one reference to the writer.
fn repeats_label(slots: [Slot], at: Size) -> Bool {
  require at < slots.size
  claim if result { is_named_in_label(slots[at], slots) }

  :anchor(own, label) | :address(own, label, _) = slots[at].role else return false
  refers_to(slots, label, own.target)
}

fn refers_to(slots: [Slot], label: Span, id: SectionId) -> Bool {
  claim if result { has_reference(slots, label, id) }

  for index in slots.partition_point(slot => slot.span.start < label.start)..slots.size {
    if not label.has(slots[index].span.start) { break }
    if slots[index].role is :reference(reference) and reference.target == id { return true }
  }

  false
}

fn of_slot(spot: Spot, slot: Slot) -> Finding? {
  // A range that's written backwards covers nothing.
  range = if slot.range is some(ends) and ends.old_first < ends.old_last {
    slot.range
  } else {
    none
  }

  match slot.role {
    :marks
      | :heading_number(_)
      | :heading_date
      | :plain
      | :dismissed
      | :echo(_, _)
      | :suffix(_)
      | :title_address(_) => none
    :reference(own) | :anchor(own, _) | :address(own, _, _) => Finding {
      spot,
      kind: :reference,
      target: :section(own.target),
      is_chosen: own.origin is :chosen,
      range,
    }
    :doubtful(id, _) => Finding { spot, kind: :doubtful, target: :section(id), range }
    :dangling => Finding { spot, kind: :dangling, target: spot.home, range }
    :heading_quantity => Finding { spot, kind: :heading_quantity, target: spot.home, range }
  }
}

// Returns the findings that would be left behind, pointing at the section at `start` or into its
// subsections, if it were deleted.
pub fn referrers(findings: [Finding], outline: Outline, start: Size) -> List<Finding> {
  require start < outline.entries.size
  spec kept = outline.entries[..start] + outline.entries[outline.branch_end(start)..]
  spec deleted = outline.entries[start..outline.branch_end(start)]
  claim every finding in findings {
    result.has(finding)
      == (is_among(finding.spot.home, kept) and deleted.any(entry => points_at(finding, entry.id)))
  }

  remaining = Set.of(outline.without(start).entries.map(entry => entry.id))
  branch = Set.of(outline.entries[start..outline.branch_end(start)].map(entry => entry.id))
  findings.filter(finding => {
    remains = if finding.spot.home is :section(id) { remaining.has(id) } else { true }
    remains and points_into(finding, branch)
  })
}

fn points_into(finding: Finding, sections: Set<SectionId>) -> Bool {
  claim result == any id in sections { points_at(finding, id) }

  :section(target) = finding.target else return false
  if sections.has(target) { return true }
  range = finding.range else return false
  has_any(sections, range.old_first, range.old_last) or has_any(sections, range.first, range.last)
}

fn has_any(sections: Set<SectionId>, first: SectionId, last: SectionId) -> Bool {
  claim result == any id in sections { first <= id <= last }

  for id in first..last {
    invariant every other in sections { not first <= other < id }

    if sections.has(id) { return true }
  }

  first <= last and sections.has(last)
}

spec fn points_at(finding: Finding, id: SectionId) -> Bool {
  finding.target is :section(target)
    and (id == target
      or (finding.range is some(range)
        and (range.old_first <= id <= range.old_last or range.first <= id <= range.last)))
}

// The front and the back are in every outline.
spec fn is_among(home: Home, entries: [Entry]) -> Bool {
  if home is :section(id) { entries.any(entry => entry.id == id) } else { true }
}
