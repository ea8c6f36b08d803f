// What the writer has to look at, with the sections in a given order.
import ./clashes
import ./document { Document, Home, Spot }
import ./findings { Finding }
import ./numbering { Numbering }
import ./outline { SectionId }
import ./passage { Range, Slot }
import ./sections { normalize }

pub type Problem =
  | used_early(term: Text, definition: Home)
  | definition_deleted(term: Text)
  | target_deleted(SectionId)
  | name_deleted(Text)
  | range_changed
  // Headings with one anchor are told apart by their order, and a link's is no longer where it was.
  | anchor_shared
  // A link leads to this section, and its label has another's title, or one that this had.
  | old_title(SectionId)
  // A number was counted within a chapter that this section isn't directly in.
  | written_whole(SectionId)
  // A reference names this section with a chapter that it was in, and is in no longer.
  | left_chapter(SectionId, chapter: SectionId)
  // With this section's number, a link's name would read like another's.
  | name_clash(SectionId)
  // A doubtful number may mean this section, by its old number.
  | left_alone(SectionId)
  // The rest were there when the file was opened.
  | was_used_early(term: Text, definition: Home)
  | dangling
  | unknown_name(Text)
  | shared_number(SectionId)
  | loose_heading
  // A heading's number is taken for a quantity, though it may be a mistyped section's.
  | heading_quantity

pub data Warning { spot: Spot, problem: Problem }

// The most pressing come first.
pub type Severity = caused | possible | inherited

pub fn Problem.severity(self) -> Severity {
  match self {
    :used_early(_, _) | :definition_deleted(_) | :range_changed => :caused
    :target_deleted(_) | :name_deleted(_) | :anchor_shared => :caused
    :old_title(_) | :written_whole(_) | :left_chapter(_, _) | :name_clash(_) => :caused
    :left_alone(_) => :possible
    :was_used_early(_, _) | :shared_number(_) | :loose_heading => :inherited
    :dangling | :unknown_name(_) | :heading_quantity => :inherited
  }
}

pub fn find(document: Document, findings: [Finding], numbering: Numbering) -> List<Warning> {
  // Whatever the rules object to in the text that remains is reported.
  claim every finding in findings {
    if not is_deleted(finding.spot.home, numbering)
        and problem_with(finding, document, numbering) returns some(problem) {
      result.has(Warning { spot: finding.spot, problem })
    }
  }

  // So is each section that has left the chapter that a reference names it with.
  claim every warning in left_chapters(document, numbering) { result.has(warning) }

  // Nothing is said about text that's gone.
  claim every warning in result { not is_deleted(warning.spot.home, numbering) }

  var warnings = findings.filter_map(finding => {
    if is_deleted(finding.spot.home, numbering) { return none }
    Warning { spot: finding.spot, problem: try problem_with(finding, document, numbering) }
  })

  // A heading with a quantity has its warning for that.
  for section in document.sections {
    for loose in section.loose_headings {
      if not is_deleted(loose.spot.home, numbering) and not loose.has_quantity {
        warnings.push(Warning { spot: loose.spot, problem: :loose_heading })
      }
    }
  }

  warnings.append(left_chapters(document, numbering))
  warnings.append(shared_anchors(document, numbering))
  if document.has_titles_or_choices {
    warnings.append(left_by_titles_or_choices(document, numbering))
  }

  warnings
}

fn left_chapters(document: Document, numbering: Numbering) -> List<Warning> {
  claim every warning in result { not is_deleted(warning.spot.home, numbering) }
  claim every home in document.homes() {
    every slot in document.passage(home).slots {
      if not is_deleted(home, numbering)
          and slot.role is :reference(reference)
          and reference.counted_in is none
          and slot.was_inside?.section is some(chapter)
          and numbering.written(reference.target) is some(number)
          and numbering.written(chapter) is some(lead)
          and not number.starts_with(lead + ".") {
        result.has(Warning {
          spot: Spot { home, line: slot.line, offset: slot.span.start },
          problem: :left_chapter(reference.target, chapter),
        })
      }
    }
  }

  document.homes().flat_map(home => {
    document.passage(home).slots.filter_map(slot => left_chapter(home, slot, document, numbering))
  })
}

fn left_chapter(home: Home, slot: Slot, document: Document, numbering: Numbering) -> Warning? {
  chapter = try slot.was_inside?.section
  spot = Spot { home, line: slot.line, offset: slot.span.start }

  // A counted number gets :written_whole instead, and a stale doubtful one gets :left_alone.
  id = match slot.role {
    :reference(reference) if reference.counted_in is none => reference.target
    :doubtful(meant, _) if has_number_meant(meant, spot, document, numbering) => meant
    else => return none
  }

  has_gone = [home, :section(id), :section(chapter)].any(place => is_deleted(place, numbering))
  if has_gone or numbering.is_inside(id, chapter) { return none }
  Warning { spot, problem: :left_chapter(id, chapter) }
}

// Whether a section still has the number that the doubtful one at a spot may stand for.
fn has_number_meant(id: SectionId, spot: Spot, document: Document, numbering: Numbering) -> Bool {
  numbering.number(id) == normalize(document.number_meant(spot, id))
}

fn shared_anchors(document: Document, numbering: Numbering) -> List<Warning> {
  claim every warning in result { not is_deleted(warning.spot.home, numbering) }

  repeats = document.index.repeats(numbering)
  recounts = document.index.recounts(numbering)
  var found = List<Warning>()
  for home in document.homes() {
    if is_deleted(home, numbering) { continue }
    for link in document.passage(home).heading_links {
      if link.target.repeats is some(was)
          and repeats[link.target.anchor] is some(now)
          and now != was
          and not recounts.has(link.target.anchor) {
        spot = Spot { home, line: link.line, offset: link.offset }
        found.push(Warning { spot, problem: :anchor_shared })
      }
    }
  }

  found
}

// Finds the words that no longer fit a number or a link, after the writer's choices and titles.
fn left_by_titles_or_choices(document: Document, numbering: Numbering) -> List<Warning> {
  claim every warning in result { not is_deleted(warning.spot.home, numbering) }

  held = clashes.find(document, numbering)
  var found = List<Warning>()
  for home in document.homes() {
    if is_deleted(home, numbering) { continue }
    for slot in document.passage(home).slots {
      :reference(reference) = slot.role else continue
      if numbering.position(reference.target) is none { continue }

      spot = Spot { home, line: slot.line, offset: slot.span.start }
      if held.has(slot.id) {
        found.push(Warning { spot, problem: :name_clash(reference.target) })
      } else if reference.counted_in is not none and reference.within_chapter(numbering) is none {
        found.push(Warning { spot, problem: :written_whole(reference.target) })
      }
    }

    for link in document.passage(home).section_links {
      if link.has_old_title
          and link.label is some(label)
          and link.section is some(id)
          and numbering.position(id) is not none {
        spot = Spot { home, line: label.line, offset: label.span.start }
        found.push(Warning { spot, problem: :old_title(id) })
      }
    }
  }

  found
}

fn is_deleted(home: Home, numbering: Numbering) -> Bool {
  claim if home is :section(id) { result == (numbering.written(id) is none) } else { not result }

  home is :section(id) and numbering.position(id) is none
}

fn problem_with(finding: Finding, document: Document, numbering: Numbering) -> Problem? {
  // A doubtful number goes unmentioned only while its section is there, and has that number.
  claim if finding.kind is :doubtful and finding.target is :section(id) and result is none {
    not is_deleted(finding.target, numbering)
      and numbering.number(id) == normalize(document.number_meant(finding.spot, id))
  }

  // A reference is objected to if its section is gone, or never was, or its range has changed.
  claim if finding.kind is :reference and finding.target is :section(id) {
    (result == :target_deleted(id)) == (numbering.position(id) is none)
  }

  claim if finding.kind is :dangling { result == :dangling }
  claim if finding.kind is :heading_quantity { result == :heading_quantity }
  claim if finding.kind is :name_use(_) {
    (result is not none) == is_deleted(finding.target, numbering)
  }

  claim if finding.kind is :unknown_name(_) { result is not none }
  claim if finding.kind is :reference | :doubtful
      and finding.range is some(range)
      and result is none {
    covers_the_same(range, numbering)
      or numbering.position(range.first) is none
      or numbering.position(range.last) is none
  }

  claim if finding.kind is :term_use(term) {
    result == term_problem(term, finding.spot.home, finding.target, numbering, finding.is_new)
  }

  claim if finding.kind is :lost_term(term) { result == :definition_deleted(term) }

  if finding.kind is :lost_term(term) { return :definition_deleted(term) }
  if finding.kind is :term_use(term) {
    return term_problem(term, finding.spot.home, finding.target, numbering, finding.is_new)
  }

  if finding.kind is :name_use(name) {
    return if is_deleted(finding.target, numbering) { :name_deleted(name) } else { none }
  }

  if finding.kind is :dangling { return :dangling }
  if finding.kind is :heading_quantity { return :heading_quantity }
  if finding.kind is :unknown_name(name) { return :unknown_name(name) }
  :section(target) = finding.target else panic("only a term or a name can be outside the sections")
  if finding.kind is :doubtful and not has_number_meant(target, finding.spot, document, numbering) {
    return :left_alone(target)
  }

  if is_deleted(finding.target, numbering) { return :target_deleted(target) }
  if finding.range is some(range) and has_range_changed(range, numbering) { return :range_changed }
  is_in_doubt =
    finding.kind is :reference and document.sections[target].shares_number and not finding.is_chosen
  if is_in_doubt { :shared_number(target) } else { none }
}

fn term_problem(
  term: Str,
  use: Home,
  definition: Home,
  numbering: Numbering,
  is_new: Bool,
) -> Problem? {
  require not is_deleted(use, numbering)

  // There's a warning exactly when a reader would meet the term without having met its definition.
  claim if use is :section(using) and definition is :section(defining) {
    (result is none)
      == (numbering.position(defining) is some(defined_at)
        and numbering.position(using) is some(used_at)
        and defined_at <= used_at)
  }

  claim if definition is :front { result is none }
  claim if use is :front and definition is not :front { result is not none }
  claim if definition is :back and use is not :back { result is not none }
  claim (result == :definition_deleted(term)) == is_deleted(definition, numbering)

  if is_deleted(definition, numbering) { return :definition_deleted(term) }
  if not is_ahead(use, definition, id => numbering.position(id) else panic("it isn't deleted")) {
    return none
  }

  if not is_new and is_ahead(use, definition, id => id) {
    :was_used_early(term, definition)
  } else {
    :used_early(term, definition)
  }
}

fn is_ahead(first: Home, second: Home, position: fn(SectionId) -> Size) -> Bool {
  match (first, second) {
    (_, :front) | (:back, _) => false
    (:front, _) | (_, :back) => true
    (:section(one), :section(other)) => position(one) < position(other)
  }
}

// Whether other sections lie between the two ends than did. A deleted end has its own warning.
fn has_range_changed(range: Range, numbering: Numbering) -> Bool {
  claim if numbering.position(range.first) is not none
      and numbering.position(range.last) is not none {
    result == not covers_the_same(range, numbering)
  }

  start = numbering.position(range.first) else return false
  end = numbering.position(range.last) else return false
  if end - start != range.old_last - range.old_first { return true }
  for id in range.old_first..range.old_last + 1 {
    if not (numbering.position(id) is some(position) and start <= position <= end) { return true }
  }

  false
}

// Whether each section that a range had is still in it, with no room for any other.
spec fn covers_the_same(range: Range, numbering: Numbering) -> Bool {
  start = numbering.position(range.first) else return false
  end = numbering.position(range.last) else return false
  end - start == range.old_last - range.old_first
    and every id in range.old_first..range.old_last + 1 {
      numbering.position(id) is some(at) and start <= at <= end
    }
}
