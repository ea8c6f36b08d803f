// A document that's being rearranged: its outline now, the writer's titles and answers, the
// selected section, and the way back.
// The interface copies its state at each key, so whatever is large is Frozen.
import ./destinations { Destinations }
import ./document { Document, Section }
import ./headings { WrittenHeading }
import ./findings { Finding }
import ./numbering { Numbering }
import ./outline { Outline, Place, SectionId, Side, Step }
import ./questions { Reply }
import ./settling { Choices }
import ./terms { Term }
import ./titles { Refusal, Titles }
import ./warnings { Warning }

// All that the writer can change, and where she was. Undo goes back to one, and a save writes one.
pub type Version {
  outline: Frozen<Outline>,
  titles: Frozen<Titles>,
  choices: Frozen<Choices>,
  selected: Size,
}
  claim @selected < @outline.entries.size

// Selecting another section isn't a change.
pub fn Version.differs_from(self, other: Version) -> Bool {
  @outline.entries != other.outline.entries or @titles != other.titles or @choices != other.choices
}

pub type Editor {
  original: Frozen<Document>,
  original_terms: Frozen<List<Term>>,
  pub readonly titles: Frozen<Titles>,
  // The original with those titles.
  titled: Frozen<Document>,
  // It only grows, so that an answer is never taken for one about a number that's typed later.
  typed_size: Size = 0,
  // No answer changes these, and they're slow to find.
  terms: Frozen<List<Term>>,
  pub readonly choices: Frozen<Choices>,
  // The original as it reads with those titles and choices.
  pub readonly document: Frozen<Document>,
  pub readonly findings: Frozen<List<Finding>>,
  pub readonly outline: Frozen<Outline>,
  pub readonly numbering: Frozen<Numbering>,
  pub readonly warnings: Frozen<List<Warning>>,
  // The warnings that were there before the last change that wasn't an answer.
  earlier_warnings: Frozen<List<Warning>>,
  // A position in the outline, which is never empty.
  pub readonly selected: Size = 0,
  past: List<Version> = [],
  future: List<Version> = [],
  // While a deletion is proposed, this has what still refers to the selected branch.
  pub readonly referrers: Frozen<List<Finding>>? = none,
}
  claim @selected < @outline.entries.size
  // The document, the findings, the numbers and the warnings are never out of date.
  claim identical(@titled, @titles.value.applied_to(@original))
  claim identical(@document, @choices.value.applied_to(@titled))
  claim @original_terms.value == terms.find(@original.value)
  claim @terms.value == terms_with(@titled.value, @original_terms).value
  claim @findings.value == findings.find(@document.value, @terms.value)
  claim identical(@numbering.value, Numbering.new(@outline.value, @document.first_chapter))
  claim @document.first_chapter == @titled.first_chapter == @original.first_chapter
  claim is_permutation(
    @warnings.value,
    warnings.find(@document.value, @findings.value, @numbering.value),
  )
  // The list of referrers is never about some other section, or about an earlier outline.
  claim if @referrers is some(listed) {
    listed.value == findings.referrers(@findings.value, @outline.value, @selected)
  }

pub fn Editor.new(take document: Document) -> Editor {
  require not document.sections.is_empty() and not document.has_new_titles()
  claim result.outline.entries == (old document).original_outline().entries

  all_terms = Frozen.of(terms.find(document))
  all_findings = findings.find(document, all_terms.value)
  outline = document.original_outline()
  numbering = Numbering.new(outline, document.first_chapter)
  found = Frozen.of(warnings.find(document, all_findings, numbering))
  original = Frozen.of(document)
  Editor {
    original,
    titles: Frozen.of(Titles.new()),
    titled: original,
    original_terms: all_terms,
    terms: all_terms,
    choices: Frozen.of(Choices.new()),
    document: original,
    warnings: found,
    earlier_warnings: found,
    findings: Frozen.of(all_findings),
    outline: Frozen.of(outline),
    numbering: Frozen.of(numbering),
  }
}

fn terms_with(titled: Document, in_file: Frozen<List<Term>>) -> Frozen<List<Term>> {
  if titled.has_new_titles() { Frozen.of(terms.find(titled, in_file.value)) } else { in_file }
}

pub fn Editor.selected_id(self) -> SectionId { @outline.entries[@selected].id }

pub fn Editor.selected_section(self) -> read Section { @document.sections[@selected_id()] }

pub fn Editor.select(edit self, position: Size) {
  require position < @outline.entries.size

  @selected = position
  @referrers = none
}

// Returns false if the selected section can't go that way.
pub fn Editor.step(edit self, step: Step) -> Bool {
  spec before = old self
  claim match before.outline.value.place_after(before.selected, step) {
    some(to) =>
      result and @outline.entries == before.outline.value.moved(before.selected, to).entries
    none => not result and identical(self, before)
  }

  claim @choices == before.choices and @titles == before.titles

  place = @outline.place_after(@selected, step) else return false
  @move_to(place)
  true
}

// Returns false if the target is in the selected branch.
pub fn Editor.put_beside(edit self, target: Size, side: Side) -> Bool {
  require target < @outline.entries.size
  spec before = old self
  claim match before.outline.value.place_beside(before.selected, target, side) {
    some(to) =>
      result and @outline.entries == before.outline.value.moved(before.selected, to).entries
    none => not result and identical(self, before)
  }

  claim @choices == before.choices and @titles == before.titles

  place = @outline.place_beside(@selected, target, side) else return false
  @move_to(place)
  true
}

fn Editor.move_to(edit self, place: Place) {
  @change(Version {
    ..@version(),
    outline: Frozen.of(@outline.moved(@selected, place)),
    selected: place.position,
  })
}

// Returns false if the selected branch is all that's left.
pub fn Editor.propose_deletion(edit self) -> Bool {
  claim @outline.entries == old @outline.entries and @selected == old @selected
  claim if result { @referrers is not none }
  claim result == (@selected > 0 or @outline.value.branch_end(@selected) < @outline.entries.size)

  if @outline.without(@selected).entries.is_empty() { return false }
  @referrers = Frozen.of(findings.referrers(@findings.value, @outline.value, @selected))
  true
}

pub fn Editor.cancel_deletion(edit self) { @referrers = none }

pub fn Editor.confirm_deletion(edit self) {
  require @referrers is not none

  // Just the branch whose referrers were listed is deleted.
  claim @outline.entries == (old @outline).value.without(old @selected).entries
  claim @choices == old @choices and @titles == old @titles

  @delete(@choices)
}

// Deletes the branch, and points what refers into it at the section at this position. Returns false
// if that's in the branch.
pub fn Editor.confirm_deletion_for(edit self, successor: Size) -> Bool {
  require @referrers is not none and successor < @outline.entries.size
  spec before = old self
  claim result
    == not before.selected <= successor < before.outline.value.branch_end(before.selected)
  claim if result {
    @outline.entries == before.outline.value.without(before.selected).entries
  } else {
    identical(self, before)
  }

  claim @titles == before.titles
  claim if result {
    every at in before.selected..before.outline.value.branch_end(before.selected) {
      @choices.value.heir(before.outline.entries[at].id) == before.outline.entries[successor].id
    }
  }

  end = @outline.branch_end(@selected)
  if @selected <= successor < end { return false }
  var choices = @choices.value
  choices.succeed(
    Set.of(@outline.entries[@selected..end].map(entry => entry.id)),
    @outline.entries[successor].id,
  )
  @delete(Frozen.of(choices))
  true
}

fn Editor.delete(edit self, choices: Frozen<Choices>) {
  rest = @outline.without(@selected)
  if rest.entries.is_empty() { panic("deleting everything is never proposed") }
  selected = min(@selected, rest.entries.size - 1)
  @change(Version { ..@version(), outline: Frozen.of(rest), choices, selected })
}

// Answers the warning at this position. Returns false if the reply doesn't apply to it.
pub fn Editor.answer(edit self, index: Size, reply: Reply) -> Bool {
  require index < @warnings.value.size
  claim @outline.entries == old @outline.entries and @titles == old @titles
  claim result or identical(self, old self)

  question = questions.about(@document.value, @warnings.value[index]) else return false
  choices = question.answered(reply, @choices.value) else return false
  @change(Version { ..@version(), choices: Frozen.of(choices) })
  true
}

pub fn Editor.selected_heading(self) -> WrittenHeading {
  WrittenHeading(@document.value, @outline.value, @selected_id())
}

// Gives the selected section a title. Returns false if it has that one already.
pub fn Editor.retitle(edit self, title: Str) -> Bool {
  spec before = old self
  claim (succeeds and result) or identical(self, before)

  // No section gets another place or number, no number another meaning, and no other section a
  // title.
  claim @outline.entries == before.outline.entries and @selected == before.selected
  claim every id: SectionId {
    @numbering.value.written(id) == before.numbering.value.written(id)
  }

  claim @choices == before.choices
  claim every id: SectionId {
    id == before.selected_id() or @titles.value.entered(id) == before.titles.value.entered(id)
  }

  was = @selected_heading()
  new_titles = @titles.value.with_title(@original.value, was, title, @numbering.value, @typed_size)
    else return false
  if @link_lost_with(new_titles) is some(address) { fail Refusal.lost_link(address) }

  @typed_size += was.title_start + 1 + title.size
  @change(Version { ..@version(), titles: Frozen.of(new_titles) })
  true
}

fn Editor.link_lost_with(self, new_titles: Titles) -> Text? {
  broken = @warnings.value.filter_map(warning => {
    if warning.problem is :name_deleted(name) | :unknown_name(name) { copy name } else { none }
  })

  retitled = @choices.value.applied_to(new_titles.applied_to(@original))
  Destinations(@document.value, @outline.value, @selected_id())
    .lost_in(Destinations(retitled.value, @outline.value, @selected_id()), Set.of(broken))
}

// Returns false if there's nothing to undo.
pub fn Editor.undo(edit self) -> Bool {
  earlier = @past.pop() else return false
  @future.push(@version())
  @switch_to(earlier)
  true
}

// Returns false if there's nothing to redo.
pub fn Editor.redo(edit self) -> Bool {
  later = @future.pop() else return false
  @past.push(@version())
  @switch_to(later)
  true
}

pub fn Editor.version(self) -> Version {
  Version { outline: @outline, titles: @titles, choices: @choices, selected: @selected }
}

fn Editor.change(edit self, version: Version) {
  @past.push(@version())
  @future.clear()
  @switch_to(version)
}

fn Editor.switch_to(edit self, version: Version) {
  claim identical(@outline, version.outline) and @selected == version.selected
  claim @titles == version.titles and @choices == version.choices
  claim identical(@original, old @original)

  // The list keeps its order while the writer works through it.
  is_answer = version.choices != @choices and version.outline.entries == @outline.entries
  if not is_answer { @earlier_warnings = @warnings }

  has_other_titles = version.titles != @titles
  if has_other_titles {
    @titles = version.titles
    @titled = @titles.value.applied_to(@original)
    @terms = terms_with(@titled.value, @original_terms)
  }

  if has_other_titles or version.choices != @choices {
    @choices = version.choices
    @document = @choices.value.applied_to(@titled)
    @findings = Frozen.of(findings.find(@document.value, @terms.value))
  }

  @referrers = none
  @outline = version.outline
  @selected = version.selected
  @numbering = Frozen.of(Numbering.new(@outline.value, @document.first_chapter))

  // Among warnings that are equally severe, the writer sees first what this change has caused.
  known = Set.of(@earlier_warnings.value)
  var found = warnings.find(@document.value, @findings.value, @numbering.value)
  found.sort_by(warning => (Int(warning.problem.severity()), known.has(warning)))
  @warnings = Frozen.of(found)
}
