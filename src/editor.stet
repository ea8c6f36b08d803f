// A document that's being rearranged: its outline now, the selected section, and the way back.
// The interface copies its state at each key, so whatever is large is Frozen.
import ./document { Document, Section }
import ./links { Link }
import ./numbering { Numbering }
import ./outline { Outline, Place, SectionId, Side, Step }
import ./warnings { Warning }

type Version { outline: Frozen<Outline>, selected: Size }
  claim @selected < @outline.entries.size

pub type Editor {
  pub readonly document: Frozen<Document>,
  pub readonly links: Frozen<List<Link>>,
  pub readonly outline: Frozen<Outline>,
  pub readonly numbering: Frozen<Numbering>,
  pub readonly warnings: Frozen<List<Warning>>,
  // A position in the outline, which is never empty.
  pub readonly selected: Size = 0,
  past: List<Version> = [],
  future: List<Version> = [],
  // While a deletion is proposed, this has what still refers to the selected branch.
  pub readonly referrers: Frozen<List<Link>>? = none,
}
  claim @selected < @outline.entries.size
  // The links, the numbers and the warnings are never out of date.
  claim @links.value == links.find(@document.value)
  claim identical(@numbering.value, Numbering.new(@outline.value, @document.first_chapter))
  claim is_permutation(
    @warnings.value,
    warnings.find(@document.value, @links.value, @numbering.value),
  )
  // The list of referrers is never about some other section, or about an earlier outline.
  claim if @referrers is some(listed) {
    listed.value == links.referrers(@links.value, @outline.value, @selected)
  }

pub fn Editor.new(take document: Document) -> Editor {
  require not document.sections.is_empty()
  claim result.outline.entries == (old document).original_outline().entries

  all_links = links.find(document)
  outline = document.original_outline()
  numbering = Numbering.new(outline, document.first_chapter)
  Editor {
    warnings: Frozen.of(warnings.find(document, all_links, numbering)),
    document: Frozen.of(document),
    links: Frozen.of(all_links),
    outline: Frozen.of(outline),
    numbering: Frozen.of(numbering),
  }
}

pub fn Editor.selected_id(self) -> SectionId { @outline.entries[@selected].id }

pub fn Editor.selected_section(self) -> read Section { @document.sections[@selected_id()] }

pub fn Editor.select(edit self, position: Size) {
  require position < @outline.entries.size

  @selected = position
  @referrers = none
}

// Returns false if the selected section can't go that way.
pub fn Editor.step(edit self, step: Step) -> Bool {
  spec before = old self
  claim match before.outline.value.place_after(before.selected, step) {
    some(to) =>
      result and @outline.entries == before.outline.value.moved(before.selected, to).entries
    none => not result and identical(self, before)
  }

  place = @outline.place_after(@selected, step) else return false
  @move_to(place)
  true
}

// Returns false if the target is in the selected branch.
pub fn Editor.put_beside(edit self, target: Size, side: Side) -> Bool {
  require target < @outline.entries.size
  spec before = old self
  claim match before.outline.value.place_beside(before.selected, target, side) {
    some(to) =>
      result and @outline.entries == before.outline.value.moved(before.selected, to).entries
    none => not result and identical(self, before)
  }

  place = @outline.place_beside(@selected, target, side) else return false
  @move_to(place)
  true
}

fn Editor.move_to(edit self, place: Place) {
  @change(@outline.moved(@selected, place), place.position)
}

// Returns false if the selected branch is all that's left.
pub fn Editor.propose_deletion(edit self) -> Bool {
  claim @outline.entries == old @outline.entries and @selected == old @selected
  claim if result { @referrers is not none }
  claim result == (@selected > 0 or @outline.value.branch_end(@selected) < @outline.entries.size)

  if @outline.without(@selected).entries.is_empty() { return false }
  @referrers = Frozen.of(links.referrers(@links.value, @outline.value, @selected))
  true
}

pub fn Editor.cancel_deletion(edit self) { @referrers = none }

pub fn Editor.confirm_deletion(edit self) {
  require @referrers is not none

  // Just the branch whose referrers were listed is deleted.
  claim @outline.entries == (old @outline).value.without(old @selected).entries

  rest = @outline.without(@selected)
  if rest.entries.is_empty() { panic("deleting everything is never proposed") }
  @change(rest, min(@selected, rest.entries.size - 1))
}

// Returns false if there's nothing to undo.
pub fn Editor.undo(edit self) -> Bool {
  earlier = @past.pop() else return false
  @future.push(@version())
  @switch_to(earlier)
  true
}

// Returns false if there's nothing to redo.
pub fn Editor.redo(edit self) -> Bool {
  later = @future.pop() else return false
  @past.push(@version())
  @switch_to(later)
  true
}

fn Editor.version(self) -> Version { Version { outline: @outline, selected: @selected } }

fn Editor.change(edit self, take outline: Outline, selected: Size) {
  require selected < outline.entries.size

  @past.push(@version())
  @future.clear()
  @switch_to(Version { outline: Frozen.of(outline), selected })
}

fn Editor.switch_to(edit self, version: Version) {
  @referrers = none
  @outline = version.outline
  @selected = version.selected
  @numbering = Frozen.of(Numbering.new(@outline.value, @document.first_chapter))

  // Among warnings that are equally severe, the writer sees first what this change has caused.
  known = Set.of(@warnings.value)
  var found = warnings.find(@document.value, @links.value, @numbering.value)
  found.sort_by(warning => (Int(warning.problem.severity()), known.has(warning)))
  @warnings = Frozen.of(found)
}
