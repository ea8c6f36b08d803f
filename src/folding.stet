// Which sections have their subsections hidden. That affects only the screen.
import ./outline { Outline, SectionId }

pub type Folds { folded: Set<SectionId> = Set() }

pub type Marker = leaf | open | closed

// A line of the outline on the screen.
pub data Row { position: Size, marker: Marker }

pub fn Folds.new() -> Folds { Folds {} }

// A fold that holds the cursor is shown open, so a moving section is never out of sight.
pub fn Folds.rows(self, outline: Outline, cursor: Size) -> List<Row> {
  var rows = List<Row>(), position: Size = 0
  while position < outline.entries.size {
    end = outline.branch_end(position)
    is_closed = @folded.has(outline.entries[position].id) and not position < cursor < end
    marker: Marker = if end == position + 1 { :leaf } else if is_closed { :closed } else { :open }
    rows.push(Row { position, marker })
    position = if is_closed { end } else { position + 1 }
  }

  rows
}

pub fn Folds.fold(edit self, id: SectionId) { @folded.add(id) }

pub fn Folds.unfold(edit self, id: SectionId) { _ = @folded.swap_remove(id) }

// Folds every chapter, unless something is folded already, and then opens everything.
pub fn Folds.toggle_all(edit self, outline: Outline) {
  has_folds = @rows(outline, 0).any(row => row.marker is :closed)
  @folded = Set.of(
    outline.entries.filter(entry => entry.depth == 1 and not has_folds).map(entry => entry.id)
  )
}
