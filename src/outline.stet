// The order and nesting of the sections. This module knows nothing about their text.

// A section's position in the file as it was opened, which stays with it wherever it's moved.
pub type SectionId = Size

// A section at depth 1 is a chapter, one at depth 2 is inside a chapter, and so on.
pub data Entry { id: SectionId, depth: Size }

// The sections in reading order. A section's branch is itself and the deeper ones that follow it.
pub type Outline { pub readonly entries: List<Entry> }
  // No level is skipped, so every section can be given a number.
  claim every at, entry in @entries { 1 <= entry.depth <= deepest_at(@entries, at) }
  // No section is there twice.
  claim every i in 0..@entries.size {
    every j in 0..i { @entries[i].id != @entries[j].id }
  }

// Where a branch is to go: the position and the depth that its first section will have.
pub data Place { position: Size, depth: Size }

pub type Step = up | down | promote | demote

// Where a section goes in relation to another. Inside it, it becomes the last subsection.
pub type Side = before | after | inside

// The greatest depth that a section at this position can have.
fn deepest_at(entries: [Entry], position: Size) -> Int {
  if position == 0 { 1 } else { entries[position - 1].depth + 1 }
}

// Puts each section inside the nearest one before it that has a lower level. Levels may have gaps.
pub fn Outline.from_levels(levels: [Int]) -> Outline {
  claim result.entries.size == levels.size
  claim every at, entry in result.entries { entry.id == at }
  claim every at, entry in result.entries {
    if entry.depth == 1 { levels[at] <= levels[0] }
  }

  var entries = List<Entry>(), enclosing = List<Int>()
  for id, level in levels {
    invariant id == 0 or (enclosing.size > 0 and enclosing[0] <= levels[0])

    while enclosing.last() is some(last) and last >= level { _ = enclosing.pop() }
    enclosing.push(level)
    entries.push(Entry { id, depth: enclosing.size })
  }

  Outline { entries }
}

// Returns the position just past the last subsection of the section at `start`.
pub fn Outline.branch_end(self, start: Size) -> Size {
  require start < @entries.size
  claim start < result <= @entries.size
  claim every at in start + 1..result { @entries[at].depth > @entries[start].depth }
  claim result == @entries.size or @entries[result].depth <= @entries[start].depth

  var end = start + 1
  while end < @entries.size and @entries[end].depth > @entries[start].depth { end += 1 }
  end
}

// Returns the outline that's left when a section and its subsections are taken out.
pub fn Outline.without(self, start: Size) -> Outline {
  require start < @entries.size
  claim result.entries == @entries[..start] + @entries[@branch_end(start)..]

  Outline { entries: @entries[..start] + @entries[@branch_end(start)..] }
}

// Whether a branch can be put here without skipping a level or taking over the sections after it.
pub fn Outline.has_room(self, place: Place) -> Bool {
  place.position <= @entries.size
    and 1 <= place.depth <= deepest_at(@entries, place.position)
    and (place.position == @entries.size or @entries[place.position].depth <= place.depth)
}

// Returns the outline in which the section at `start` and its subsections are at `place`.
pub fn Outline.moved(self, start: Size, place: Place) -> Outline {
  require start < @entries.size
  require @without(start).has_room(place)
  spec size = @branch_end(start) - start
  claim result.entries.size == @entries.size

  // The branch arrives whole and in its own shape, and takes nothing over.
  claim every i in 0..size {
    result.entries[place.position + i].id == @entries[start + i].id
      and result.entries[place.position + i].depth - place.depth
        == @entries[start + i].depth - @entries[start].depth
  }

  claim result.branch_end(place.position) == place.position + size

  // Every other section keeps its order and its depth.
  claim result.entries[..place.position] + result.entries[place.position + size..]
    == @entries[..start] + @entries[start + size..]

  others = @without(start).entries
  shift = place.depth - @entries[start].depth
  branch = @entries[start..@branch_end(start)].map(entry => Entry {
    id: entry.id,
    depth: entry.depth + shift,
  })

  Outline { entries: others[..place.position] + branch + others[place.position..] }
}

// Returns where one step takes the section at `start`, or none if it can't go that way. Up and
// down keep its depth, so from the edge of its parent they take it into the next possible parent.
pub fn Outline.place_after(self, start: Size, step: Step) -> Place? {
  require start < @entries.size
  claim if result is some(place) { @without(start).has_room(place) }

  // Only promoting and demoting change a section's level, and by one.
  spec was = @entries[start].depth
  claim if result is some(place) {
    match step {
      :up => place.depth == was and place.position < start
      :down => place.depth == was and place.position > start
      :promote => place.depth == was - 1
      :demote => place.depth == was + 1 and place.position == start
    }
  }

  others = @without(start)
  depth = @entries[start].depth
  match step {
    :up => others.last_room_before(start, depth)
    :down => others.first_room_from(start + 1, depth)
    :promote => others.first_room_from(start, depth - 1)
    :demote => {
      deeper = Place { position: start, depth: depth + 1 }
      if others.has_room(deeper) { deeper } else { none }
    }
  }
}

// Returns the place for the section at `start` that's on this side of the one at `target`.
pub fn Outline.place_beside(self, start: Size, target: Size, side: Side) -> Place? {
  require start < @entries.size and target < @entries.size
  claim (result is none) == (start <= target < @branch_end(start))
  claim if result is some(place) { @without(start).has_room(place) }
  claim if result is some(place) {
    place.depth == @entries[target].depth + if side is :inside { 1 } else { 0 }
  }

  end = @branch_end(start)
  if start <= target < end { return none }
  others = @without(start)
  position = if target < start { target } else { target - (end - start) }
  depth = others.entries[position].depth
  match side {
    :before => Place { position, depth }
    :after => Place { position: others.branch_end(position), depth }
    :inside => Place { position: others.branch_end(position), depth: depth + 1 }
  }
}

fn Outline.first_room_from(self, first: Size, depth: Size) -> Place? {
  for position in first..@entries.size + 1 {
    if @has_room(Place { position, depth }) { return Place { position, depth } }
  }

  none
}

fn Outline.last_room_before(self, end: Size, depth: Size) -> Place? {
  for position in reverse 0..end {
    if @has_room(Place { position, depth }) { return Place { position, depth } }
  }

  none
}
