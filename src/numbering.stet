// Gives each section of an outline its number.
import ./outline { Outline, SectionId }

// The parts of a section number, as in [4, 2] for 4.2.
type Number = List<Int>

// The number of each section that's in an outline. Headings, references and the table all get
// their numbers here, so they can't disagree.
pub type Numbering { numbers: List<Number>, positions: Map<SectionId, Size> }
  claim every _, position in @positions { position < @numbers.size }

pub fn Numbering.new(outline: Outline, first_chapter: Size = 1) -> Numbering {
  // Every section of the outline has a number, with a part for each level, and no other has one.
  claim every at, entry in outline.entries {
    result.position(entry.id) == at and result.parts(entry.id)?.size == entry.depth
  }

  claim every id: SectionId {
    if not outline.entries.any(entry => entry.id == id) { result.parts(id) is none }
  }

  // No two sections have the same number.
  claim every i in 0..outline.entries.size {
    every j in 0..i {
      result.parts(outline.entries[j].id) != result.parts(outline.entries[i].id)
    }
  }

  var positions = Map<SectionId, Size>()
  for at, entry in outline.entries { positions[entry.id] = at }
  Numbering { numbers: numbers_in_order(outline, first_chapter), positions }
}

// Returns where a section is in the outline, or none if it has been deleted.
pub fn Numbering.position(self, id: SectionId) -> Size? { try @positions.get(id) }

fn Numbering.parts(self, id: SectionId) -> Number? { @numbers[try @position(id)] }

// Returns a section's number as it's written, or none if it has been deleted.
pub fn Numbering.number(self, id: SectionId) -> Text? {
  claim result?.bytes == @written(id)

  (try @parts(id)).map(part => "{part}").join(".")
}

// Whether a section is below another, at any depth. It's false if either has been deleted.
pub fn Numbering.is_inside(self, id: SectionId, outer: SectionId) -> Bool {
  claim result
    == (@written(id) is some(own) and @written(outer) is some(lead) and own.starts_with(lead + "."))

  @number(id) is some(own) and @number(outer) is some(lead) and own.starts_with(lead + ".")
}

// A section's number in decimal with dots, or none if it has been deleted.
pub spec fn Numbering.written(self, id: SectionId) -> [u8]? { dotted(try @parts(id)) }

spec fn dotted(parts: [Int]) -> [u8] { parts.map(part => signed_decimal(part)).join(".") }

// No two sections' numbers are written alike.
pub proof fn written_apart(outline: Outline, first_chapter: Size, i: Size, j: Size) {
  require j < i < outline.entries.size

  spec numbering = Numbering.new(outline, first_chapter)
  claim numbering.written(outline.entries[i].id) != numbering.written(outline.entries[j].id)

  if numbering.parts(outline.entries[i].id) is some(a)
      and numbering.parts(outline.entries[j].id) is some(b) {
    dotted_apart(a, b)
  }
}

proof fn dotted_apart(a: [Int], b: [Int]) {
  require a.size > 0 and b.size > 0
  claim if dotted(a) == dotted(b) { a == b }

  splits_back(a.map(part => signed_decimal(part)))
  splits_back(b.map(part => signed_decimal(part)))
}

proof fn splits_back(pieces: [[u8]]) {
  require pieces.size > 0, every piece in pieces { not piece.has('.') }
  claim pieces.join(".").parts('.') == pieces

  if pieces.size > 1 { splits_back(pieces[..pieces.size - 1]) }
}

fn numbers_in_order(outline: Outline, first_chapter: Size) -> List<Number> {
  claim result.size == outline.entries.size
  claim every at, number in result { number.size == outline.entries[at].depth }
  claim every i in 0..result.size {
    every j in 0..i { precedes(result[j], result[i]) }
  }

  var numbers = List<Number>()
  for at, entry in outline.entries {
    invariant numbers.size == at
    invariant every i in 0..at {
      every j in 0..i { precedes(numbers[j], numbers[i]) }
    }

    number: Number = if at == 0 {
      [first_chapter]
    } else {
      next_number(numbers[at - 1], entry.depth)
    }

    prove every j in 0..at - 1 { precedes(numbers[j], number) } by {
      precedes_is_transitive(numbers[j], numbers[at - 1], number)
    }

    numbers.push(number)
  }

  numbers
}

// Returns the number of a section at this depth that comes straight after `previous`.
pub fn next_number(previous: [Int], depth: Size) -> Number {
  require 1 <= depth <= previous.size + 1

  var number = copy previous[..depth - 1]
  number.push(if depth > previous.size { 1 } else { previous[depth - 1] + 1 })
  number
}

// The order of numbers in a table of contents, where 1 is before 1.1, which is before 2.
spec fn precedes(a: [Int], b: [Int]) -> Bool {
  any at in 0..b.size {
    at <= a.size and (every i in 0..at { a[i] == b[i] }) and (at == a.size or a[at] < b[at])
  }
}

proof fn precedes_is_transitive(a: [Int], b: [Int], c: [Int]) {
  claim if precedes(a, b) and precedes(b, c) { precedes(a, c) }
}
