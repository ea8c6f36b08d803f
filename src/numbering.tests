fn all_numbers(outline: Outline, count: Size) -> Text {
  numbering = Numbering.new(outline)
  List.filled_by(count, id => numbering.number(id) else "-").join(" ")
}

test "each level counts from 1 inside its parent" {
  expect all_numbers(Outline.from_levels([1, 2, 3, 2, 1, 2]), 6) == "1 1.1 1.1.1 1.2 2 2.1"
}

test "a deleted section has no number, and the others close up" {
  expect all_numbers(Outline.from_levels([1, 2, 3, 2, 1, 2]).without(1), 6) == "1 - - 1.1 2 2.1"
}

test "no two numbers are written alike" (levels: List<u8>) {
  numbers = all_numbers(Outline.from_levels(levels.map(level => Int(level % 3))), levels.size)
  expect Set.of(numbers.words().list()).size == levels.size
}

test "the chapters can start at any number" {
  expect Numbering.new(Outline.from_levels([1, 1, 2]), first_chapter: 4).number(2) == "5.1"
}
