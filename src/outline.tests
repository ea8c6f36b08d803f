// Writes an outline as letters, each after a dash for every level that it's below the top.
fn sketch(outline: Outline) -> Text {
  outline.entries.map(entry => "{"-".repeat(entry.depth - 1)}{Char(u8('a' + entry.id))}").join(" ")
}

fn sample() -> Outline { Outline.from_levels([1, 2, 3, 2, 1, 2]) }

fn after(start: Size, step: Step) -> Text? {
  sketch(sample().moved(start, try sample().place_after(start, step)))
}

test "levels are nested without gaps" {
  expect sketch(sample()) == "a -b --c -d e -f"
  expect sketch(Outline.from_levels([2, 2, 4, 3, 1])) == "a b -c -d e"
}

test "a section passes its sibling, with its subsections" {
  expect after(0, :down) == "e -f a -b --c -d"
  expect after(3, :up) == "a -d -b --c e -f"
}

test "from the edge of its parent, a section goes into the next one" {
  expect after(3, :down) == "a -b --c e -d -f"
  expect after(5, :up) == "a -b --c -d -f e"
}

test "a promoted section leaves its later siblings with their parent" {
  expect after(1, :promote) == "a -d b -c e -f"
}

test "a demoted section goes inside the one before it" {
  expect after(4, :demote) == "a -b --c -d -e --f"
}

fn placed(start: Size, target: Size, side: Side) -> Text? {
  sketch(sample().moved(start, try sample().place_beside(start, target, side)))
}

test "a section can be put beside any other, but not inside itself" {
  expect placed(1, 4, :before) == "a -d b -c e -f"
  expect placed(1, 5, :after) == "a -d e -f -b --c"
  expect placed(4, 1, :inside) == "a -b --c --e ---f -d"
  expect placed(2, 0, :after) == "a -b -d c e -f"
  expect placed(1, each(1, 2), each(Side.all)) is none
}

test "a step that leads nowhere is refused" {
  expect after(0, :up) is none and after(1, :up) is none and after(4, :down) is none
  expect after(0, :promote) is none and after(1, :demote) is none
}

test "a section is removed with its subsections" {
  expect sketch(sample().without(1)) == "a -d e -f"
}

test "up takes back down, and promote takes back demote" (levels: List<u8>, choice: u8) {
  if levels.is_empty() { return }
  outline = Outline.from_levels(levels.map(level => Int(level % 4)))
  start = choice % levels.size
  (there, back) = each((Step.down, Step.up), (Step.up, Step.down), (Step.demote, Step.promote))
  place = outline.place_after(start, there) else return
  moved = outline.moved(start, place)
  home = moved.place_after(place.position, back) else panic("there's no way back")
  expect moved.moved(place.position, home) == outline
}
