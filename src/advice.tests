// What the writer of a generated handbook should be told, by README.md and NOTES.md. It works from
// the remarks that the handbook was made of, and calls none of the program's functions.
import ./document { Home }
import ./handbooks { Handbook, Placed, Remark, is_in_its_chapter }
import ./model { Number, Tree }
import ./warnings { Problem }

// Lists the passages in reading order.
fn homes(tree: Tree) -> List<Home> {
  [Home.front] + tree.order().map(id => Home.section(id)) + [Home.back]
}

fn is_ahead(tree: Tree, first: Home, second: Home) -> Bool {
  homes(tree)[..homes(tree).find(second) else panic("it's deleted")].has(first)
}

// The two ends and all between them, or nothing if they're backwards.
fn between(tree: Tree, first: Int, last: Int) -> List<Int> {
  (start, end) = (tree.order().find(first), tree.order().find(last))
  if start is some(from) and end is some(to) and from <= to {
    tree.order()[from..to + 1].sorted()
  } else {
    []
  }
}

// What a range covered in the original, and its two ends now. It's none if it was never a range, or
// is one no longer.
fn range_in(handbook: Handbook, tree: Tree, placed: Placed) -> (List<Int>, Int, Int)? {
  if placed.remark is not :range(_, _) { return none }
  [first, last] = handbook.numbers(placed) else panic("a range has two ends")
  was = between(handbook.original(), try first.named, try last.named)
  if was.size < 2 { none } else { (was, try tree.meant(first), try tree.meant(last)) }
}

// Returns the warning that a key may answer.
fn question_on(handbook: Handbook, tree: Tree, number: Number) -> Problem? {
  if tree.is_in_doubt(number) {
    id = try number.named
    return if handbook.keeps_number(tree, id) { none } else { :left_alone(id) }
  }

  if number.named is none and not tree.answers.has(number) { return :dangling }
  meant = try tree.meant(number)
  if tree.order().has(meant) { none } else { :target_deleted(meant) }
}

pub fn open_numbers(handbook: Handbook, tree: Tree) -> List<Number> {
  handbook.placed()
    .filter(placed => homes(tree).has(placed.home))
    .flat_map(placed => handbook.numbers(placed))
    .filter(number => question_on(handbook, tree, number) is not none)
}

fn term_in(remark: Remark) -> Text? {
  if remark is :defines(term) | :uses(term) { term.words() } else { none }
}

// Returns where a term is defined, if this is its first use in some other passage.
fn definition_for(handbook: Handbook, use: Placed) -> Home? {
  term = try term_in(use.remark)
  mentions = handbook.placed().filter(other => term_in(other.remark) == term)
  definition = try mentions.first_where(other => other.remark is :defines(_))
  is_first = mentions.first_where(other => other.home == use.home)?.line == use.line
  if is_first and definition.home != use.home { definition.home } else { none }
}

fn is_inside(tree: Tree, id: Int, chapter: Int) -> Bool {
  tree.order().has(chapter) and tree.branch(chapter)[1..].has(id)
}

// Returns the warning for a section that's no longer in the chapter that it's named with.
fn left_chapter(handbook: Handbook, tree: Tree, placed: Placed) -> Problem? {
  :in_chapter(_, _, is_chapter_first) | :with_chapter(_, _, is_chapter_first) =
    placed.remark else return none
  [first, second] = handbook.numbers(placed) else return none
  (section, chapter) = if is_chapter_first { (second, first) } else { (first, second) }
  if not is_inside(handbook.original(), try section.named, try chapter.named) { return none }

  // A number with no dot has other warnings, unless it's unanswered and still its section's.
  id = try (if section.sort is :doubtful { section.named } else { tree.meant(section) })
  is_unnoticed = tree.is_in_doubt(section) and handbook.keeps_number(tree, id)
  if section.sort is :doubtful and not is_unnoticed { return none }

  named = try tree.meant(chapter)
  both_remain = tree.order().has(id) and tree.order().has(named)
  if both_remain and not is_inside(tree, id, named) { :left_chapter(id, named) } else { none }
}

fn problems_with(handbook: Handbook, tree: Tree, placed: Placed) -> List<Problem> {
  if term_in(placed.remark) is some(term) and definition_for(handbook, placed) is some(definition) {
    if not homes(tree).has(definition) { return [:definition_deleted(term)] }
    if not is_ahead(tree, placed.home, definition) { return [] }
    if is_ahead(handbook.original(), placed.home, definition) {
      return [:was_used_early(term, definition)]
    }

    return [:used_early(term, definition)]
  }

  numbers = handbook.numbers(placed)
  var problems = numbers.filter_map(number => question_on(handbook, tree, number))
  if problems.is_empty()
      and range_in(handbook, tree, placed) is some((was, first, last))
      and between(tree, first, last) != was {
    return [:range_changed]
  }

  if left_chapter(handbook, tree, placed) is some(problem) { problems.push(problem) }
  for number in numbers {
    id = tree.meant(number) else continue
    if not tree.order().has(id) { continue }
    if placed.remark is :link(_, :inline | :labeled_html) and tree.title(id) != number.named {
      problems.push(:old_title(id))
    }

    if placed.remark is :in_chapter(_, _, _)
        and number.sort is :doubtful
        and not is_in_its_chapter(tree, numbers) {
      problems.push(:written_whole(id))
    }
  }

  problems
}

// Lists each warning with its line, in the order of the original.
pub fn warnings_for(handbook: Handbook, tree: Tree) -> List<(Size, Problem)> {
  handbook.placed()
    .filter(placed => homes(tree).has(placed.home))
    .flat_map(
      placed => problems_with(handbook, tree, placed).map(problem => (placed.line, problem))
    )
}

// Lists the line of each place that has to be shown before a section is deleted.
pub fn referrers_of(handbook: Handbook, tree: Tree, doomed: Int) -> List<Size> {
  branch = tree.branch(doomed)
  doomed_homes = homes(tree).filter(home => home is :section(id) and branch.has(id))
  var lines = List<Size>()
  for placed in handbook.placed() {
    if not homes(tree).has(placed.home) or doomed_homes.has(placed.home) { continue }
    for number in handbook.numbers(placed) {
      var ids: List<Int> = [
        (if tree.is_in_doubt(number) { number.named } else { tree.meant(number) }) else continue,
      ]

      // The end of a range stands for all that the range covers.
      if number.nth == 1 and range_in(handbook, tree, placed) is some((was, first, last)) {
        ids.append(was + between(handbook.original(), first, last))
      }

      if ids.any(id => branch.has(id)) { lines.push(placed.line) }
    }

    if definition_for(handbook, placed) is some(home) and doomed_homes.has(home) {
      lines.push(placed.line)
    }
  }

  lines
}
