// What the writer of a generated handbook should be told, by README.md and NOTES.md. It works from
// the remarks that the handbook was made of, and calls none of the program's functions.
import ./document { Home }
import ./handbooks { Handbook, Placed, Remark }
import ./model { Tree }
import ./warnings { Problem }

// Lists the passages in reading order.
fn homes(tree: Tree) -> List<Home> {
  [Home.front] + tree.order().map(id => Home.section(id)) + [Home.back]
}

fn is_ahead(tree: Tree, first: Home, second: Home) -> Bool {
  homes(tree)[..homes(tree).find(second) else panic("it's deleted")].has(first)
}

// The sections that a remark names by their numbers.
fn named(handbook: Handbook, remark: Remark) -> List<Size> {
  choices: List<u8> = match remark {
    :reference(to) | :in_html(to) | :link(to, _) | :code(to) => [to]
    :list(a, b, c) => [a, b, c]
    :range(from, to) => [from, to]
    :in_chapter(inside, _, _) => [handbook.chapter_of(inside)]
    :doubtful(_) | :dangling(_) | :defines(_) | :uses(_) | :subheading => []
  }

  choices.map(choice => handbook.pick(choice))
}

// The section that a remark's doubtful number may mean.
fn maybe_named(handbook: Handbook, remark: Remark) -> Size? {
  match remark {
    :doubtful(to) => handbook.pick(to)
    :in_chapter(inside, number, _) => handbook.meant_in_chapter(inside, number)
    else => none
  }
}

// The two ends of a range and all between them, or none if it's backwards or an end is deleted.
fn covered(handbook: Handbook, tree: Tree, remark: Remark) -> List<Int>? {
  :range(from, to) = remark else return none
  first = try tree.order().find(handbook.pick(from))
  last = try tree.order().find(handbook.pick(to))
  if first < last { tree.order()[first..last + 1].sorted() } else { none }
}

fn term_in(remark: Remark) -> Text? {
  if remark is :defines(term) | :uses(term) { term.words() } else { none }
}

// Returns where a term is defined, if this is its first use in some other passage.
fn definition_for(handbook: Handbook, use: Placed) -> Home? {
  term = try term_in(use.remark)
  mentions = handbook.placed().filter(other => term_in(other.remark) == term)
  definition = try mentions.first_where(other => other.remark is :defines(_))
  is_first = mentions.first_where(other => other.home == use.home)?.line == use.line
  if is_first and definition.home != use.home { definition.home } else { none }
}

fn problems_with(handbook: Handbook, tree: Tree, placed: Placed) -> List<Problem> {
  if placed.remark is :dangling(_) { return [:dangling] }

  if term_in(placed.remark) is some(term) and definition_for(handbook, placed) is some(definition) {
    if not homes(tree).has(definition) { return [:definition_deleted(term)] }
    if not is_ahead(tree, placed.home, definition) { return [] }
    if is_ahead(handbook.original(), placed.home, definition) {
      return [:was_used_early(term, definition)]
    }

    return [:used_early(term, definition)]
  }

  deleted = named(handbook, placed.remark).filter(id => not tree.order().has(id))
  if deleted.is_empty()
      and covered(handbook, handbook.original(), placed.remark) is some(was)
      and covered(handbook, tree, placed.remark) != was {
    return [:range_changed]
  }

  var problems = deleted.map(id => Problem.target_deleted(id))
  if maybe_named(handbook, placed.remark) is some(id) and not handbook.keeps_number(tree, id) {
    problems.push(:left_alone(id))
  }

  problems
}

// Lists each warning with its line, in the order of the original.
pub fn warnings_for(handbook: Handbook, tree: Tree) -> List<(Size, Problem)> {
  handbook.placed()
    .filter(placed => homes(tree).has(placed.home))
    .flat_map(
      placed => problems_with(handbook, tree, placed).map(problem => (placed.line, problem))
    )
}

// Lists the line of each place that has to be shown before a section is deleted.
pub fn referrers_of(handbook: Handbook, tree: Tree, doomed: Int) -> List<Size> {
  branch = tree.branch(doomed)
  doomed_homes = homes(tree).filter(home => home is :section(id) and branch.has(id))
  var lines = List<Size>()
  for placed in handbook.placed() {
    if not homes(tree).has(placed.home) or doomed_homes.has(placed.home) { continue }
    for at, id in named(handbook, placed.remark) {
      // The end of a range stands for all that the range covers.
      range = if at == 1 { covered(handbook, handbook.original(), placed.remark) } else { none }
      if (range else [id]).any(each_id => branch.has(each_id)) { lines.push(placed.line) }
    }

    if maybe_named(handbook, placed.remark) is some(id) and branch.has(id) {
      lines.push(placed.line)
    }

    if definition_for(handbook, placed) is some(home) and doomed_homes.has(home) {
      lines.push(placed.line)
    }
  }

  lines
}
