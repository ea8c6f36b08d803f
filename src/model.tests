// A slow, plain model of a writer's session, written from README.md and NOTES.md. It keeps a tree
// where the program keeps a list of depths, and it calls none of the program's functions.
import ./outline { Side, Step }

// A section is picked by its position in the outline, counting round again from the top.
pub type Action =
  | step(u8, Step)
  | move_far(u8, target: u8, Side)
  | delete(u8)
  | replace(u8, successor: u8)
  // It picks one of the numbers that have a warning in the same way, in the original's order.
  | answer(u8, Key)
  // The titles are T0 to T11, so one may be another section's, or the one that it has.
  | retitle(u8, title: u8)
  | undo
  | redo

pub type Key = y | t(u8) | n

pub type Sort = reference | link | doubtful

// A number in the text, which is the `nth` on its line. `named` is the section that had it.
pub data Number { line: Size, nth: Size, sort: Sort, named: Int? }

// The subsections of each section, in order. The chapters are those of `root`.
pub data Tree {
  children: Map<Int, List<Int>>,
  // The section that the writer gave for each number, or none if she said that it has none.
  answers: Map<Number, Int?> = Map(),
  successors: Map<Int, Int> = Map(),
  titles: Map<Int, Int> = Map(),
}

const root = -1

// Section 0 is a chapter, and each choice gives the depth of one more, with no level skipped.
pub fn Tree.nested(choices: [u8]) -> Tree {
  var depths: List<Int> = [1]
  for choice in choices { depths.push(min(choice % 4, depths[depths.size - 1]) + 1) }

  var children = Map<Int, List<Int>>()
  children[root] = []
  for id, depth in depths {
    children[id] = []
    children[depths[..id].find_last_where(above => above < depth) else root].push(id)
  }

  Tree { children }
}

// Lists the sections in reading order.
pub fn Tree.order(self) -> List<Int> { @children[root].flat_map(id => @branch(id)) }

pub fn Tree.branch(self, id: Int) -> List<Int> {
  [id] + @children[id].flat_map(child => @branch(child))
}

pub fn Tree.pick(self, choice: u8) -> Int { @order()[choice % @order().size] }

pub fn Tree.depth(self, id: Int) -> Int {
  if id == root { 0 } else { @depth(@parent(id)) + 1 }
}

// Returns none for a deleted section.
pub fn Tree.number(self, id: Int, first_chapter: Int) -> Text? {
  if not @order().has(id) { return none }
  if @parent(id) == root { return "{first_chapter + @rank(id)}" }
  "{try @number(@parent(id), first_chapter)}.{@rank(id) + 1}"
}

pub fn Tree.parent(self, id: Int) -> Int {
  @children.keys().first_where(parent => @children[parent].has(id)) else panic("it's deleted")
}

// How many siblings come before a section.
fn Tree.rank(self, id: Int) -> Int { @children[@parent(id)].find(id) else panic("it's deleted") }

fn Tree.without(self, id: Int) -> Tree {
  var children = copy @children
  children[@parent(id)].retain(child => child != id)
  Tree { ..self, children }
}

fn Tree.replaced(self, id: Int, successor: Int) -> Tree? {
  if @branch(id).has(successor) { return none }
  var tree = @without(id)
  for gone in @branch(id) { tree.successors[gone] = successor }
  tree
}

// Section k begins with the title Tk.
pub fn Tree.title(self, id: Int) -> Int { @titles.get(id) else id }

fn Tree.retitled(self, id: Int, title: Int) -> Tree? {
  if title == @title(id) { return none }
  var tree = copy self
  tree.titles[id] = title
  tree
}

fn Tree.answered(self, number: Number, key: Key) -> Tree? {
  var tree = copy self
  tree.answers[number] = match key {
    :y if @is_in_doubt(number) => number.named
    :t(choice) => @pick(choice)
    :n if number.sort is not :link => none
    else => return none
  }

  tree
}

pub fn Tree.is_in_doubt(self, number: Number) -> Bool {
  number.sort is :doubtful and not @answers.has(number)
}

// Returns the section that a number is sure to mean, even if that's deleted.
pub fn Tree.meant(self, number: Number) -> Int? {
  if @is_in_doubt(number) { return none }
  var id = try (if @answers.has(number) { @answers[number] } else { number.named })
  while @successors.get(id) is some(next) { id = next }
  id
}

// `rank` counts the siblings that come before it once it's there.
fn Tree.put(self, id: Int, parent: Int, rank: Int) -> Tree {
  var tree = @without(id)
  tree.children[parent].insert(rank, id)
  tree
}

// Returns the section of the same level that's so many after this one, whatever its parent is.
fn Tree.peer(self, id: Int, distance: Int) -> Int? {
  peers = @order().filter(other => @depth(other) == @depth(id))
  try peers.get(try peers.find(id) + distance)
}

fn Tree.stepped(self, id: Int, step: Step) -> Tree? {
  (parent, rank) = (@parent(id), @rank(id))
  match step {
    :up if rank > 0 => @put(id, parent, rank - 1)
    :up => @beside(id, try @peer(parent, -1), :inside)
    :down if rank + 1 < @children[parent].size => @put(id, parent, rank + 1)
    :down => @put(id, try @peer(parent, 1), 0)
    :promote => if parent == root { none } else { @beside(id, parent, :after) }
    :demote => @beside(id, try @children[parent].get(rank - 1), :inside)
  }
}

fn Tree.beside(self, id: Int, target: Int, side: Side) -> Tree? {
  if @branch(id).has(target) { return none }
  rest = @without(id)
  match side {
    :before => @put(id, @parent(target), rest.rank(target))
    :after => @put(id, @parent(target), rest.rank(target) + 1)
    :inside => @put(id, target, rest.children[target].size)
  }
}

// Every version that undo and redo can reach. The one at `now` is on the screen.
pub type History { versions: List<Tree>, now: Int = 0 }

pub fn History.new(tree: Tree) -> History { History { versions: [tree] } }

pub fn History.tree(self) -> Tree { @versions[@now] }

// Returns false if the action is refused. `open` has the numbers that a key may answer.
pub fn History.apply(edit self, action: Action, open: [Number] = []) -> Bool {
  tree = @tree()
  match action {
    :step(choice, step) => @add(tree.stepped(tree.pick(choice), step))
    :move_far(choice, target, side) => @add(tree.beside(tree.pick(choice), tree.pick(target), side))
    :delete(choice) => @add(tree.without(tree.pick(choice)))
    :replace(choice, successor) => @add(tree.replaced(tree.pick(choice), tree.pick(successor)))
    :answer(choice, key) =>
      not open.is_empty() and @add(tree.answered(open[choice % open.size], key))
    :retitle(choice, title) => @add(tree.retitled(tree.pick(choice), title % 12))
    :undo => @go_to(@now - 1)
    :redo => @go_to(@now + 1)
  }
}

fn History.add(edit self, next: Tree?) -> Bool {
  tree = next else return false
  if tree.order().is_empty() { return false }
  @versions.truncate(@now + 1)
  @versions.push(tree)
  @go_to(@now + 1)
}

fn History.go_to(edit self, version: Int) -> Bool {
  if not 0 <= version < @versions.size { return false }
  @now = version
  true
}
