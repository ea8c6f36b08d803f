// Writes a generated handbook with its sections in any order, as README.md and NOTES.md say that it
// should be saved. It reads no text, and calls none of the program's functions.
import ./document { Home }
import ./model { Number, Sort, Tree }

pub const file_name = "handbook.md"

pub type Term = shift | rota | leave_year
type Small = Int where 1 <= it <= 3
pub type LinkForm = inline | definition | html | labeled_html

// One paragraph. A u8 picks a section by its place in the original, counting round from the top.
pub type Remark =
  | reference(u8)
  | list(u8, u8, u8)
  | in_html(u8)
  | range(u8, u8)
  | link(u8, LinkForm)
  | doubtful(u8)
  // A reference, and a quantity after its comma.
  | quantity(u8, Small)
  // It has one section's number in its address, and refers to another in its description.
  | picture(u8, u8)
  // A number with no dot, beside the chapter that this section is in.
  | in_chapter(u8, number: Small, is_chapter_first: Bool)
  // A subsection's whole number, beside its own chapter's or else any section's.
  | with_chapter(u8, other: u8?, is_chapter_first: Bool)
  // A reference to the number that the section's next subsection would have.
  | dangling(u8)
  | defines(Term)
  | uses(Term)
  // An unnumbered heading, a level below its section's.
  | subheading
  // Such a heading that's a date.
  | date
  // A block with a reference in it, and with a heading and a term that don't count.
  | code(u8)

type Remarks = List<Remark> where it.size <= 4
pub data Draft { nesting: u8, remarks: Remarks }
type Drafts = List<Draft> where it.size <= 10

pub data Handbook {
  front: Remarks,
  first: Remarks,
  rest: Drafts,
  back: Remarks?,
  // Whether all of the front is YAML front matter, whose references, links and terms still count.
  has_front_matter: Bool,
  // With a title, the chapters have two marks. From chapter 9, numbers differ in length.
  has_title: Bool,
  starts_at_nine: Bool,
  links_name_file: Bool,
  uses_crlf: Bool,
  ends_with_break: Bool,
}

fn Handbook.remarks(self, id: Int) -> List<Remark> {
  if id == 0 { @first } else { @rest[id - 1].remarks }
}

pub fn Handbook.original(self) -> Tree { Tree.nested(@rest.map(draft => draft.nesting)) }

fn Handbook.pick(self, choice: u8) -> Size { choice % (@rest.size + 1) }

fn Handbook.number(self, tree: Tree, id: Int) -> Text? {
  tree.number(id, if @starts_at_nine { 9 } else { 1 })
}

fn Handbook.old_number(self, id: Int) -> Text {
  @number(@original(), id) else panic("the original has every section")
}

pub fn Handbook.keeps_number(self, tree: Tree, id: Int) -> Bool {
  @number(tree, id) == @old_number(id)
}

// Picks the chapter that a section is in, in the original.
fn Handbook.chapter_of(self, choice: u8) -> u8 {
  above = @original().order()[..@pick(choice) + 1]
  u8(above.last_where(id => @original().depth(id) == 1) else panic("section 0 is a chapter"))
}

// Returns the section that a number with no dot may mean, beside a section's chapter.
fn Handbook.meant_in_chapter(self, choice: u8, number: Int) -> Size? {
  @with_number("{@old_number(@chapter_of(choice))}.{number}") else @with_number("{number}")
}

fn Handbook.with_number(self, number: Str) -> Size? {
  Size.of(try @original().order().first_where(id => @old_number(id) == number))
}

// Lists a remark's numbers from left to right. A link and its label have one between them.
pub fn Handbook.numbers(self, placed: Placed) -> List<Number> {
  found: List<(Sort, Size?)> = match placed.remark {
    :reference(to) | :in_html(to) | :code(to) => [(:reference, @pick(to))]
    :list(a, b, c) => [(:reference, @pick(a)), (:reference, @pick(b)), (:reference, @pick(c))]
    :range(from, to) => [(:reference, @pick(from)), (:reference, @pick(to))]
    :link(to, _) => [(:link, @pick(to))]
    :doubtful(to) => [(:doubtful, @pick(to))]
    :picture(folder, to) => [(:doubtful, @pick(folder)), (:reference, @pick(to))]
    :quantity(to, count) => [(:reference, @pick(to)), (:doubtful, @with_number("{count}"))]
    :in_chapter(inside, number, is_chapter_first) => {
      chapter: (Sort, Size?) = (:reference, @pick(@chapter_of(inside)))
      counted: (Sort, Size?) = (:doubtful, @meant_in_chapter(inside, number))
      if is_chapter_first { [chapter, counted] } else { [counted, chapter] }
    }
    :with_chapter(choice, other, is_chapter_first) => {
      subsections = @original().order().filter(id => @original().depth(id) > 1)
      if subsections.is_empty() { return [] }
      id = u8(subsections[choice % subsections.size])
      chapter: (Sort, Size?) = (:reference, @pick(other else @chapter_of(id)))
      section: (Sort, Size?) = (:reference, @pick(id))
      if is_chapter_first { [chapter, section] } else { [section, chapter] }
    }
    :dangling(_) => [(:reference, none)]
    :defines(_) | :uses(_) | :subheading | :date => []
  }

  List.filled_by(found.size, nth => Number {
    line: placed.line,
    nth,
    sort: found[nth].0,
    named: found[nth].1.map(id => Int(id)),
  })
}

// Whether the number that's beside a chapter means a section directly in what that one means.
pub fn is_in_its_chapter(tree: Tree, numbers: [Number]) -> Bool {
  (counted, chapter) = if numbers[0].sort is :doubtful {
    (numbers[0], numbers[1])
  } else {
    (numbers[1], numbers[0])
  }

  tree.meant(counted) is some(id)
    and tree.order().has(id)
    and tree.meant(chapter) == tree.parent(id)
}

fn Handbook.written(self, tree: Tree, number: Number, was: Str) -> Text {
  @number(tree, tree.meant(number) else return was) else "??{was}"
}

fn Handbook.cited(self, tree: Tree, number: Number) -> Text {
  @written(tree, number, @old_number(number.named else panic("it names a section")))
}

fn Handbook.marks(self, depth: Int) -> Text {
  "#".repeat(min(if @has_title { depth + 1 } else { depth }, 6))
}

// `depth` is that of the section that it's in, or none at the front and the back.
fn Handbook.paragraph(self, tree: Tree, placed: Placed, depth: Int?) -> Text {
  numbers = @numbers(placed)
  match placed.remark {
    :reference(_) => "It weighs 0.5 kg,  see section {@cited(tree, numbers[0])}\t"
    :list(_, _, _) => {
      cited = numbers.map(number => @cited(tree, number))
      "Sections {cited[0]}, {cited[1]} and {cited[2]} apply."
    }
    :in_html(_) => "<i>Section</i>&#160;<b>{@cited(tree, numbers[0])}</b> applies."
    :range(_, _) => "Read §§ {@cited(tree, numbers[0])} to {@cited(tree, numbers[1])}."
    :link(to, form) => {
      file = if @links_name_file { file_name } else { "" }
      title = if tree.meant(numbers[0]) is some(id) and tree.order().has(id) {
        tree.title(id)
      } else {
        @pick(to)
      }

      address = "{file}#{@cited(tree, numbers[0]).replace(".", "")}-t{title}"
      label = "{@cited(tree, numbers[0])} T{@pick(to)}"
      match form {
        :inline => "[{label}]({address})"
        :definition => "[r]: {address}"
        :html => "<a href=\"{address}\">there</a>"
        :labeled_html => "<a href=\"{address}\">{label}</a>"
      }
    }
    :doubtful(_) => "Mind clause {@cited(tree, numbers[0])}."
    :picture(_, _) => {
      cited = numbers.map(number => @cited(tree, number))
      "<img src='Chapter {cited[0]} photos' alt='As in section {cited[1]}'>"
    }
    :quantity(_, count) =>
      "In section {@cited(tree, numbers[0])}, {@written(tree, numbers[1], "{count}")} or more do."
    :in_chapter(_, was, is_chapter_first) => {
      chapter = "chapter {@cited(tree, numbers[if is_chapter_first { 0 } else { 1 }])}"
      whole = @written(tree, numbers[if is_chapter_first { 1 } else { 0 }], "{was}")
      number = if is_in_its_chapter(tree, numbers) {
        whole.cut_last('.').1 else ""
      } else {
        whole[..]
      }

      if is_chapter_first {
        "In {chapter}, section {number}."
      } else {
        "In §{number} of {chapter}."
      }
    }
    :with_chapter(_, _, is_chapter_first) => {
      [first, second] = numbers.map(number => @cited(tree, number)) else return "It's flat."
      if is_chapter_first {
        "In chapter {first} (section {second})."
      } else {
        "See §{first} in chapter {second}."
      }
    }
    :dangling(parent) => {
      number = "{@old_number(@pick(parent))}.{@original().children[@pick(parent)].size + 1}"
      if tree.answers.has(numbers[0]) {
        return "There was a section {@written(tree, numbers[0], number)}."
      }

      is_taken = tree.order().any(id => @number(tree, id) == number)
      "There was a section {if is_taken { "??" } else { "" }}{number}."
    }
    :defines(term) => "A **{term.words()}** is a thing."
    :uses(term) => "Check your {term.words().upper_ascii()}s."
    :subheading => "{@marks((depth else 6) + 1)} 1. First"
    :date => "{@marks((depth else 6) + 1)} 7.1.2027"
    :code(_) => "```\n# 1 **shift**\nsection {@cited(tree, numbers[0])}\n```"
  }
}

pub fn Term.words(self) -> Text { @name.replace("_", " ") }

// Each paragraph has an empty line above it.
fn Handbook.body(self, tree: Tree, home: Home, depth: Int?) -> List<Text> {
  @placed()
    .filter(placed => placed.home == home)
    .map(placed => "\n{@paragraph(tree, placed, depth)}")
}

pub fn Handbook.text(self, tree: Tree) -> Text {
  var lines: List<Text> = [if @has_title { "# Handbook" } else { "Welcome." }]
  lines.append(@body(tree, :front, none))
  if @has_front_matter {
    lines.insert(0, "---\n# 1 is a draft")
    lines.push("...")
  }

  for id in tree.order() {
    lines.push("{@marks(tree.depth(id))} {@number(tree, id) else ""} T{tree.title(id)}")
    lines.append(@body(tree, :section(id), tree.depth(id)))
  }

  if @back is not none {
    lines.push("{@marks(1)} Index")
    lines.append(@body(tree, :back, none))
  }

  keeps_last_line = @back is not none or tree.order().has(@rest.size)
  text = lines.join("\n") + if keeps_last_line and not @ends_with_break { "" } else { "\n" }
  if @uses_crlf { text.replace("\n", "\r\n") } else { text }
}

pub fn Handbook.table(self, tree: Tree) -> Text {
  rows = @original().order().map(id => {
    "{@old_number(id)}\t{@number(tree, id) else "deleted"}\tT{tree.title(id)}\n"
  })

  "old\tnew\ttitle\n" + rows.join("")
}

// A lone "# 9 T0" above "## 1. First" is taken for a title above chapter 1, as NOTES.md says.
pub fn Handbook.reads_as_title(self, tree: Tree) -> Bool {
  @starts_at_nine and tree.order().size == 1 and @text(tree).contains("# 1. First")
}

// A remark, and where it is in the original. `line` is the one with its number or its term.
pub data Placed { remark: Remark, home: Home, line: Size }

pub fn Handbook.placed(self) -> List<Placed> {
  var passages: List<(Home, List<Remark>)> = [(:front, @front)]
  for id in 0..=@rest.size { passages.push((:section(id), @remarks(id))) }
  passages.push((:back, @back else []))

  var all = List<Placed>(), line: Size = if @has_front_matter { 2 } else { 0 }
  for (home, remarks) in passages {
    line += 1
    for remark in remarks {
      is_code = remark is :code(_)
      all.push(Placed { remark, home, line: line + if is_code { 4 } else { 2 } })
      line += if is_code { 5 } else { 2 }
    }

    if home is :front and @has_front_matter { line += 1 }
  }

  all
}
