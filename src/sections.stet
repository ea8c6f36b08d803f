// Decides which headings begin numbered sections, and what their numbers say.
import ./markdown { Heading, Span, excerpt }
import ./numbering { next_number }

// A plain number from here up is taken for a year, unless the chapters have counted up to it.
const first_year = 1000

pub data NumberedHeading {
  heading: Heading,
  number: Span,
  // How many parts the number has, where a chapter's "4.0" counts as one.
  level: Size,
}

// A dotted number that begins a heading and isn't a section's. What's taken for a quantity may be a
// mistyped section's number.
pub data DateOrQuantity { span: Span, line: Size, is_date: Bool }

pub data Sections {
  headings: List<NumberedHeading>,
  dates_and_quantities: List<DateOrQuantity>,
  // How many marks a chapter's heading has.
  chapter_marks: Size,
  // The lowest number of any chapter, which is where numbering starts.
  first_chapter: Size,
}

// The first numbered section isn't a chapter, so it has nothing to be numbered under.
pub data NoChapter { line: Size, number: Text }

// Returns a number without its leading zeros, so that 04.2 and 4.2 compare equal.
pub fn normalize(number: Str) -> Text {
  number.split('.')
    .map(part => {
      significant = part.trim_start_chars("0")
      if significant.is_empty() { "0" } else { significant }
    })
    .join(".")
}

// Returns none if there's no numbered section.
pub fn find(text: [u8], all_headings: [Heading]) -> Sections? {
  // Dates and quantities have no say in which marks are the chapters', but it takes a first reading
  // to know them.
  guess = try find_chapter_marks(text, all_headings)
  set_aside = Set.of(sort_out(text, all_headings, guess).1.map(number => number.line))
  chapter_marks =
    try find_chapter_marks(text, all_headings.filter(heading => not set_aside.has(heading.line)))
  (headings, dates_and_quantities, chapters) = sort_out(text, all_headings, chapter_marks)

  first = try headings.first()
  if first.level != 1 {
    fail NoChapter { line: first.heading.line, number: excerpt(text, first.number) }
  }

  Sections {
    headings,
    dates_and_quantities,
    chapter_marks,
    first_chapter: chapters.min() else panic("the first section is a chapter"),
  }
}

// Returns the sections' headings, the dates and quantities, and the chapters' numbers.
fn sort_out(
  text: [u8],
  all_headings: [Heading],
  chapter_marks: Size,
) -> (List<NumberedHeading>, List<DateOrQuantity>, List<Size>) {
  var headings = List<NumberedHeading>()
  var dates_and_quantities = List<DateOrQuantity>()
  var chapters = List<Size>()

  // The last section's number, and the marks of the last section at each level.
  var previous = "", marks_by_level = Map<Size, Size>()
  for heading in all_headings {
    span = heading.number else continue
    (number, marks) = (excerpt(text, span), heading.marks.size())
    whole = if marks == chapter_marks { number.trim_suffix(".0") } else { number[..] }
    level: Size = whole.count(".") + 1
    if level == 1 {
      if marks != chapter_marks { continue }
      chapters.push(chapter_number(whole, chapters.last()) else continue)
    } else if (is_date(whole) or (marks_by_level.get(level) is some(above) and marks > above))
        and not comes_next(whole, previous) {
      dates_and_quantities.push(DateOrQuantity {
        span,
        line: heading.line,
        is_date: is_date(whole),
      })

      continue
    }

    headings.push(NumberedHeading { heading, number: span, level })
    marks_by_level[level] = marks
    previous = whole
  }

  (headings, dates_and_quantities, chapters)
}

fn is_date(number: Str) -> Bool {
  number.split('.').list() is [first, _, last] and (first.size == 4 or last.size == 4)
}

fn comes_next(number: Str, previous: Str) -> Bool {
  parts = parts_of(number) else return false
  earlier = parts_of(previous) else return false
  parts.size <= earlier.size + 1 and parts == next_number(earlier, parts.size)
}

// Returns none if a part is missing, or is too large to count on from.
fn parts_of(number: Str) -> List<Int>? {
  var parts = List<Int>()
  for digits in number.split('.') { parts.push(try Size.of(try digits.parse_digits(10))) }
  parts
}

fn chapter_number(digits: Str, previous: Size?) -> Size? {
  number = try Size.of(try digits.parse_digits(10))
  if number < first_year or previous == number - 1 { number } else { none }
}

// Chapters are the numbered headings with the fewest marks, not counting a title such as
// "# 10 rules for staff" above "## 1 Pay".
fn find_chapter_marks(text: [u8], headings: [Heading]) -> Size? {
  numbered = headings.filter_map(heading => {
    number = excerpt(text, try heading.number)
    is_year = not number.has('.') and chapter_number(number, none) is none
    if is_year { none } else { (heading.marks.size(), number) }
  })

  (first_marks, first_number) = try numbered.first()
  fewest_later = numbered[1..].map(((marks, _)) => marks).min() else return first_marks
  has_later_chapter = numbered[1..].any(((marks, number)) => {
    marks == fewest_later and not number.trim_suffix(".0").has('.')
  })

  looks_like_title =
    first_number != "1" and not first_number.has('.') and not numbered[1].1.has('.')
  is_title = looks_like_title
    and has_later_chapter
    and not has_subsection(first_number, numbered[1..].map(((_, number)) => number))
  if is_title { fewest_later } else { min(first_marks, fewest_later) }
}

// Whether a number such as 4.1 comes before any other heading that could be its chapter 4.
fn has_subsection(chapter: Str, later_numbers: [Text]) -> Bool {
  next = later_numbers.first_where(number => number.cut('.').0 == chapter) else return false
  next.trim_suffix(".0") != chapter
}
