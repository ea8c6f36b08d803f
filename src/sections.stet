// Decides which headings begin numbered sections, and what their numbers say.
import ./markdown { Heading, Span, excerpt }

// A plain number from here up is taken for a year, unless the chapters have counted up to it.
const first_year = 1000

pub data NumberedHeading {
  heading: Heading,
  number: Span,
  // How many parts the number has, where a chapter's "4.0" counts as one.
  level: Size,
}

pub data Sections {
  headings: List<NumberedHeading>,
  // How many marks a chapter's heading has.
  chapter_marks: Size,
  // The lowest number of any chapter, which is where numbering starts.
  first_chapter: Size,
}

// The first numbered section isn't a chapter, so it has nothing to be numbered under.
pub data NoChapter { line: Size, number: Text }

// Returns a number without its leading zeros, so that 04.2 and 4.2 compare equal.
pub fn normalize(number: Str) -> Text {
  number.split('.')
    .map(part => {
      significant = part.trim_start_chars("0")
      if significant.is_empty() { "0" } else { significant }
    })
    .join(".")
}

// Returns none if there's no numbered section.
pub fn find(text: [u8], all_headings: [Heading]) -> Sections? {
  chapter_marks = try find_chapter_marks(text, all_headings)
  var headings = List<NumberedHeading>(), chapters = List<Size>()
  for heading in all_headings {
    span = heading.number else continue
    number = excerpt(text, span)
    has_chapter_marks = heading.marks.size() == chapter_marks
    whole = if has_chapter_marks { number.trim_suffix(".0") } else { number[..] }
    if whole.has('.') {
      headings.push(NumberedHeading { heading, number: span, level: whole.count(".") + 1 })
    } else if has_chapter_marks and chapter_number(whole, chapters.last()) is some(chapter) {
      chapters.push(chapter)
      headings.push(NumberedHeading { heading, number: span, level: 1 })
    }
  }

  first = try headings.first()
  if first.level != 1 {
    fail NoChapter { line: first.heading.line, number: excerpt(text, first.number) }
  }

  Sections {
    headings,
    chapter_marks,
    first_chapter: chapters.min() else panic("the first section is a chapter"),
  }
}

fn chapter_number(digits: Str, previous: Size?) -> Size? {
  number = try Size.of(try digits.parse_digits(10))
  if number < first_year or previous == number - 1 { number } else { none }
}

// Chapters are the numbered headings with the fewest marks, not counting a title such as
// "# 10 rules for staff" above "## 1 Pay".
fn find_chapter_marks(text: [u8], headings: [Heading]) -> Size? {
  numbered = headings.filter_map(heading => {
    number = excerpt(text, try heading.number)
    is_year = not number.has('.') and chapter_number(number, none) is none
    if is_year { none } else { (heading.marks.size(), number) }
  })

  (first_marks, first_number) = try numbered.first()
  fewest_later = numbered[1..].map(((marks, _)) => marks).min() else return first_marks
  has_later_chapter = numbered[1..].any(((marks, number)) => {
    marks == fewest_later and not number.trim_suffix(".0").has('.')
  })

  looks_like_title =
    first_number != "1" and not first_number.has('.') and not numbered[1].1.has('.')
  is_title = looks_like_title
    and has_later_chapter
    and not has_subsection(first_number, numbered[1..].map(((_, number)) => number))
  if is_title { fewest_later } else { min(first_marks, fewest_later) }
}

// Whether a number such as 4.1 comes before any other heading that could be its chapter 4.
fn has_subsection(chapter: Str, later_numbers: [Text]) -> Bool {
  next = later_numbers.first_where(number => number.cut('.').0 == chapter) else return false
  next.trim_suffix(".0") != chapter
}
