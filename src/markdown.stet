// Finds the headings and the code blocks of a Markdown text. It works on bytes, so that a file in
// any encoding that extends ASCII can be put back as it was.

// Markdown has six levels of heading.
pub const max_marks = 6

pub const blanks = ascii_set(" \t")
pub const digits = ascii_set("0123456789")
pub const byte_order_mark = "\u{feff}"

// What may stand between a heading's marks and its number.
const number_labels = ["chapter ", "section ", "§ ", "§", "**"]

// A range of bytes in the text.
pub data Span { start: Size, end: Size } where start <= end

pub fn Span.size(self) -> Size { @end - @start }

pub fn Span.has(self, at: Size) -> Bool { @start <= at < @end }

// The spans are in order. If they overlap, only the last one that has begun counts.
pub fn is_in_any(spans: [Span], at: Size) -> Bool {
  claim if result { spans.any(span => span.has(at)) }

  spans.get(spans.partition_point(span => span.start <= at) - 1) is some(span) and span.has(at)
}

pub data Heading {
  line: Size,
  // Where its line starts, or else the anchors above it, such as <a name="pay"></a>.
  start: Size,
  start_line: Size,
  marks: Span,
  number: Span?,
  // What follows the marks and the number.
  title: Span,
}

// Headings inside the fenced code and the comments that are in `blocks` don't count.
pub data Structure { headings: List<Heading>, blocks: List<Span> }

pub fn Structure.is_in_block(self, at: Size) -> Bool { is_in_any(@blocks, at) }

// A block that never ends would swallow any section that's moved after it.
pub data UnclosedBlock { line: Size }

type Closer = fence(mark: u8, size: Size) | end_of_comment

// `column` is where its opening mark is.
type OpenBlock { line: Size, start: Size, column: Size, closer: Closer }

// Markdown takes a line for code if it's indented this much more than the text around it.
const code_indent = 4

pub fn structure(text: [u8]) -> Structure {
  var found = Structure { headings: [], blocks: [] }, open: OpenBlock? = none
  var start: Size = if text.starts_with(byte_order_mark) { byte_order_mark.size } else { 0 }
  body_start = start + (front_matter_size(text[start..]) else 0)

  // Where the anchors that no text has followed yet begin, and their line.
  var anchors: (Size, Size)? = none
  for index, line in text[start..].split_inclusive('\n') {
    end = start + line.size
    if open is some(block)
        and block.is_indented()
        and not line.trim().is_empty()
        and indent(line) == 0 {
      found.blocks.push(Span { start: block.start, end: start })
      open = none
    }

    if open is some(block) {
      if block.ends_at(line) or end == body_start {
        found.blocks.push(Span { start: block.start, end })
        open = none
      }
    } else if opens(line.trim()) is some(closer) {
      column = width(line[..line.find_in_or_end(ascii_set("`~<"))])
      open = OpenBlock { line: index + 1, start, column, closer }
    } else if start >= body_start
        and heading(text[..start + line.trim_end().size], start, index + 1) is some(next) {
      (top, start_line) = anchors else (start, index + 1)
      found.headings.push(Heading { ..next, start: top, start_line })
    }

    if open is none and has_only_anchors(line) {
      anchors = anchors else (start, index + 1)
    } else if not line.trim().is_empty() {
      anchors = none
    }

    start = end
  }

  if open is some(block) {
    if not block.is_indented() { fail UnclosedBlock { line: block.line } }
    found.blocks.push(Span { start: block.start, end: text.size })
  }

  found
}

// The same for one passage of a text that has been opened, which can't fail.
pub fn passage_structure(passage: [u8]) -> Structure {
  structure(passage) catch _ { panic("a block ends in the passage it starts in") }
}

// Lists the code between backticks, and the comments, that are within a line.
pub fn inline_blocks(text: [u8]) -> List<Span> {
  var found = List<Span>(), at: Size = 0
  for line in text.split_inclusive('\n') {
    end = at + line.size
    while text[at..end].find_in(ascii_set("`<")) is some(gap) {
      start = at + gap
      at = max(text.skip(start, "`"), start + 1)
      if text[start..].starts_with("<!--") {
        at = text[at..end].find_bytes("-->").map(close => at + close + "-->".size) else end
      } else if text[start] == '`' and text.get(start - 1) != '\\' {
        ticks = text[start..at]
        at += (text[at..end].find_bytes(ticks) else continue) + ticks.size
      } else {
        continue
      }

      found.push(Span { start, end: at })
    }

    at = end
  }

  found
}

// YAML front matter has no headings, and a block that's opened in it ends with it.
fn front_matter_size(text: [u8]) -> Size? {
  var size: Size = 0
  for index, line in text.split_inclusive('\n') {
    size += line.size
    content = line.trim_end()
    if (index == 0 and content != "---".bytes) or (index == 1 and content.is_empty()) { break }
    if index > 0 and (content == "---".bytes or content == "...".bytes) { return size }
  }

  none
}

// Then it's in a list or in indented code, so it can't go on past a line with no indent.
fn OpenBlock.is_indented(self) -> Bool { @column >= code_indent }

fn OpenBlock.ends_at(self, line: [u8]) -> Bool {
  content = line.trim()
  match @closer {
    :fence(mark, size) => content.size >= size
      and content.all(byte => byte == mark)
      and indent(line) < @column + code_indent
    :end_of_comment => content.contains("-->")
  }
}

fn indent(line: [u8]) -> Size { width(line[..line.skip(0, blanks)]) }

// A tab goes on to the next multiple of four columns.
fn width(lead: [u8]) -> Size {
  var columns: Size = 0
  for byte in lead {
    columns += if byte == '\t' { 4 - columns % 4 } else { 1 }
  }

  columns
}

fn opens(line: [u8]) -> Closer? {
  if line.starts_with("<!--") and not line.contains("-->") { return :end_of_comment }

  // A fence may be the first thing in an item of a list.
  content = line.trim_start_chars(ascii_set("-*+.) 0123456789"))
  if not content.starts_with("```") and not content.starts_with("~~~") { return none }
  mark = content[0]
  size = content.find_where(byte => byte != mark) else content.size
  is_inline_code = mark == '`' and content[size..].has('`')
  if is_inline_code { none } else { :fence(mark, size) }
}

fn has_only_anchors(line: [u8]) -> Bool {
  tags = line.trim().strip_suffix(">") else return false
  indent(line) < code_indent and tags.lower_ascii().split('>').all(tag => {
    tag == "</a".bytes or (tag.trim_start().starts_with("<a ") and not tag.contains("href"))
  })
}

// Reads the line that runs from `start` to the end of `text`.
fn heading(text: [u8], start: Size, line: Size) -> Heading? {
  indent_end = text.skip(start, " ")
  marks = Span { start: indent_end, end: text.skip(indent_end, "#") }
  content = text.skip(marks.end, blanks)
  if indent_end - start > 3 or not 1 <= marks.size() <= max_marks or content == marks.end {
    return none
  }

  label = number_labels.first_where(label => text[content..].starts_with_no_case_ascii(label))
  if number_at(text, content + (label?.size else 0)) is some(number) {
    after = text.skip(number.end, ascii_set(".):*"))
    if after == text.size or blanks.has(text[after]) or text[after..].starts_with("\u{a0}") {
      title = Span { start: text.skip(after, blanks), end: text.size }
      return Heading { line, start, start_line: line, marks, number, title }
    }
  }

  Heading {
    line,
    start,
    start_line: line,
    marks,
    number: none,
    title: Span { start: content, end: text.size },
  }
}

// Returns a numbered heading's title without any spaces that don't break before it, and without any
// closing marks after it. If that leaves nothing, it's where a title would go.
pub fn title_words(text: [u8], numbered: Heading) -> Span {
  unclosed = text[..numbered.title.end].trim_end_chars("#")
  is_closed = unclosed.last() is some(byte) and blanks.has(byte)
  end = if is_closed { unclosed.trim_end_chars(blanks).size } else { numbered.title.end }

  var words = text[min(numbered.title.start, end)..end]
  while words.strip_prefix("\u{a0}") is some(rest) { words = rest.trim_start_chars(blanks) }
  Span { start: end - words.size, end }
}

// Reads a number such as 4 or 4.2.1. A dot that no digit follows isn't part of it.
pub fn number_at(text: [u8], start: Size) -> Span? {
  require start <= text.size

  var end = text.skip(start, digits)
  if end == start { return none }
  while text.get(end) == '.' and text.get(end + 1) is some(next) and next.is_digit() {
    end = text.skip(end + 1, digits)
  }

  Span { start, end }
}

// Returns where the next of these bytes is, or else the end of the text.
pub fn end_of(text: [u8], start: Size, stops: AsciiSet) -> Size {
  start + text[start..].find_in_or_end(stops)
}

// Steps over blanks and one line break, with the marks of a quotation that goes on after it.
pub fn past_space(text: [u8], start: Size) -> Size {
  end = text.skip(start, ascii_set(" \t\r"))
  if text.get(end) == '\n' { text.skip(end + 1, ascii_set(" \t>")) } else { end }
}

// Returns a part of the text for showing or comparing, and never for writing back.
pub fn excerpt(text: [u8], span: Span) -> Text { text[span.start..span.end].utf8_lossy() }

// Reads bytes that aren't UTF-8. Each becomes one character, so it can be written back as it was.
pub fn from_latin1(bytes: [u8]) -> Text { bytes.map(byte => "{Char(byte)}").join("") }
