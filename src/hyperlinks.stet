// Finds the links of a Markdown text, wherever they lead. The tokens and the anchors both go by
// this, so that whatever is followed as an address is never also read as prose.
import ./markdown { Span, blanks, byte_order_mark, end_of, past_space }
import ./tags

pub type Form =
  | inline      // [label](address "title")
  | definition  // [label]: address "title"
  | html        // <a href="address">label</a>

pub data Hyperlink {
  form: Form,
  // As much of the label as is next to the address, with no other link or tag between them.
  label: Span,
  // Without the quotes or the angle brackets around it.
  address: Span,
  // What isn't part of the sentence: an inline link from its ] to its ), or else the address.
  target: Span,
  // An inline link's title, with its quotes. It's inside the target, but it's prose of its own.
  title: Span? = none,
}

// What may come before a definition on its line: an indent, a quotation's mark or a list item's.
const line_leads = ascii_set(" \t>-*+.)0123456789")

// Lists the links in order. Their targets don't overlap.
pub fn find(text: [u8]) -> List<Hyperlink> {
  var found = List<Hyperlink>(), at: Size = 0, label_start: Size = 0
  while text[at..].find_in(ascii_set("[]<")) is some(gap) {
    mark = at + gap
    label = Span { start: label_start, end: mark }
    link = match text[mark] {
      ']' => inline_link(text, label) else definition(text, label)
      '<' => html_link(text, mark)
      else => none
    }

    at = link?.target.end else mark + 1
    if text[mark] != '<' and text.get(mark - 1) != '\\' { label_start = at }
    if link is some(whole) { found.push(whole) }
  }

  found
}

pub fn inline_link(text: [u8], label: Span) -> Hyperlink? {
  if not text[label.end..].starts_with("](") { return none }
  (address, end) = markdown_address(text, label.end + 2, ascii_set(" \t\r\n()"))
  title = title_at(text, past_space(text, end))
  close = past_space(text, title?.end else end)
  if text.get(close) != ')' { return none }
  Hyperlink {
    form: :inline,
    label,
    address,
    target: Span { start: label.end, end: close + 1 },
    title,
  }
}

// A title ends at the first closing quote that the link's ) follows, so it may have quotes inside.
fn title_at(text: [u8], start: Size) -> Span? {
  closer = try title_closer(try text.get(start))
  for at in start + 1..text.size {
    if text[at] == closer and text.get(past_space(text, at + 1)) == ')' {
      return Span { start, end: at + 1 }
    }

    ends_paragraph = text[at] == '\n' and text.get(past_space(text, at)) is some('\r' | '\n')
    if ends_paragraph or text[at..].starts_with("](") { break }
  }

  none
}

table title_closer(opener: u8) -> u8? {
  '"' or '\'' => opener
  '('         => ')'
  else        => none
}

pub fn is_picture(text: [u8], label: Span) -> Bool { text[..label.start].ends_with("![") }

// Whether this is inside brackets that begin a line, and that a colon follows.
pub fn begins_definition(text: [u8], label: Span) -> Bool {
  if not text[label.end..].starts_with("]:") { return false }
  before = (text[..label.start].strip_suffix("[") else return false).trim_end_chars(line_leads)
  before.is_empty() or before.ends_with("\n") or before == byte_order_mark.bytes
}

fn definition(text: [u8], label: Span) -> Hyperlink? {
  is_footnote = text[label.start] == '^'
  if not begins_definition(text, label) or is_footnote { return none }

  // "[Note]: see section 4" and "[Source]: §4" are prose.
  (address, end) = markdown_address(text, label.end + 2, ascii_set(" \t\r\n"))
  next = text.get(text.skip(end, blanks))
  goes_on = next is some(byte) and byte is not '\r' | '\n' and title_closer(byte) is none
  if goes_on or text[address.start..].starts_with("§") { return none }
  Hyperlink { form: :definition, label, address, target: address }
}

// Returns the address that comes next, and where it ends with whatever encloses it.
fn markdown_address(text: [u8], from: Size, stops: AsciiSet) -> (Span, Size) {
  start = past_space(text, from)
  if text.get(start) == '<' {
    close = end_of(text, start + 1, ascii_set("<>\n"))
    if text.get(close) == '>' { return (Span { start: start + 1, end: close }, close + 1) }
  }

  end = end_of(text, fragment_start(text, start) else start, stops)
  is_quoted = end - start >= 2 and text[start] is '"' | '\'' and text[end - 1] == text[start]
  (if is_quoted { Span { start: start + 1, end: end - 1 } } else { Span { start, end } }, end)
}

// Finds an address's #, past any parentheses that are in a file's name, as in staff(1).md#4-leave.
fn fragment_start(text: [u8], start: Size) -> Size? {
  var depth = 0
  for at in start..text.size {
    match text[at] {
      '#' if depth == 0 => return at
      '(' => depth += 1
      ')' if depth > 0 => depth -= 1
      ')' | ']' | ' ' | '\t' | '\r' | '\n' => break
      else => {}
    }
  }

  none
}

fn html_link(text: [u8], start: Size) -> Hyperlink? {
  if not text[start..].starts_with_no_case_ascii("<a") { return none }
  (address, end) = try tags.attribute(text, start + 2, "href")
  if text[address.start..address.end].has('\n') { return none }
  tag_end = end_of(text, tags.past_attributes(text, end), ascii_set("<>\n"))

  // A > that begins a line may be a quotation's mark, so it ends the tag only if it's the last.
  closer = text[end..].first_items(tag_end + 1 - end).find_last('>')
  label_start = if closer is some(at) { end + at + 1 } else { tag_end }

  // A label may be wrapped, but one that's never closed mustn't take the lines after it.
  next_tag = end_of(text, label_start, "<")
  is_closed = text[next_tag..].starts_with_no_case_ascii("</a>")
  label_end = if is_closed { next_tag } else { end_of(text, label_start, ascii_set("<\n")) }
  label = Span { start: label_start, end: label_end }
  Hyperlink { form: :html, label, address, target: address }
}

// Lists what's inside each innermost pair of brackets, apart from the labels of inline links.
pub fn brackets(text: [u8]) -> List<Span> {
  text.find_all_bytes("[").filter_map(opener => {
    if text.get(opener - 1) == '\\' { return none }
    var end = end_of(text, opener + 1, ascii_set("[]"))
    while end < text.size and text[end - 1] == '\\' { end = end_of(text, end + 1, ascii_set("[]")) }
    is_pair = text.get(end) == ']' and text.get(end + 1) != '('
    if is_pair { Span { start: opener + 1, end } } else { none }
  })
}
