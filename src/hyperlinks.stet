// Finds the links of a Markdown text, wherever they lead. The tokens and the anchors both go by
// this, so that whatever is followed as an address is never also read as prose.
import ./markdown { Span, blanks, byte_order_mark }

pub type Form =
  | inline      // [label](address "title")
  | definition  // [label]: address "title"
  | html        // <a href="address">label</a>

pub data Hyperlink {
  form: Form,
  // As much of the label as is next to the address, with no other link or tag between them.
  label: Span,
  // Without the quotes or the angle brackets around it.
  address: Span,
  // What isn't part of the sentence: an inline link from its ] to its ), or else the address.
  target: Span,
  // An inline link's title, with its quotes. It's inside the target, but it's prose of its own.
  title: Span? = none,
}

// What may come before a definition on its line: an indent, a quotation's mark or a list item's.
const line_leads = ascii_set(" \t>-*+.)0123456789")

const attribute_name = ascii_set_where(c => c.is_letter() or c.is_digit() or c is '-' | '_' | ':')

const picture_attributes = [
  "src", "srcset", "data-src", "data-srcset", "poster", "background", "data", "xlink:href",
]

// Lists the links in order. Their targets don't overlap.
pub fn find(text: [u8]) -> List<Hyperlink> {
  var found = List<Hyperlink>(), at: Size = 0, label_start: Size = 0
  while text[at..].find_in(ascii_set("[]<")) is some(gap) {
    mark = at + gap
    label = Span { start: label_start, end: mark }
    link = match text[mark] {
      ']' => inline_link(text, label) else definition(text, label)
      '<' => html_link(text, mark)
      else => none
    }

    at = link?.target.end else mark + 1
    if text[mark] != '<' and text.get(mark - 1) != '\\' { label_start = at }
    if link is some(whole) { found.push(whole) }
  }

  found
}

fn inline_link(text: [u8], label: Span) -> Hyperlink? {
  if not text[label.end..].starts_with("](") { return none }
  (address, end) = markdown_address(text, label.end + 2, ascii_set(" \t\r\n()"))
  title = title_at(text, past_space(text, end))
  close = past_space(text, title?.end else end)
  if text.get(close) != ')' { return none }
  Hyperlink {
    form: :inline,
    label,
    address,
    target: Span { start: label.end, end: close + 1 },
    title,
  }
}

// A title ends at the first closing quote that the link's ) follows, so it may have quotes inside.
fn title_at(text: [u8], start: Size) -> Span? {
  closer = try title_closer(try text.get(start))
  for at in start + 1..text.size {
    if text[at] == closer and text.get(past_space(text, at + 1)) == ')' {
      return Span { start, end: at + 1 }
    }

    ends_paragraph = text[at] == '\n' and text.get(past_space(text, at)) is some('\r' | '\n')
    if ends_paragraph or text[at..].starts_with("](") { break }
  }

  none
}

table title_closer(opener: u8) -> u8? {
  '"' or '\'' => opener
  '('         => ')'
  else        => none
}

pub fn is_picture(text: [u8], label: Span) -> Bool { text[..label.start].ends_with("![") }

// Whether this is inside brackets that begin a line, and that a colon follows.
pub fn begins_definition(text: [u8], label: Span) -> Bool {
  if not text[label.end..].starts_with("]:") { return false }
  before = (text[..label.start].strip_suffix("[") else return false).trim_end_chars(line_leads)
  before.is_empty() or before.ends_with("\n") or before == byte_order_mark.bytes
}

fn definition(text: [u8], label: Span) -> Hyperlink? {
  is_footnote = text[label.start] == '^'
  if not begins_definition(text, label) or is_footnote { return none }

  // "[Note]: see section 4" and "[Source]: §4" are prose.
  (address, end) = markdown_address(text, label.end + 2, ascii_set(" \t\r\n"))
  next = text.get(text.skip(end, blanks))
  goes_on = next is some(byte) and byte is not '\r' | '\n' and title_closer(byte) is none
  if goes_on or text[address.start..].starts_with("§") { return none }
  Hyperlink { form: :definition, label, address, target: address }
}

// Returns the address that comes next, and where it ends with whatever encloses it.
fn markdown_address(text: [u8], from: Size, stops: AsciiSet) -> (Span, Size) {
  start = past_space(text, from)
  if text.get(start) == '<' {
    close = end_of(text, start + 1, ascii_set("<>\n"))
    if text.get(close) == '>' { return (Span { start: start + 1, end: close }, close + 1) }
  }

  end = end_of(text, fragment_start(text, start) else start, stops)
  is_quoted = end - start >= 2 and text[start] is '"' | '\'' and text[end - 1] == text[start]
  (if is_quoted { Span { start: start + 1, end: end - 1 } } else { Span { start, end } }, end)
}

// Finds an address's #, past any parentheses that are in a file's name, as in staff(1).md#4-leave.
fn fragment_start(text: [u8], start: Size) -> Size? {
  var depth = 0
  for at in start..text.size {
    match text[at] {
      '#' if depth == 0 => return at
      '(' => depth += 1
      ')' if depth > 0 => depth -= 1
      ')' | ']' | ' ' | '\t' | '\r' | '\n' => break
      else => {}
    }
  }

  none
}

fn html_link(text: [u8], start: Size) -> Hyperlink? {
  if not text[start..].starts_with_no_case_ascii("<a") { return none }
  (address, end) = try attribute(text, start + 2, "href")
  if text[address.start..address.end].has('\n') { return none }
  tag_end = end_of(text, past_attributes(text, end), ascii_set("<>\n"))

  // A > that begins a line may be a quotation's mark, so it ends the tag only if it's the last.
  closer = text[end..].first_items(tag_end + 1 - end).find_last('>')
  label_start = if closer is some(at) { end + at + 1 } else { tag_end }

  // A label may be wrapped, but one that's never closed mustn't take the lines after it.
  next_tag = end_of(text, label_start, "<")
  is_closed = text[next_tag..].starts_with_no_case_ascii("</a>")
  label_end = if is_closed { next_tag } else { end_of(text, label_start, ascii_set("<\n")) }
  label = Span { start: label_start, end: label_end }
  Hyperlink { form: :html, label, address, target: address }
}

// Lists what's inside each innermost pair of brackets, apart from the labels of inline links.
pub fn brackets(text: [u8]) -> List<Span> {
  text.find_all_bytes("[").filter_map(opener => {
    if text.get(opener - 1) == '\\' { return none }
    var end = end_of(text, opener + 1, ascii_set("[]"))
    while end < text.size and text[end - 1] == '\\' { end = end_of(text, end + 1, ascii_set("[]")) }
    is_pair = text.get(end) == ']' and text.get(end + 1) != '('
    if is_pair { Span { start: opener + 1, end } } else { none }
  })
}

// Lists the ids that the writer has given, as in <p id="pay">, <a name="pay"> or {#pay}.
pub fn ids(text: [u8]) -> List<Span> {
  var found = List<Span>()
  for start in text.find_all_bytes("<") {
    tag_end = text.skip(start + 1, attribute_name)
    if tag_end == start + 1 { continue }
    if attribute(text, tag_end, "id") is some((id, _)) { found.push(id) }
    if text[start + 1..tag_end].equals_no_case_ascii("a")
        and attribute(text, tag_end, "name") is some((name, _)) {
      found.push(name)
    }
  }

  for start in text.find_all_bytes("\{#") {
    found.push(Span { start: start + 2, end: end_of(text, start + 2, ascii_set(" \t\r\n\{}")) })
  }

  found
}

// Lists in order the ids and the pictures' addresses, which aren't prose though they're in no
// link's target. They don't overlap.
pub fn verbatim(text: [u8]) -> List<Span> {
  all = ids(text) + html_pictures(text) + malformed_pictures(text)
  var found = List<Span>()
  for span in all.sorted_by(each => each.start) {
    if found.last() is some(last) and span.start < last.end {
      found[found.size - 1].end = max(last.end, span.end)
    } else {
      found.push(span)
    }
  }

  found
}

// Lists the addresses in tags such as <img src="a.png">, and in a style's url(a.png).
fn html_pictures(text: [u8]) -> List<Span> {
  var found = List<Span>()
  for start in text.find_all_bytes("<") {
    tag_end = text.skip(start + 1, attribute_name)
    if tag_end == start + 1 { continue }
    found.append(picture_attributes.filter_map(name => attribute(text, tag_end, name)?.0))
    if text[start + 1..tag_end].equals_no_case_ascii("image")
        and attribute(text, tag_end, "href") is some((address, _)) {
      found.push(address)
    }
  }

  for opener in text.find_all_bytes("url(") {
    start = opener + "url(".size
    quoted = if text.get(start) is some('"' | '\'') {
      attribute_value(text, start)?.0
    } else {
      none
    }

    found.push(quoted else Span { start, end: end_of(text, start, ascii_set("()\n")) })
  }

  found
}

// Lists the addresses such as that of ![x](Chapter 2/oven (1).png), which `find` passes over.
fn malformed_pictures(text: [u8]) -> List<Span> {
  starts = text.find_all_bytes("![")
  var found = List<Span>()
  for at, start in starts {
    own = text[..starts.get(at + 1) else text.size]
    label = Span { start: start + 2, end: past_pairs(own, start + 2, '[', ']') }
    if not own[label.end..].starts_with("](") or inline_link(text, label) is not none { continue }

    from = label.end + 2
    inside = own[from..past_pairs(own[..end_of(own, from, "\n")], from, '(', ')')]
    size = inside.find_bytes(` "`) else inside.find_bytes(" '") else inside.size
    found.push(Span { start: from, end: from + size })
  }

  found
}

// Returns where the first closer is that has no opener of its own, or else the end of the text.
fn past_pairs(text: [u8], start: Size, opener: u8, closer: u8) -> Size {
  var depth = 0
  for at in start..text.size {
    if text[at] == closer and depth == 0 { return at }
    if text[at] == closer { depth -= 1 } else if text[at] == opener { depth += 1 }
  }

  text.size
}

// Returns an attribute of the tag whose name ends at `tag_end`, and where it ends with its quotes.
// It goes through them one by one, since "href=" may be a part of some other one.
fn attribute(text: [u8], tag_end: Size, name: Str) -> (Span, Size)? {
  if text.get(tag_end) is not some(' ' | '\t' | '\r' | '\n') { return none }
  var at = tag_end
  loop {
    name_start = past_space(text, at)
    at = text.skip(name_start, attribute_name)
    if at == name_start { return none }
    equals = past_space(text, at)
    if text.get(equals) != '=' { continue }

    (value, end) = try attribute_value(text, past_space(text, equals + 1))
    if text[name_start..at].equals_no_case_ascii(name) { return (value, end) }
    at = end
  }
}

// Steps over the rest of a tag's attributes, whose values may have a > in them.
pub fn past_attributes(text: [u8], from: Size) -> Size {
  var at = from
  loop {
    name_start = past_space(text, at)
    at = text.skip(name_start, attribute_name)
    if at == name_start { return at }
    equals = past_space(text, at)
    if text.get(equals) == '=' {
      at = attribute_value(text, past_space(text, equals + 1))?.1 else return at
    }
  }
}

// Returns a value without its quotes, and where it ends with them.
fn attribute_value(text: [u8], start: Size) -> (Span, Size)? {
  quote = try text.get(start)
  if quote is '"' | '\'' {
    close = start + 1 + try text[start + 1..].find(quote)
    return (Span { start: start + 1, end: close }, close + 1)
  }

  end = end_of(text, start, ascii_set(" \t\r\n<>"))
  (Span { start, end }, end)
}

fn end_of(text: [u8], start: Size, stops: AsciiSet) -> Size {
  start + text[start..].find_in_or_end(stops)
}

// Steps over blanks and one line break, with the marks of a quotation that goes on after it.
fn past_space(text: [u8], start: Size) -> Size {
  end = text.skip(start, ascii_set(" \t\r"))
  if text.get(end) == '\n' { text.skip(end + 1, ascii_set(" \t>")) } else { end }
}
