// Reads the HTML tags in a Markdown text.
import ./markdown { Span, end_of, past_space }

const tag_name = ascii_set_where(c => c.is_letter() or c.is_digit() or c == '-')
const entity_name = ascii_set_where(c => c.is_letter() or c.is_digit() or c == '#')
const attribute_name = ascii_set_where(c => c.is_letter() or c.is_digit() or c is '-' | '_' | ':')

// An attribute that counts in any tag, or else only in the one that's given.
pub data Wanted { attribute: Str, tag: Str? = none }

// Lists the values of those attributes, tag by tag.
pub fn values(text: [u8], wanted: [Wanted]) -> List<Span> {
  var found = List<Span>()
  for start in text.find_all_bytes("<") {
    tag_end = text.skip(start + 1, attribute_name)
    if tag_end == start + 1 { continue }
    for one in wanted {
      if one.tag is some(tag) and not text[start + 1..tag_end].equals_no_case_ascii(tag) {
        continue
      }

      if attribute(text, tag_end, one.attribute) is some((value, _)) { found.push(value) }
    }
  }

  found
}

// Returns an attribute of the tag whose name ends at `tag_end`, and where it ends with its quotes.
pub fn attribute(text: [u8], tag_end: Size, name: Str) -> (Span, Size)? {
  if text.get(tag_end) is not some(' ' | '\t' | '\r' | '\n') { return none }
  (value, end) = walk_attributes(text, tag_end, name)
  (try value, end)
}

// Steps over the rest of a tag's attributes, whose values may have a > in them.
pub fn past_attributes(text: [u8], from: Size) -> Size { walk_attributes(text, from, none).1 }

// Goes through the attributes one by one, since "href=" may be a part of some other one. It stops
// after the one with this name, and returns its value too, or else where they end.
fn walk_attributes(text: [u8], from: Size, until: Str?) -> (Span?, Size) {
  var at = from
  loop {
    name_start = past_space(text, at)
    at = text.skip(name_start, attribute_name)
    if at == name_start { return (none, at) }
    equals = past_space(text, at)
    if text.get(equals) != '=' { continue }

    (value, end) = attribute_value(text, past_space(text, equals + 1)) else return (none, at)
    if until is some(name) and text[name_start..at].equals_no_case_ascii(name) {
      return (value, end)
    }

    at = end
  }
}

// Returns a value without its quotes, and where it ends with them.
pub fn attribute_value(text: [u8], start: Size) -> (Span, Size)? {
  quote = try text.get(start)
  if quote is '"' | '\'' {
    close = start + 1 + try text[start + 1..].find(quote)
    return (Span { start: start + 1, end: close }, close + 1)
  }

  end = end_of(text, start, ascii_set(" \t\r\n<>"))
  (Span { start, end }, end)
}

// Returns the size of the well-formed tag or the comment that the text begins with, if it does. A >
// in an attribute's quotes doesn't end the tag. New anchors are made by this, as GitHub makes them.
pub fn exact_size(text: [u8]) -> Size? {
  if text.starts_with("<!--") { return try text.find_bytes("-->") + "-->".size }
  name = try (text.strip_prefix("</") else text.strip_prefix("<"))
  if not (try name.first()).is_letter() { return none }
  end = past_attributes(text, text.skip(text.size - name.size, tag_name))
  if text[end..].starts_with(">") {
    end + 1
  } else if text[end..].starts_with("/>") {
    end + 2
  } else {
    none
  }
}

// Unlike `exact_size`, this ends a tag at its first >, whatever is before that, and measures an
// entity too. The links that are in the text find their headings by this, so the two can disagree.
pub fn rough_size(text: [u8]) -> Size? {
  if text.starts_with("<!--") { return try text.find_bytes("-->") + "-->".size }
  if text[0] == '<' and text.get(1) is some(next) and (next.is_letter() or next == '/') {
    return try text.find('>') + 1
  }

  if text[0] != '&' { return none }
  end = text.skip(1, entity_name)
  if text.get(end) == ';' { end + 1 } else { none }
}
