// Links to a heading, such as [4.2 Sick leave](#42-sick-leave). An anchor is made from its
// heading's text, so it has the section's number in it, without the dots.
import ./hyperlinks
import ./markdown { Span, excerpt }
import ./outline { SectionId }
import ./passage { Reference, Slot }
import ./tokens { Token, broken_mark }

const entity_name = ascii_set_where(c => c.is_letter() or c.is_digit() or c == '#')

// A section's number in a heading, which is the heading's own or one that its title refers to.
// `digits` counts only digits, since a heading and its anchor have the same ones.
pub data Number { id: SectionId, digits: Span }

// `span` is where the number is in the heading's text.
pub fn Number.new(id: SectionId, heading: [u8], span: Span) -> Number {
  start = digit_positions(key(heading[..span.start])).size
  Number {
    id,
    digits: Span { start, end: start + digit_positions(heading[span.start..span.end]).size },
  }
}

// Leaves out those of an escape such as %20.
fn digit_positions(text: [u8]) -> List<Size> {
  var positions = List<Size>()
  for at, byte in text {
    if byte.is_digit() and not text[..at].last_items(2).has('%') { positions.push(at) }
  }

  positions
}

// Returns a heading's text or an anchor without its case or its punctuation, since Markdown's
// renderers differ on what they do with those.
pub fn key(text: [u8]) -> Text {
  words = tokens.split(text, 0).filter(token => token.kind is :word | :number)
  words.map(token => token.folded(text)).join("").replace(".", "")
}

// Returns a heading's text with spaces in place of its HTML tags, comments and entities, which most
// renderers leave out of its anchor. Everything else stays where it was.
pub fn without_html(heading: [u8]) -> List<u8> {
  var plain = List<u8>()
  while plain.size < heading.size {
    match html_size(heading[plain.size..]) {
      some(size) => plain.grow_by(size, ' ')
      none => plain.push(heading[plain.size])
    }
  }

  plain
}

// Returns the size of the tag, the comment or the entity that the text begins with, if it does.
fn html_size(text: [u8]) -> Size? {
  if text.starts_with("<!--") { return try text.find_bytes("-->") + "-->".size }
  if text[0] == '<' and text.get(1) is some(next) and (next.is_letter() or next == '/') {
    return try text.find('>') + 1
  }

  if text[0] != '&' { return none }
  end = text.skip(1, entity_name)
  if text.get(end) == ';' { end + 1 } else { none }
}

// Returns the slots of each link to a section: the numbers in its anchor, and the number in an
// inline link's label if that begins with one. `headings` has each heading's numbers by its `key`.
pub fn slots(text: [u8], all_tokens: [Token], headings: Map<Text, List<Number>>) -> List<Slot> {
  var found = List<Slot>()
  for link in hyperlinks.find(text) {
    anchor = text[link.address.start..link.address.end].strip_prefix("#") else continue
    start = link.address.start + 1
    line = all_tokens[token_at(all_tokens, link.address.start)].line
    if anchor.starts_with(broken_mark) {
      found.push(Slot {
        span: Span { start, end: start + broken_mark.size },
        line,
        role: :dangling,
      })

      continue
    }

    numbers = headings.get(key(anchor.percent_decode_lenient())) else continue
    digits = digit_positions(anchor)
    for index, number in numbers {
      last = digits.get(number.digits.end - 1) else break
      span = Span { start: start + digits[number.digits.start], end: start + last + 1 }
      found.push(Slot { span, line, role: :anchor(number.id, link.label) })

      if index == 0
          and link.form is :inline
          and label_number(text, all_tokens[..token_at(all_tokens, link.target.start)])
            is some(label)
          and key(excerpt(text, label.span)) == key(excerpt(text, span)) {
        found.push(Slot {
          span: label.span,
          line: label.line,
          role: :reference(Reference { target: number.id }),
        })
      }
    }
  }

  found
}

// Returns the position of the token that has this byte of a link's target.
fn token_at(all_tokens: [Token], byte: Size) -> Size {
  all_tokens.partition_point(token => token.span.end <= byte)
}

// Returns the number that begins the label at the end of these tokens, if one does.
fn label_number(text: [u8], before: [Token]) -> Token? {
  for token in reverse before {
    if token.kind is :link_target | :boundary { return none }
    if text[..token.span.start].trim_end_chars(ascii_set("*_")).ends_with("[")
        and token.kind is not :bold {
      return if token.kind is :number { token } else { none }
    }
  }

  none
}
