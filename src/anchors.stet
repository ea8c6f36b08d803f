// Links to a heading, such as [4.2 Sick leave](#42-sick-leave). An anchor is made from its
// heading's text, so it has the section's number in it, without the dots.
import ./hyperlinks
import ./markdown { Span, excerpt }
import ./outline { SectionId }
import ./passage { Reference, Slot }
import ./tokens { Token, broken_mark }

// Returns a heading's text or an anchor without its case or its punctuation, since Markdown's
// renderers differ on what they do with those.
pub fn key(text: [u8]) -> Text {
  words = tokens.split(text, 0).filter(token => token.kind is :word | :number)
  words.map(token => token.folded(text)).join("").replace(".", "")
}

// Returns the slots of each link to a section: the number in its anchor, and the number in an
// inline link's label if that begins with one. `ids` has the sections by their `key`.
pub fn slots(text: [u8], all_tokens: [Token], ids: Map<Text, SectionId>) -> List<Slot> {
  var found = List<Slot>()
  for link in hyperlinks.find(text) {
    anchor = text[link.address.start..link.address.end].strip_prefix("#") else continue
    start = link.address.start + 1
    line = all_tokens[token_at(all_tokens, link.address.start)].line
    if anchor.starts_with(broken_mark) {
      found.push(Slot {
        span: Span { start, end: start + broken_mark.size },
        line,
        role: :dangling,
      })

      continue
    }

    id = ids.get(key(anchor.percent_decode_lenient())) else continue
    prefix = anchor.find_where(byte => byte.is_digit() or byte == '%') else continue
    number = markdown.number_at(text, start + prefix) else continue
    found.push(Slot { span: number, line, role: :anchor(id, link.label) })

    if link.form is :inline
        and label_number(text, all_tokens[..token_at(all_tokens, link.target.start)]) is some(label)
        and key(excerpt(text, label.span)) == key(excerpt(text, number)) {
      found.push(Slot {
        span: label.span,
        line: label.line,
        role: :reference(Reference { target: id }),
      })
    }
  }

  found
}

// Returns the position of the token that has this byte of a link's target.
fn token_at(all_tokens: [Token], byte: Size) -> Size {
  all_tokens.partition_point(token => token.span.end <= byte)
}

// Returns the number that begins the label at the end of these tokens, if one does.
fn label_number(text: [u8], before: [Token]) -> Token? {
  for token in reverse before {
    if token.kind is :link_target | :boundary { return none }
    if text[..token.span.start].trim_end_chars(ascii_set("*_")).ends_with("[")
        and token.kind is not :bold {
      return if token.kind is :number { token } else { none }
    }
  }

  none
}
