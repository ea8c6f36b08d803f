// Links to a heading, such as [4.2 Sick leave](#42-sick-leave). An anchor is made from its
// heading's text, so it has the section's number in it, without the dots.
import ./markdown { Span, excerpt }
import ./outline { SectionId }
import ./passage { Reference, Slot }
import ./tokens { Token, broken_mark }

// Returns a heading's text or an anchor without its case or its punctuation, since Markdown's
// renderers differ on what they do with those.
pub fn key(text: [u8]) -> Text {
  words = tokens.split(text, 0).filter(token => token.kind is :word | :number)
  words.map(token => token.folded(text)).join("").replace(".", "")
}

// Returns the slots of each link to a section: the number in its anchor, and the number in its
// label if that begins with one. `ids` has the sections by their `key`.
pub fn slots(text: [u8], all_tokens: [Token], ids: Map<Text, SectionId>) -> List<Slot> {
  var found = List<Slot>()
  for at, token in all_tokens {
    if token.kind is not :link_target { continue }
    anchor = text[token.span.start..token.span.end].strip_prefix("](#") else continue
    start = token.span.end - anchor.size
    if anchor.starts_with(broken_mark) {
      found.push(Slot {
        span: Span { start: start - 1, end: token.span.end - 1 },
        line: token.line,
        role: :dangling,
      })

      continue
    }

    id = ids.get(key(anchor.percent_decode_lenient())) else continue
    prefix = anchor.find_where(byte => byte.is_digit() or byte == '%') else continue
    number = markdown.number_at(text, start + prefix) else continue
    found.push(Slot { span: number, line: token.line, role: :anchor(id) })

    if label_number(text, all_tokens[..at]) is some(label)
        and key(excerpt(text, label.span)) == key(excerpt(text, number)) {
      found.push(Slot {
        span: label.span,
        line: label.line,
        role: :reference(Reference { target: id }),
      })
    }
  }

  found
}

// Returns the number that begins the label at the end of these tokens, if one does.
fn label_number(text: [u8], before: [Token]) -> Token? {
  for token in reverse before {
    if token.kind is :link_target | :boundary { return none }
    if text[..token.span.start].trim_end_chars(ascii_set("*_")).ends_with("[")
        and token.kind is not :bold {
      return if token.kind is :number { token } else { none }
    }
  }

  none
}
