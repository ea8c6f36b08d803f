// Links to a heading, such as [4.2 Sick leave](#42-sick-leave). An anchor is made from its
// heading's text, so it has the section's number in it, without the dots.
import ./document { Home }
import ./hyperlinks { Hyperlink }
import ./markdown { Span, excerpt }
import ./numbering { Numbering }
import ./outline { SectionId }
import ./passage { Reference, Slot }
import ./tokens { Token, broken_mark }

const entity_name = ascii_set_where(c => c.is_letter() or c.is_digit() or c == '#')

// A section's number in a heading, which is the heading's own or one that its title refers to.
// `digits` counts only digits, since a heading and its anchor have the same ones.
pub data Number { id: SectionId, digits: Span }

// `span` is where the number is in the heading's text.
fn Number.new(id: SectionId, heading: [u8], span: Span) -> Number {
  start = digit_positions(key(heading[..span.start])).size
  Number {
    id,
    digits: Span { start, end: start + digit_positions(heading[span.start..span.end]).size },
  }
}

// One way to name a heading. If it's a section's, its own `number` is the first of its `numbers`.
pub data Anchor { home: Home, key: Text, number: Text?, numbers: List<Number> }

// The anchors of all the headings, in the file's order.
pub type Index { pub readonly anchors: List<Anchor> = [], by_key: Map<Text, List<Size>> = Map() }

// The anchor that a link names. Renderers add -1, -2 and so on to an anchor that has come before,
// and `repeats` is what the link has, or 0. It's none if the link has its number's dots to go by.
pub data Target { anchor: Size, repeats: Size? }

pub fn Index.new() -> Index { Index {} }

// `words` is the heading's text, and each span is one of the numbers in it that a move can change.
pub fn Index.add(edit self, home: Home, words: [u8], number: Text?, numbers: [(SectionId, Span)]) {
  plain = without_html(words)
  (whole_key, plain_key) = (key(words), key(plain))
  in_whole = numbers.map(((id, span)) => Number(id, words, span))
  @push(Anchor { home, key: whole_key, number, numbers: in_whole })
  if plain_key != whole_key {
    in_plain = numbers
      .filter(((_, span)) => plain[span.start] != ' ')
      .map(((id, span)) => Number(id, plain, span))
    @push(Anchor { home, key: plain_key, number, numbers: in_plain })
  }
}

fn Index.push(edit self, take anchor: Anchor) {
  @by_key.get_or_insert(anchor.key, []).push(@anchors.size)
  @anchors.push(anchor)
}

// `fragment` is what follows a link's #.
pub fn Index.find(self, fragment: [u8]) -> Target? {
  if @by_key.get(key(fragment.percent_decode_lenient())) is some(alike) {
    if alike.first_where(at => @anchors[at].has_dots_as_in(fragment) == true) is some(anchor) {
      return Target { anchor, repeats: none }
    }

    if @anchors[alike[0]].has_dots_as_in(fragment) is none {
      return Target { anchor: alike[0], repeats: 0 }
    }
  }

  (name, suffix) = fragment.cut_last('-')
  repeats = try Size.of(try (try suffix).parse_digits(10))
  repeated = try @by_key.get(key(name.percent_decode_lenient()))
  Target { anchor: try repeated.get(repeats), repeats }
}

// Whether a link divides the heading's own number as the heading does, or none if it doesn't at
// all.
fn Anchor.has_dots_as_in(self, fragment: [u8]) -> Bool? {
  number = try @number
  span = try @numbers[0].span_in(fragment)
  written = fragment[span.start..span.end]
  if written.all(byte => byte.is_digit()) { return none }
  written.replace("-", ".").replace("_", ".") == number.bytes
}

fn Number.span_in(self, fragment: [u8]) -> Span? {
  positions = digit_positions(fragment)
  last = try positions.get(@digits.end - 1)
  Span { start: positions[@digits.start], end: last + 1 }
}

// Returns how many headings ahead of each anchor will share it, or none if its heading is deleted.
pub fn Index.repeats(self, numbering: Numbering) -> List<Size?> {
  var remaining = List<(Int, Size)>()
  for at, anchor in @anchors {
    position = match anchor.home {
      :front => -1
      :section(id) => numbering.position(id) else continue
      :back => Int.max_value()
    }

    remaining.push((position, at))
  }

  var repeats = List<Size?>.filled(@anchors.size, none), seen = Map<List<u8>, Size>()
  for (_, at) in remaining.sorted() {
    edit earlier = seen.get_or_insert(@anchors[at].renumbered(numbering), 0)
    repeats[at] = earlier
    earlier += 1
  }

  repeats
}

// Returns the key that it will have in the saved text.
fn Anchor.renumbered(self, numbering: Numbering) -> List<u8> {
  var new_key = List<u8>(), done: Size = 0
  for number in @numbers {
    written = numbering.number(number.id) else continue
    span = number.span_in(@key) else continue
    new_key.extend(@key.bytes[done..span.start])
    new_key.extend(written.replace(".", ""))
    done = span.end
  }

  new_key + @key.bytes[done..]
}

// Returns what follows the # of a link within the text.
pub fn fragment_of(text: [u8], link: Hyperlink) -> [u8]? {
  text[link.address.start..link.address.end].strip_prefix("#")
}

// Leaves out those of an escape such as %20.
fn digit_positions(text: [u8]) -> List<Size> {
  var positions = List<Size>()
  for at, byte in text {
    if byte.is_digit() and not text[..at].last_items(2).has('%') { positions.push(at) }
  }

  positions
}

// Returns a heading's text or an anchor without its case or its punctuation, since Markdown's
// renderers differ on what they do with those.
pub fn key(text: [u8]) -> Text {
  words = tokens.split(text, 0).filter(token => token.kind is :word | :number)
  words.map(token => token.folded(text)).join("").replace(".", "")
}

// Returns a heading's text with spaces in place of its HTML tags, comments and entities, which most
// renderers leave out of its anchor. Everything else stays where it was.
fn without_html(heading: [u8]) -> List<u8> {
  var plain = List<u8>()
  while plain.size < heading.size {
    match html_size(heading[plain.size..]) {
      some(size) => plain.grow_by(size, ' ')
      none => plain.push(heading[plain.size])
    }
  }

  plain
}

// Returns the size of the tag, the comment or the entity that the text begins with, if it does.
fn html_size(text: [u8]) -> Size? {
  if text.starts_with("<!--") { return try text.find_bytes("-->") + "-->".size }
  if text[0] == '<' and text.get(1) is some(next) and (next.is_letter() or next == '/') {
    return try text.find('>') + 1
  }

  if text[0] != '&' { return none }
  end = text.skip(1, entity_name)
  if text.get(end) == ';' { end + 1 } else { none }
}

// Returns the slots of each link to a section: the numbers in its anchor, and the number in an
// inline link's label if that begins with one.
pub fn slots(text: [u8], all_tokens: [Token], index: Index) -> List<Slot> {
  var found = List<Slot>()
  for link in hyperlinks.find(text) {
    fragment = fragment_of(text, link) else continue
    start = link.address.start + 1
    line = all_tokens[token_at(all_tokens, link.address.start)].line
    if fragment.starts_with(broken_mark) {
      found.push(Slot {
        span: Span { start, end: start + broken_mark.size },
        line,
        role: :dangling,
      })

      continue
    }

    target = index.find(fragment) else continue
    for at, number in index.anchors[target.anchor].numbers {
      within = number.span_in(fragment) else break
      span = Span { start: start + within.start, end: start + within.end }
      found.push(Slot { span, line, role: :anchor(number.id, link.label) })

      if at == 0
          and link.form is :inline
          and label_number(text, all_tokens[..token_at(all_tokens, link.target.start)])
            is some(label)
          and key(excerpt(text, label.span)) == key(excerpt(text, span)) {
        found.push(Slot {
          span: label.span,
          line: label.line,
          role: :reference(Reference { target: number.id }),
        })
      }
    }
  }

  found
}

// A link to any heading, numbered or not. `offset` is where its address is in the passage.
pub data HeadingLink { line: Size, offset: Size, target: Target }

pub fn heading_links(text: [u8], all_tokens: [Token], index: Index) -> List<HeadingLink> {
  hyperlinks.find(text).filter_map(link => {
    target = try index.find(try fragment_of(text, link))
    offset = link.address.start
    HeadingLink { line: all_tokens[token_at(all_tokens, offset)].line, offset, target }
  })
}

// Returns the position of the token that has this byte of a link's target.
fn token_at(all_tokens: [Token], byte: Size) -> Size {
  all_tokens.partition_point(token => token.span.end <= byte)
}

// Returns the number that begins the label at the end of these tokens, if one does.
fn label_number(text: [u8], before: [Token]) -> Token? {
  for token in reverse before {
    if token.kind is :link_target | :boundary { return none }
    if text[..token.span.start].trim_end_chars(ascii_set("*_")).ends_with("[")
        and token.kind is not :bold {
      return if token.kind is :number { token } else { none }
    }
  }

  none
}
