// Links to a heading, such as [4.2 Sick leave](#42-sick-leave). An anchor is made from its
// heading's text, so it has the section's number in it, without the dots.
import ./document { Home }
import ./hyperlinks { Hyperlink }
import ./markdown { Span, excerpt }
import ./numbering { Numbering }
import ./outline { SectionId }
import ./passage { Slot }
import ./sections { normalize }
import ./tokens { Token, broken_mark }

const entity_name = ascii_set_where(c => c.is_letter() or c.is_digit() or c == '#')

// A section's number in a heading, which is the heading's own or one that its title refers to.
// `digits` counts only digits, since a heading and its anchor have the same ones.
pub data Number { id: SectionId, digits: Span }

// One way to name a heading. If it's a section's, its own `number` is the first of its `numbers`.
pub data Anchor { home: Home, key: Text, number: Text?, numbers: List<Number> }

// The anchors of all the headings, in the file's order.
pub type Index {
  pub readonly anchors: List<Anchor> = [],
  by_key: Map<Text, List<Size>> = Map(),
  // What the address of a link within the text may begin with.
  prefixes: List<Text>,
}

// The anchor that a link names. Renderers add -1, -2 and so on to an anchor that has come before,
// and `repeats` is what the link has, or 0. It's none if the link has its number's dots to go by.
pub data Target { anchor: Size, repeats: Size? }

pub fn Index.new(file_name: Str?) -> Index {
  Index { prefixes: if file_name is some(name) { ["{name}#", "./{name}#", "#"] } else { ["#"] } }
}

// `words` is the heading's text, and `heading_slots` are the places in it that may be rewritten.
pub fn Index.add(edit self, home: Home, words: [u8], heading_slots: [Slot]) {
  whole = Anchor(home, words, heading_slots)
  plain = Anchor(home, without_html(words), heading_slots)
  @push(whole)
  if plain.key != whole.key { @push(plain) }
}

fn Anchor.new(home: Home, words: [u8], heading_slots: [Slot]) -> Anchor {
  var anchor = Anchor { home, key: "", number: none, numbers: [] }, digit_count: Size = 0
  for token in key_tokens(words) {
    piece = token.folded(words).replace(".", "")
    digits = Span { start: digit_count, end: digit_count + digit_positions(piece).size }
    match heading_slots.first_where(slot => slot.span == token.span)?.role {
      some(:heading_number(id)) => {
        anchor.number = excerpt(words, token.span)
        anchor.numbers.push(Number { id, digits })
      }
      some(:reference(reference)) => anchor.numbers.push(Number { id: reference.target, digits })
      else => {}
    }

    anchor.key.add(piece)
    digit_count = digits.end
  }

  anchor
}

fn Index.push(edit self, take anchor: Anchor) {
  @by_key.get_or_insert(anchor.key, []).push(@anchors.size)
  @anchors.push(anchor)
}

// `fragment` is what follows a link's #.
pub fn Index.find(self, fragment: [u8]) -> Target? {
  if @by_key.get(key(fragment.percent_decode_lenient())) is some(alike) {
    if alike.first_where(at => @anchors[at].has_dots_as_in(fragment) == true) is some(anchor) {
      return Target { anchor, repeats: none }
    }

    if @anchors[alike[0]].has_dots_as_in(fragment) is none {
      return Target { anchor: alike[0], repeats: 0 }
    }
  }

  (name, suffix) = fragment.cut_last('-')
  repeats = try Size.of(try (try suffix).parse_digits(10))
  repeated = try @by_key.get(key(name.percent_decode_lenient()))
  Target { anchor: try repeated.get(repeats), repeats }
}

// Whether a link divides the heading's own number as the heading does, or none if it doesn't at
// all.
fn Anchor.has_dots_as_in(self, fragment: [u8]) -> Bool? {
  number = try @number
  span = try @numbers[0].span_in(fragment)
  written = fragment[span.start..span.end]
  if written.all(byte => byte.is_digit()) { return none }
  written.replace("-", ".").replace("_", ".") == number.bytes
}

fn Number.span_in(self, fragment: [u8]) -> Span? {
  positions = digit_positions(fragment)
  last = try positions.get(@digits.end - 1)
  Span { start: positions[@digits.start], end: last + 1 }
}

// Returns how many headings ahead of each anchor will share it, or none if its heading is deleted.
pub fn Index.repeats(self, numbering: Numbering) -> List<Size?> {
  var remaining = List<(Int, Size)>()
  for at, anchor in @anchors {
    position = match anchor.home {
      :front => -1
      :section(id) => numbering.position(id) else continue
      :back => Int.max_value()
    }

    remaining.push((position, at))
  }

  var repeats = List<Size?>.filled(@anchors.size, none), seen = Map<List<u8>, Size>()
  for (_, at) in remaining.sorted() {
    edit earlier = seen.get_or_insert(@anchors[at].renumbered(numbering), 0)
    repeats[at] = earlier
    earlier += 1
  }

  repeats
}

// Returns the key that it will have in the saved text.
fn Anchor.renumbered(self, numbering: Numbering) -> List<u8> {
  var new_key = List<u8>(), done: Size = 0
  for number in @numbers {
    written = numbering.number(number.id) else continue
    span = number.span_in(@key) else continue
    new_key.extend(@key.bytes[done..span.start])
    new_key.extend(written.replace(".", ""))
    done = span.end
  }

  new_key + @key.bytes[done..]
}

// Returns what follows the # of a link within the text.
pub fn Index.fragment_of(self, text: [u8], address: Span) -> [u8]? {
  written = text[address.start..address.end]
  prefix = try @prefixes.first_where(prefix => written.starts_with(prefix))
  written[prefix.size..]
}

// Leaves out those of an escape such as %20.
fn digit_positions(text: [u8]) -> List<Size> {
  var positions = List<Size>()
  for at, byte in text {
    if byte.is_digit() and not text[..at].last_items(2).has('%') { positions.push(at) }
  }

  positions
}

// Returns a heading's text or an anchor without its case or its punctuation, since Markdown's
// renderers differ on what they do with those.
pub fn key(text: [u8]) -> Text {
  key_tokens(text).map(token => token.folded(text)).join("").replace(".", "")
}

fn key_tokens(text: [u8]) -> List<Token> {
  tokens.split(text, 0).filter(token => token.kind is :word | :number and not token.is_in_title)
}

// Returns a heading's text with spaces in place of its HTML tags, comments and entities, which most
// renderers leave out of its anchor. Everything else stays where it was.
fn without_html(heading: [u8]) -> List<u8> {
  var plain = List<u8>()
  while plain.size < heading.size {
    match html_size(heading[plain.size..]) {
      some(size) => plain.grow_by(size, ' ')
      none => plain.push(heading[plain.size])
    }
  }

  plain
}

// Returns the size of the tag, the comment or the entity that the text begins with, if it does.
fn html_size(text: [u8]) -> Size? {
  if text.starts_with("<!--") { return try text.find_bytes("-->") + "-->".size }
  if text[0] == '<' and text.get(1) is some(next) and (next.is_letter() or next == '/') {
    return try text.find('>') + 1
  }

  if text[0] != '&' { return none }
  end = text.skip(1, entity_name)
  if text.get(end) == ';' { end + 1 } else { none }
}

// Returns the slots for the numbers in the anchor of each link to a heading.
pub fn slots(text: [u8], all_tokens: [Token], links: [Hyperlink], index: Index) -> List<Slot> {
  var found = List<Slot>()
  for link in links {
    fragment = index.fragment_of(text, link.address) else continue
    start = link.address.end - fragment.size
    line = all_tokens[token_at(all_tokens, link.address.start)].line
    if fragment.starts_with(broken_mark) {
      span = Span { start, end: start + marked_number_size(fragment) }
      found.push(Slot { span, line, role: :dangling })
      continue
    }

    target = index.find(fragment) else continue
    for number in index.anchors[target.anchor].numbers {
      within = number.span_in(fragment) else break
      span = Span { start: start + within.start, end: start + within.end }
      found.push(Slot { span, line, role: :anchor(number.id, link.label) })
    }
  }

  found
}

// Measures the ??4.2 or the ??4-2 that a link to a deleted section begins with.
fn marked_number_size(fragment: [u8]) -> Size {
  var end = fragment.skip(broken_mark.size, markdown.digits)
  while fragment[end..] is ['.' | '-' | '_', '0'..='9', ..] {
    end = fragment.skip(end + 1, markdown.digits)
  }

  end
}

// Returns the token that begins a link's label, if it's the number of the section that the link
// leads to.
pub fn Index.label_number(self, text: [u8], label: [Token], fragment: [u8]) -> (SectionId, Token)? {
  first = try label.first_where(token => token.kind is not :bold)
  if first.kind is not :number { return none }
  anchor = @anchors[(try @find(fragment)).anchor]
  (own, written) = (normalize(try anchor.number), normalize(excerpt(text, first.span)))
  if written == own or "{written}.0" == own { (anchor.numbers[0].id, first) } else { none }
}

// A link to any heading, numbered or not. `offset` is where its address is in the passage.
pub data HeadingLink { line: Size, offset: Size, target: Target }

pub fn heading_links(
  text: [u8],
  all_tokens: [Token],
  links: [Hyperlink],
  index: Index,
) -> List<HeadingLink> {
  links.filter_map(link => {
    target = try index.find(try index.fragment_of(text, link.address))
    offset = link.address.start
    HeadingLink { line: all_tokens[token_at(all_tokens, offset)].line, offset, target }
  })
}

// Returns the position of the token that has this byte of a link's target.
fn token_at(all_tokens: [Token], byte: Size) -> Size {
  all_tokens.partition_point(token => token.span.end <= byte)
}
