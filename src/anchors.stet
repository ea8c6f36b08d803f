// Links to a heading, such as [4.2 Sick leave](#42-sick-leave). An anchor is made from its
// heading's text, so it has the section's number in it, without the dots.
import ./document { Home }
import ./markdown { Span, excerpt }
import ./numbering { Numbering }
import ./outline { SectionId }
import ./passage { NumberId, Passage, Reference, Role, Slot }
import ./references
import ./tags
import ./tokens { Token, broken_mark }

// A number in a heading, which is the heading's own or one that its title may refer to.
// `digits` counts only digits, since a heading and its anchor have the same ones.
pub data Number { role: Role, id: NumberId, digits: Span }

// A new title replaces its heading's anchors. The old ones stay listed, since links are tied to
// them.
pub type Age = original | replaced | new

// One way to name a heading. If it's a section's, its own `number` is the first of its `numbers`.
pub data Anchor {
  home: Home,
  key: Text,
  number: Text?,
  numbers: List<Number>,
  age: Age = :original,
}

// The anchors of all the headings, in the file's order, and then those of new titles.
pub type Index {
  pub readonly anchors: List<Anchor> = [],
  by_key: Map<Text, List<Size>> = Map(),
  // The numbers in the titles of numbered headings, by where those titles are in the file.
  in_heading_titles: Map<Size, List<Number>> = Map(),
  // What the address of a link within the text may begin with.
  prefixes: List<Text>,
}

// The anchor that a link names. Renderers add -1, -2 and so on to an anchor that has come before,
// and `repeats` is what the link has, or 0. It's none if the link has its number's dots to go by.
pub data Target { anchor: Size, repeats: Size? }

pub fn Index.new(file_name: Str?) -> Index {
  Index { prefixes: if file_name is some(name) { ["{name}#", "./{name}#", "#"] } else { ["#"] } }
}

// `words` is the heading's text, and `heading_slots` are the places in it that may be rewritten.
pub fn Index.add(edit self, home: Home, words: [u8], heading_slots: [Slot]) {
  whole = Anchor(home, words, heading_slots)
  plain = Anchor(home, without_html(words), heading_slots)
  @push(whole)
  if plain.key != whole.key { @push(plain) }
}

// The title begins at `offset` in the heading's words, and at `position` in the file.
pub fn Index.add_title(edit self, words: Passage, offset: Size, position: Size) {
  if not words.slots.any(slot => slot.span.start >= offset) { return }
  title = List.filled(offset, u8(' ')) + words.bytes[offset..]
  @in_heading_titles[position] = Anchor(:front, title, words.slots).numbers
}

// `headings` has the words of each heading that has a new title.
pub fn Index.with_titles(take self, headings: Map<SectionId, Passage>) -> Index {
  for edit anchor in @anchors {
    if anchor.section() is some(id) and headings.has(id) { anchor.age = :replaced }
  }

  first_new = @anchors.size
  for id, words in headings { @add(:section(id), words.bytes, words.slots) }
  for edit anchor in @anchors[first_new..] { anchor.age = :new }
  self
}

// Returns the index in which each number has the role that's given for it.
pub fn Index.with_roles(take self, role: fn(Number) -> Role) -> Index {
  for edit anchor in @anchors {
    for edit number in anchor.numbers { number.role = role(number) }
  }

  self
}

fn Anchor.new(home: Home, words: [u8], heading_slots: [Slot]) -> Anchor {
  var anchor = Anchor { home, key: "", number: none, numbers: [] }, digit_count: Size = 0
  for token in key_tokens(words) {
    piece = token.folded(words).replace(".", "")
    digits = Span { start: digit_count, end: digit_count + digit_positions(piece).size }
    if heading_slots.first_where(slot => slot.span == token.span) is some(slot) {
      if slot.role is :heading_number(_) { anchor.number = excerpt(words, token.span) }
      anchor.numbers.push(Number { role: slot.role, id: slot.id, digits })
    }

    anchor.key.add(piece)
    digit_count = digits.end
  }

  anchor
}

// Returns the section whose heading it is.
pub fn Anchor.section(self) -> SectionId? {
  if @numbers.first()?.role is some(:heading_number(id)) { id } else { none }
}

fn Anchor.has_title_or_choice(self) -> Bool {
  @age is not :original or @numbers.any(number => number.role.is_settled())
}

pub fn Index.has_title_or_choice(self) -> Bool {
  @anchors.any(anchor => anchor.has_title_or_choice())
}

fn Index.push(edit self, take anchor: Anchor) {
  @by_key.get_or_insert(anchor.key, []).push(@anchors.size)
  @anchors.push(anchor)
}

// `fragment` is what follows a link's #.
pub fn Index.find(self, fragment: [u8]) -> Target? {
  if @by_key.get(key(fragment.percent_decode_lenient())) is some(alike) {
    if alike.first_where(at => @anchors[at].has_dots_as_in(fragment) == true) is some(anchor) {
      return Target { anchor, repeats: none }
    }

    if @anchors[alike[0]].has_dots_as_in(fragment) is none {
      return Target { anchor: alike[0], repeats: 0 }
    }
  }

  (name, suffix) = fragment.cut_last('-')
  repeats = try Size.of(try (try suffix).parse_digits(10))
  repeated = try @by_key.get(key(name.percent_decode_lenient()))
  Target { anchor: try repeated.get(repeats), repeats }
}

// Whether a link divides the heading's own number as the heading does, or none if it doesn't at
// all.
fn Anchor.has_dots_as_in(self, fragment: [u8]) -> Bool? {
  number = try @number
  span = try @numbers[0].span_in(fragment)
  written = fragment[span.start..span.end]
  if written.all(byte => byte.is_digit()) { return none }
  written.replace("-", ".").replace("_", ".") == number.bytes
}

pub fn Number.span_in(self, fragment: [u8]) -> Span? {
  positions = digit_positions(fragment)
  last = try positions.get(@digits.end - 1)
  first = positions[@digits.start]
  Span { start: fragment[..first].strip_suffix(broken_mark)?.size else first, end: last + 1 }
}

pub fn Number.reference(self) -> Reference? {
  match @role {
    :heading_number(target) => Reference { target }
    :reference(reference) => reference
    else => none
  }
}

// Returns how many headings ahead of each anchor will share it, or none if it's deleted or
// replaced.
pub fn Index.repeats(self, numbering: Numbering) -> List<Size?> {
  var remaining = List<(Int, Bool, Size)>()
  for at, anchor in @anchors {
    if anchor.age is :replaced { continue }
    position = match anchor.home {
      :front => -1
      :section(id) => numbering.position(id) else continue
      :back => Int.max_value()
    }

    // A section's own heading comes before the others in it.
    remaining.push((position, anchor.age is :original, at))
  }

  var repeats = List<Size?>.filled(@anchors.size, none), seen = Map<List<u8>, Size>()
  for (_, _, at) in remaining.sorted() {
    edit earlier = seen.get_or_insert(@anchors[at].renumbered(numbering), 0)
    repeats[at] = earlier
    earlier += 1
  }

  repeats
}

// Returns the repeats of each anchor that's shared with a heading that has a settled number or a
// new title, or was in the original. The writer may have changed those, so links to them are kept
// right.
pub fn Index.recounts(self, numbering: Numbering) -> Map<Size, Size> {
  var recounts = Map<Size, Size>()
  if not @has_title_or_choice() { return recounts }

  repeats = @repeats(numbering)
  var old_keys = Set<Text>(), new_keys = Set<List<u8>>()
  for at, anchor in @anchors {
    if anchor.age is :replaced {
      old_keys.add(anchor.key)
    } else if anchor.has_title_or_choice() and repeats[at] is not none {
      old_keys.add(anchor.key)
      new_keys.add(anchor.renumbered(numbering))
    }
  }

  for at, anchor in @anchors {
    if old_keys.has(anchor.key) or new_keys.has(anchor.renumbered(numbering)) {
      recounts[at] = repeats[at] else continue
    }
  }

  recounts
}

// Returns the key that it will have in the saved text.
fn Anchor.renumbered(self, numbering: Numbering) -> List<u8> {
  var new_key = List<u8>(), done: Size = 0
  for number in @numbers {
    written = number.reference()?.number(numbering) else continue
    span = number.span_in(@key) else continue
    new_key.extend(@key.bytes[done..span.start])
    new_key.extend(written.replace(".", ""))
    done = span.end
  }

  new_key + @key.bytes[done..]
}

// Returns what follows the # of a link within the text.
pub fn Index.fragment_of(self, text: [u8], address: Span) -> [u8]? {
  written = text[address.start..address.end]
  prefix = try @prefixes.first_where(prefix => written.starts_with(prefix))
  written[prefix.size..]
}

// Leaves out those of an escape such as %20.
fn digit_positions(text: [u8]) -> List<Size> {
  var positions = List<Size>()
  for at, byte in text {
    if byte.is_digit() and not text[..at].last_items(2).has('%') { positions.push(at) }
  }

  positions
}

// Returns a heading's text or an anchor without its case or its punctuation, since Markdown's
// renderers differ on what they do with those.
pub fn key(text: [u8]) -> Text {
  key_tokens(text).map(token => token.folded(text)).join("").replace(".", "")
}

fn key_tokens(text: [u8]) -> List<Token> {
  tokens.split(text, 0)
    .filter(token => token.kind is :word | :number and not token.is_in_link_title)
}

// Returns a heading's text with spaces in place of its HTML tags, comments and entities, which most
// renderers leave out of its anchor. Everything else stays where it was.
fn without_html(heading: [u8]) -> List<u8> {
  var plain = List<u8>()
  while plain.size < heading.size {
    match tags.rough_size(heading[plain.size..]) {
      some(size) => plain.grow_by(size, ' ')
      none => plain.push(heading[plain.size])
    }
  }

  plain
}

// Returns the numbers in the title that's at this position in the file.
pub fn Index.numbers_in_title(self, position: Size) -> [Number] {
  @in_heading_titles.get(position) else []
}

// Returns the words in a link to a section that was deleted in an earlier session, or else nothing.
pub fn lost_title(fragment: [u8]) -> Text {
  if not fragment.starts_with(broken_mark) { return "" }
  fragment[marked_number_size(fragment)..].percent_decode_lenient().utf8_lossy()
}

// Whether a label's words are just this title, after any number such as 4.2 or "Section 4.2".
pub fn is_just_title(label: Str, title: Str) -> Bool {
  words = key_tokens(without_html(label))
  number_size = match words {
    [first, ..] if first.kind is :number => 1
    [first, second, ..]
      if second.kind is :number and references.is_word_for_section(first.folded(label)) => 2
    else => 0
  }

  wanted = key(without_html(title))
  not wanted.is_empty() and [0, number_size].any(skipped => {
    words[skipped..].map(word => word.folded(label)).join("").replace(".", "") == wanted
  })
}

// Measures the ??4.2 or the ??4-2 that a link to a deleted section begins with.
pub fn marked_number_size(fragment: [u8]) -> Size {
  var end = fragment.skip(broken_mark.size, markdown.digits)
  while fragment[end..] is ['.' | '-' | '_', '0'..='9', ..] {
    end = fragment.skip(end + 1, markdown.digits)
  }

  end
}

// Whether an id has a number, and otherwise is spelled as a heading's words begin.
pub fn is_named_after(id: [u8], heading: [u8]) -> Bool {
  own = key(id.percent_decode_lenient()).bytes
  own.any(byte => byte.is_digit())
    and key(heading).bytes
      .filter(byte => not byte.is_digit())
      .starts_with(own.filter(byte => not byte.is_digit()))
}

// A link to any heading, numbered or not. `offset` is where its address is in the passage.
pub data HeadingLink { line: Size, offset: Size, target: Target, suffix: Span }
