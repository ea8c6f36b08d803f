// Finds the places in one passage that may be rewritten.
part of document

// What's been found in a passage's bytes, as they're respelled. Its spans count from their start.
type Scan {
  bytes: List<u8>,
  // Where the passage is in the file.
  start: Size,
  first_line: Size,
  line_breaks: List<Int>,
  tokens: List<Token>,
  mentions: List<Mention>,
  links: List<Hyperlink>,
  named_links: List<NamedLink>,
  // Those of both kinds that stay within the text.
  inner_links: List<InnerLink>,
  numbered_names: List<NumberedName>,
  name_ids: Map<Span, NumberId>,
}

fn Scan.id_of(self, number: Span) -> NumberId {
  @name_ids.get(number) else :at(@start + number.start)
}

fn Scan.slot(self, span: Span, line: Size, role: Role) -> Slot {
  Slot { span, line, role, id: @id_of(span) }
}

// The 4.2 of [4.2 Sick leave](#42-sick-leave). In [4.2 Sick leave] alone, the label is a name too.
type LabelNumber { token: Token, id: SectionId, is_name: Bool }

// One of the places with a name or an id, and a slot for each number in that.
type NumberedName { span: Span, slots: List<Slot> }

fn Source.passage(self, span: Span, first_line: Size, heading_slots: [Slot]) -> Passage {
  claim span.end <= @text.size and result.bytes == @text[span.start..span.end]

  @scanned(@text[span.start..span.end], span.start, first_line, heading_slots)
}

// `start` is where the bytes are in the file.
fn Source.scanned(
  self,
  bytes: [u8],
  start: Size,
  first_line: Size,
  heading_slots: [Slot],
) -> Passage {
  claim result.bytes == bytes

  scan = @scan(bytes, start, first_line)
  (labels, section_links) = (@label_numbers(scan), scan.section_links())
  prose = @prose_slots(scan)

  // A number may be found in several ways. It means what the first of these makes of it.
  var slots = first_for_each_number([
    @slots_in_headings(scan, heading_slots),
    scan.inner_links.flat_map(link => link.slots()),
    scan.repaired_labels(labels, prose),
    prose.in_names,
    prose.in_sentences,
    scan.doubtful_labels(labels),
    scan.numbered_names.flat_map(name => name.slots),
    scan.marked_labels(section_links),
  ])

  // The anchors above a section's heading aren't prose.
  if heading_slots.first() is some(marks) {
    slots.retain(slot => start + slot.span.start >= marks.span.start)
  }

  @mark_those_inside(scan, edit slots)
  Passage {
    bytes: copy bytes,
    first_line,
    slots,
    heading_links: scan.inner_links.filter_map(link => scan.heading_link(link)),
    section_links,
    numbered_names: scan.numbered_names.map(name => name.span),
    name_uses: @name_uses(scan),
  }
}

// Puts the slots in order, and keeps the first of those that begin at the same place.
fn first_for_each_number(readings: [[Slot]]) -> List<Slot> {
  var slots = List<Slot>()
  for reading in readings { slots.extend(reading) }
  slots.sort_by_int(slot => slot.span.start)
  slots.dedup_by(slot => slot.span.start)
  slots
}

fn Source.scan(self, bytes: [u8], start: Size, first_line: Size) -> Scan {
  plain = with_stars(with_nbsp(bytes))
  all_tokens = tokens.split(plain, first_line)
  mentions = references.find(plain, all_tokens)
  (links, named_links) = (hyperlinks.find(plain), @names.links_in(bytes))
  inner_links = links.filter_map(link => @link_by_address(plain, start, all_tokens, link))
    + named_links.filter_map(link => @link_by_name(link))
  numbered_names = named_links.filter_map(
    link => numbered_name(link.name, link.definition.position, tokens.within(all_tokens, link.name))
  ) + @numbered_ids(plain, all_tokens, inner_links)
  Scan {
    start,
    first_line,
    line_breaks: plain.find_all_bytes("\n"),
    bytes: plain,
    tokens: all_tokens,
    mentions,
    links,
    named_links,
    inner_links,
    name_ids: Map.of(numbered_names.flat_map(name => name.slots), slot => (slot.span, slot.id)),
    numbered_names,
  }
}

// The spans of `heading_slots` count from the start of the file.
fn Source.slots_in_headings(self, scan: Scan, heading_slots: [Slot]) -> List<Slot> {
  whole = Span { start: scan.start, end: scan.start + scan.bytes.size }

  // These keep the 1.5 of "### Section 1.5" from being read as a reference.
  set_aside = @dates_and_quantities_in(whole).map(number => Slot {
    span: number.span,
    line: number.line,
    role: if number.is_date { :heading_date } else { :heading_quantity },
  })

  (heading_slots + set_aside).map(slot => Slot {
    ..slot,
    span: Span { start: slot.span.start - scan.start, end: slot.span.end - scan.start },
  })
}

// A number that's doubtful in one place with a name may not look like a section's in another.
fn numbered_name(span: Span, definition: Size, words: [Token]) -> NumberedName? {
  var slots = List<Slot>()
  for token in words {
    if token.kind is not :number { continue }
    id: NumberId = :in_name(definition, slots.size)
    slots.push(Slot { span: token.span, line: token.line, role: :plain, id })
  }

  if slots.is_empty() { none } else { NumberedName { span, slots } }
}

// An id such as {#rule-4.2} is a name too, which the links to it have in their addresses.
fn Source.numbered_ids(
  self,
  bytes: [u8],
  all_tokens: [Token],
  links: [InnerLink],
) -> List<NumberedName> {
  in_ids = verbatim.ids(bytes).filter_map(id => {
    words = without_escapes(bytes, tokens.within(all_tokens, id))
    numbered_name(id, try @names.find_id(bytes[id.start..id.end]), words)
  })

  in_ids + links.filter_map(link => {
    :by_address(address) = link.route else return none
    :id(definition) = link.resolution.referent else return none
    if link.resolution.is_marked { return none }

    start = address.fragment.start
    words = tokens.split(bytes[start..address.fragment.end], address.line).map(token => Token {
      ..token,
      span: Span { start: start + token.span.start, end: start + token.span.end },
    })

    numbered_name(address.fragment, definition, without_escapes(bytes, words))
  })
}

// Leaves out the digits of an escape such as %20.
fn without_escapes(bytes: [u8], words: [Token]) -> List<Token> {
  words.filter(token => bytes.get(token.span.start - 1) != '%')
}

// The ??4.2 of [??4.2 Sick leave](#??42-sick-leave) is settled with its link.
fn Scan.marked_labels(self, links: [SectionLink]) -> List<Slot> {
  links.filter_map(link => {
    label = try link.label
    first = tokens.within(@tokens, label.span)[0]
    if link.section is not none or not @bytes[first.span.start..].starts_with(broken_mark) {
      return none
    }

    Slot { span: first.span, line: first.line, role: :plain, id: link.id }
  })
}

// What the wording makes of the numbers in each link's name by itself, and in the whole passage.
type ProseSlots { in_names: List<Slot>, in_sentences: List<Slot> }

fn Source.prose_slots(self, scan: Scan) -> ProseSlots {
  bytes = scan.bytes
  var in_names = List<Slot>(), doubted = List<Span>()

  // A number in a link to another file is likely one of that file's.
  for link in scan.links {
    if @index.fragment_of(bytes, link.address) is none
        and not hyperlinks.is_picture(bytes, link.label) {
      doubted.push(Span { start: link.label.start, end: max(link.label.end, link.target.end) })
    }
  }

  // A name has to match its definition's, so it's never changed for the words around it.
  for link in scan.named_links {
    leads_elsewhere =
      link.definition.address is some(address) and @index.fragment_of(@text, address) is none
    has_their_label = leads_elsewhere and not hyperlinks.is_picture(bytes, link.label)
    doubted.push(
      if has_their_label { Span { start: link.label.start, end: link.name.end } } else { link.name }
    )
    if not leads_elsewhere {
      words = tokens.within(scan.tokens, link.name)
      in_names.append(@slots_of(scan, references.find(bytes, words)))
    }
  }

  doubted.sort_by_int(span => span.start)
  not_prose = verbatim.find(bytes)
  mentions = scan.mentions.map(mention => {
    if is_in_any(doubted, mention.span.start) or is_in_any(not_prose, mention.span.start) {
      Mention { ..mention, reading: :doubtful }
    } else {
      mention
    }
  })

  ProseSlots { in_names, in_sentences: @slots_of(scan, mentions) }
}

// Lists each number that begins a link's label and is that of the section that the link leads to.
fn Source.label_numbers(self, scan: Scan) -> List<LabelNumber> {
  scan.inner_links.filter_map(link => {
    // The label of a definition is its name, and is listed as that.
    if link.is_definition and link.route is :by_address(_) { return none }
    token = try tokens.within(scan.tokens, link.label).first_where(first => first.kind is not :bold)
    if token.kind is not :number { return none }
    written = normalize(excerpt(scan.bytes, token.span))
    id = try link.resolution.namesakes.first_where(named => {
      own = normalize(excerpt(@text, @found.headings[named].number))
      own == written or own == "{written}.0"
    })

    LabelNumber { token, id, is_name: link.route is :by_name(name) and name == link.label }
  })
}

// A label's number follows its link, whatever the prose makes of it, though it may end a range.
fn Scan.repaired_labels(self, labels: [LabelNumber], prose: ProseSlots) -> List<Slot> {
  range_ends = Map.of(
    (prose.in_names + prose.in_sentences).filter(slot => slot.range_start is not none),
    slot => (slot.span, slot),
  )
  labels.filter(label => not label.is_name).map(label => {
    span = label.token.span
    Slot {
      ..@slot(span, label.token.line, :reference(Reference { target: label.id })),
      range_start: range_ends.get(span)?.range_start,
      range: range_ends.get(span)?.range.map(range => Range(range.first, label.id)),
    }
  })
}

// A label that's also a name has to match its definition's, so it can't just follow its link.
fn Scan.doubtful_labels(self, labels: [LabelNumber]) -> List<Slot> {
  labels
    .filter(label => label.is_name)
    .map(label => @slot(label.token.span, label.token.line, :doubtful(label.id, none)))
}

fn Source.slots_of(self, scan: Scan, mentions: [Mention]) -> List<Slot> {
  mentions.filter_map(mention => {
    var slot = scan.slot(mention.span, mention.line, try @role_of(scan, mention))
    start = mention.range_start else return slot
    slot.range_start = start.span.start
    if start.is_sure and slot.role is :reference(last) {
      slot.range = @find(excerpt(scan.bytes, start.span)).map(first => Range(first, last.target))
    }

    slot
  })
}

// Returns none for a doubtful number that no section has.
fn Source.role_of(self, scan: Scan, mention: Mention) -> Role? {
  bytes = scan.bytes
  number = excerpt(bytes, mention.span)
  counted_in = mention.counted_in(bytes)
  target = @find_in_chapter(bytes, number, counted_in) else @find(number)
  match (mention.reading, target) {
    (:doubtful, _) => :doubtful(try target, counted_in.map(span => @chapter(scan, span)))
    (_, none) => :dangling
    (:reference, some(id)) => :reference(Reference { target: id })
  }
}

fn Source.chapter(self, scan: Scan, number: Span) -> Chapter {
  Chapter { id: scan.id_of(number), section: @find(excerpt(scan.bytes, number)) }
}

// Sets each slot's `was_inside`. That goes by the sentence, even in a link's label or name.
fn Source.mark_those_inside(self, scan: Scan, edit slots: List<Slot>) {
  for mention in scan.mentions {
    chapter = @chapter(scan, mention.chapter else continue)
    at = slots.partition_point(slot => slot.span.start < mention.span.start)
    edit slot = slots.get(at) else continue
    if slot.span == mention.span
        and slot.role.section() is some(id)
        and chapter.section is some(outer)
        and @numbering.is_inside(id, outer) {
      slot.was_inside = chapter
    }
  }
}

fn Source.find_in_chapter(self, bytes: [u8], number: Str, chapter: Span?) -> SectionId? {
  @find("{excerpt(bytes, try chapter).trim_suffix(".0")}.{number}")
}
