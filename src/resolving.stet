// Works out where each link within the text leads, and what a passage has to keep of that.
part of document

// What a link's fragment names, which is all that follows its #. Positions are in the file.
type Referent = id(position: Size) | anchor(Target) | title(position: Size) | nothing

type Resolution {
  referent: Referent,
  // The heading's anchor that the fragment is spelled like, even if an id comes first.
  anchor: Target?,
  // The sections that it's spelled after, the likelier first.
  namesakes: List<SectionId>,
  // A deletion in an earlier session has put ?? in front of it, as in #??42-sick-leave. It then
  // leads nowhere, whatever it names, and `lost_title` has its words.
  is_marked: Bool,
  lost_title: Text,
}

// An id comes first, then a heading's anchor, and then a numbered heading's title alone.
fn Source.resolve(self, fragment: [u8]) -> Resolution {
  anchor = @index.find(fragment)
  referent: Referent = if @names.find_id(fragment) is some(position) {
    :id(position)
  } else if anchor is some(target) {
    :anchor(target)
  } else if @names.find_title(fragment) is some(position) {
    :title(position)
  } else {
    :nothing
  }

  var namesakes = List<SectionId>()
  if referent is :id(position) and @namesake_of_id(fragment, position) is some(id) {
    namesakes.push(id)
  }

  if anchor is some(target) and @index.anchors[target.anchor].section() is some(id) {
    namesakes.push(id)
  }

  Resolution {
    referent,
    anchor,
    namesakes,
    is_marked: fragment.starts_with(broken_mark),
    lost_title: anchors.lost_title(fragment),
  }
}

// An id in or above a section's heading keeps its spelling when the heading gets another number.
fn Source.namesake_of_id(self, id: [u8], position: Size) -> SectionId? {
  :section(section) = @home_at(position) else return none
  heading = @found.headings[section].heading
  words = @text[heading.marks.end..heading.title.end]
  if position < heading.title.end and anchors.is_named_after(id, words) { section } else { none }
}

fn Resolution.is_to_id(self) -> Bool { @referent is :id(_) and not @is_marked }

// A link within the text. Its spans count from the start of its passage.
type InnerLink {
  // It's where the address is in the file, so all the links by one name have the same.
  id: NumberId,
  label: Span,
  is_definition: Bool,
  route: Route,
  resolution: Resolution,
}

type Route = by_address(Address) | by_name(Span)

// `slots` has the numbers in the fragment that change along with a heading's.
type Address { span: Span, fragment: Span, line: Size, slots: List<Slot> }

// `start` is where the bytes are in the file. It returns none for a link to another file.
fn Source.link_by_address(
  self,
  bytes: [u8],
  start: Size,
  all_tokens: [Token],
  link: Hyperlink,
) -> InnerLink? {
  fragment = try @index.fragment_of(bytes, link.address)
  resolution = @resolve(fragment)
  id: NumberId = :at(start + link.address.start)
  span = Span { start: link.address.end - fragment.size, end: link.address.end }
  line = tokens.line_at(all_tokens, link.address.start)
  slots = @fragment_numbers(fragment, resolution, id, link.label).map(number => Slot {
    span: Span { start: span.start + number.span.start, end: span.start + number.span.end },
    line,
    role: number.role,
    id: number.id,
  })

  InnerLink {
    id,
    label: link.label,
    is_definition: link.form is :definition,
    route: :by_address(Address { span: link.address, fragment: span, line, slots }),
    resolution,
  }
}

// It returns none for a footnote, and for a link to another file.
fn Source.link_by_name(self, link: NamedLink) -> InnerLink? {
  address = try link.definition.address
  InnerLink {
    id: :at(address.start),
    label: link.label,
    is_definition: link.defines,
    route: :by_name(link.name),
    resolution: @resolve(try @index.fragment_of(@text, address)),
  }
}

// Its span counts from the start of the fragment.
type FragmentNumber { span: Span, role: Role, id: NumberId }

// The section's own number has its link's id. Any other has the one that it has in the heading.
fn Source.fragment_numbers(
  self,
  fragment: [u8],
  resolution: Resolution,
  link_id: NumberId,
  label: Span,
) -> List<FragmentNumber> {
  var found = List<FragmentNumber>()
  if resolution.is_marked {
    span = Span { start: 0, end: anchors.marked_number_size(fragment) }
    found.push(FragmentNumber { span, role: :dangling, id: link_id })
  } else if resolution.referent is :anchor(target) {
    for number in @index.anchors[target.anchor].numbers {
      found.push(FragmentNumber {
        span: number.span_in(fragment) else break,
        role: match number.reference() {
          some(reference) => :anchor(reference, label)
          none => :echo(none, label)
        },
        id: if number.role is :heading_number(_) { link_id } else { number.id },
      })
    }
  }

  // A link by a heading's title alone is never repaired, but it changes with a settled number.
  if resolution.referent is :title(position) {
    for number in @index.numbers_in_title(position) {
      span = number.span_in(fragment) else continue
      role: Role = :echo(number.reference()?.target, label)
      found.push(FragmentNumber { span, role, id: number.id })
    }
  }

  found
}

fn InnerLink.slots(self) -> List<Slot> {
  if @route is :by_address(address) { address.slots } else { [] }
}

fn Scan.heading_link(self, link: InnerLink) -> HeadingLink? {
  :by_address(address) = link.route else return none
  if link.resolution.is_to_id() { return none }
  target = try link.resolution.anchor
  fragment = @bytes[address.fragment.start..address.fragment.end]
  name = if target.repeats is some(1..) { fragment.cut_last('-').0 } else { fragment }
  suffix = Span { start: address.fragment.start + name.size, end: address.fragment.end }
  HeadingLink { line: address.line, offset: address.span.start, target, suffix }
}

// Their order is that of their warnings: by an anchor, by an id, and then by a name.
fn Scan.section_links(self) -> List<SectionLink> {
  var by_anchor = List<SectionLink>(), by_id = List<SectionLink>(), by_name = List<SectionLink>()
  for link in @inner_links {
    found = @section_link(link) else continue
    match link.route {
      :by_name(_) => by_name.push(found)
      :by_address(_) if found.is_to_id => by_id.push(found)
      :by_address(_) => by_anchor.push(found)
    }
  }

  by_anchor + by_id + by_name
}

fn Scan.section_link(self, link: InnerLink) -> SectionLink? {
  resolution = link.resolution
  var found = SectionLink {
    id: link.id,
    section: if resolution.is_marked { none } else { try resolution.namesakes.first() },
    words: link.label,
    fragment: none,
    is_to_id: resolution.is_to_id(),
    label: if link.is_definition { none } else { @label_in(link.label) },
    lost_title: resolution.lost_title,
  }

  match link.route {
    :by_name(name) => found.words.end = name.end
    // No choice changes the address of a link to an id, and a definition has no label to change.
    :by_address(_) if found.is_to_id => if link.is_definition { return none }
    :by_address(address) => {
      has_own_number = address.slots.first()?.id == link.id
      if not has_own_number { return none }
      found.fragment = address.fragment
    }
  }

  found
}

fn Scan.label_in(self, span: Span) -> Label? {
  first = try tokens.within(@tokens, span).first_where(token => token.kind is :word | :number)
  Label { span: Span { start: first.span.start, end: span.end }, line: first.line }
}

// Any name that's defined counts here, even if it leads to another file.
fn Source.name_uses(self, scan: Scan) -> List<NameUse> {
  by_address = scan.inner_links.filter_map(link => @address_use(scan, link))
  by_name = scan.named_links.filter_map(link => {
    if link.defines { return none }
    brackets = Span { start: link.name.start - 1, end: link.name.end + 1 }
    scan.name_use(brackets, @home_at(link.definition.position))
  })

  var uses = by_address + by_name
  uses.retain(use => not @structure.is_in_block(scan.start + use.offset))
  uses
}

// Returns none for a link that's known by its section's number, or that needs nothing to lead to.
fn Source.address_use(self, scan: Scan, link: InnerLink) -> NameUse? {
  :by_address(address) = link.route else return none
  fragment = scan.bytes[address.fragment.start..address.fragment.end]
  is_top_of_page = fragment.is_empty() or fragment.equals_no_case_ascii("top")
  if is_top_of_page or link.resolution.is_marked { return none }

  match link.resolution.referent {
    :id(position) => {
      has_label = not link.is_definition and not link.resolution.namesakes.is_empty()
      label = if has_label { some(link.label) } else { none }
      NameUse { ..scan.name_use(address.span, @home_at(position)), label }
    }
    :anchor(target) => {
      anchor = @index.anchors[target.anchor]
      if anchor.number is none { scan.name_use(address.span, anchor.home) } else { none }
    }
    :title(position) => {
      home = @home_at(position)
      is_own = home is :section(id) and @found.headings[id].heading.title.start == position
      title = if is_own { some(address.fragment) } else { none }
      NameUse { ..scan.name_use(address.span, home), title }
    }
    :nothing => scan.name_use(address.span, none)
  }
}

fn Scan.name_use(self, name: Span, home: Home?) -> NameUse {
  NameUse {
    line: @first_line + @line_breaks.partition_point(at => at < name.start),
    offset: name.start,
    name: excerpt(@bytes, name).words().list().join(" "),
    home,
    title: none,
    label: none,
  }
}
