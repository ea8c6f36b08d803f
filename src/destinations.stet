// Follows the links of the saved text as a renderer would, to see that a new title loses none. Ids
// and titles, unlike headings' anchors, have no -1 to tell two apart.
import ./anchors
import ./document { Document, Home }
import ./hyperlinks
import ./markdown { Heading, Span, excerpt }
import ./names
import ./outline { Outline, SectionId }
import ./rewrite
import ./slugs

// Where a link takes a reader: a passage, and how many of its headings have begun.
type Landing = (Home, Size)

// Every place that a renderer might take a link to.
data Destination { address: Text, landings: List<Landing>, is_by_id: Bool, is_by_anchor: Bool }

// A link is known by its passage, and by how many come before it there.
pub type Destinations { by_link: Map<(Home, Size), Destination> }

// What the saved text's links can name.
type Targets {
  ids: Map<List<u8>, List<Landing>> = Map(),
  anchors: Map<List<u8>, Landing> = Map(),
  repeats: Map<Text, Size> = Map(),
  titles: Map<Text, List<Landing>> = Map(),
}

// It leaves out the links in the heading of the section that's being retitled.
pub fn Destinations.new(document: Document, outline: Outline, retitled: SectionId) -> Destinations {
  var targets = Targets {}, found = List<((Home, Size), Text, List<u8>)>()
  for (home, text) in rewrite.written_passages(document, outline) {
    structure = markdown.passage_structure(text)
    for at, heading in structure.headings { targets.add_heading(text, heading, (home, at + 1)) }
    for id in names.own_ids(text, structure) {
      begun = structure.headings.partition_point(heading => heading.start <= id.start)
      targets.ids.get_or_insert(text[id.start..id.end], []).push((home, begun))
    }

    start = if home == :section(retitled) { structure.headings[0].title.end } else { 0 }
    links = hyperlinks.find(text).filter(link => link.address.start >= start)
    for at, link in links {
      fragment = document.index.fragment_of(text, link.address) else continue
      if structure.is_in_block(link.address.start) { continue }
      found.push(((home, at), excerpt(text, link.address), fragment.percent_decode_lenient()))
    }
  }

  Destinations {
    by_link: Map.of(found, ((link, address, fragment)) => (link, targets.find(address, fragment))),
  }
}

fn Targets.add_heading(edit self, text: [u8], heading: Heading, landing: Landing) {
  slug = slugs.of_heading(text[heading.marks.end..heading.title.end])
  edit earlier = @repeats.get_or_insert(slug, 0)
  anchor = if earlier == 0 { slug } else { "{slug}-{earlier}" }
  earlier += 1
  @anchors[anchor.bytes.percent_decode_lenient()] = landing
  if heading.number is none { return }

  title = text[heading.title.start..heading.title.end]
  for key in [anchors.key(title), anchors.key(slugs.of_heading(title).percent_decode_lenient())] {
    if not key.is_empty() { @titles.get_or_insert(key, []).push_unique(landing) }
  }
}

fn Targets.find(self, address: Str, fragment: [u8]) -> Destination {
  var landings: List<Landing> = @ids.get(fragment) else []
  anchored = @anchors.get(fragment)
  is_by_anchor = landings.is_empty() and anchored is not none
  if anchored is some(landing) { landings.push(landing) }
  if landings.is_empty() { landings = @titles.get(anchors.key(fragment)) else [] }
  Destination { address, landings, is_by_id: @ids.has(fragment), is_by_anchor }
}

// Returns the address of a link that will lead nowhere, or may lead elsewhere. Those in `broken`
// have a warning already, and lead somewhere only by chance.
pub fn Destinations.lost_in(self, later: Destinations, broken: Set<Text>) -> Text? {
  for link, was in @by_link {
    if was.landings.is_empty() or broken.has(was.address) { continue }
    now = later.by_link.get(link) else return was.address

    // A link to an id keeps its address, so the next move would part it from an anchor like that.
    if was.is_by_id and now.is_by_anchor { return was.address }

    // Recounting a -1 may bring a link back to a heading that it was missing.
    if was.is_by_anchor and now.is_by_anchor { continue }
    if now.landings.is_empty() or not now.landings.all(landing => was.landings.has(landing)) {
      return was.address
    }
  }

  none
}
