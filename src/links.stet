// Everything in the text that depends on where another part of it is.
import ./document { Document, Home, Spot }
import ./outline { Entry, Outline, SectionId }
import ./passage { Role, Slot }
import ./terms

pub type Kind =
  | reference
  // It runs from this section to the link's target, as in "sections 2 to 4".
  | range_from(SectionId)
  // A number that may or may not mean the target.
  | doubtful
  // A use of this term, which the target defines.
  | term_use(Text)
  // A reference to a number that no section had. Its target is the passage that it's in.
  | dangling

pub data Link { spot: Spot, kind: Kind, target: Home }

// Lists the links in the order of the original file.
pub fn find(document: Document) -> List<Link> {
  var links = List<Link>()
  for home in document.homes() {
    slots = document.passage(home).slots
    for at, slot in slots {
      spot = Spot { home, line: slot.line, offset: slot.span.start }
      link = link_at(spot, slot.role) else continue
      if not repeats_label(slots, at) { links.push(link) }
    }
  }

  for term in terms.find(document) {
    for spot in term.uses {
      links.push(Link { spot, kind: :term_use(term.name), target: term.definition.home })
    }
  }

  links.sort_by_int(link => link.spot.line)
  links
}

// An anchor and a reference to the same section in its label are one reference to the writer.
fn repeats_label(slots: [Slot], at: Size) -> Bool {
  :anchor(target, label) = slots[at].role else return false
  [at - 1, at + 1].any(beside => {
    slots.get(beside) is some(slot)
      and label.has(slot.span.start)
      and slot.role is :reference(reference)
      and reference.target == target
  })
}

fn link_at(spot: Spot, role: Role) -> Link? {
  match role {
    :marks | :heading_number(_) => none
    :reference(reference) => {
      kind: Kind = if reference.range_start is some(first) and first < reference.target {
        :range_from(first)
      } else {
        :reference
      }

      Link { spot, kind, target: :section(reference.target) }
    }
    :anchor(id, _) => Link { spot, kind: :reference, target: :section(id) }
    :doubtful(id) => Link { spot, kind: :doubtful, target: :section(id) }
    :dangling => Link { spot, kind: :dangling, target: spot.home }
  }
}

// Returns the links that would be left behind, pointing at the section at `start` or into its
// subsections, if it were deleted.
pub fn referrers(links: [Link], outline: Outline, start: Size) -> List<Link> {
  require start < outline.entries.size
  spec kept = outline.entries[..start] + outline.entries[outline.branch_end(start)..]
  spec deleted = outline.entries[start..outline.branch_end(start)]
  claim every link in links {
    result.has(link)
      == (is_among(link.spot.home, kept) and deleted.any(entry => points_at(link, entry.id)))
  }

  remaining = Set.of(outline.without(start).entries.map(entry => entry.id))
  branch = Set.of(outline.entries[start..outline.branch_end(start)].map(entry => entry.id))
  links.filter(link => {
    remains = if link.spot.home is :section(id) { remaining.has(id) } else { true }
    remains and points_into(link, branch)
  })
}

fn points_into(link: Link, sections: Set<SectionId>) -> Bool {
  claim result == any id in sections { points_at(link, id) }

  :section(target) = link.target else return false
  :range_from(first) = link.kind else return sections.has(target)
  for id in first..target {
    invariant every other in sections { not first <= other < id }

    if sections.has(id) { return true }
  }

  sections.has(target)
}

spec fn points_at(link: Link, id: SectionId) -> Bool {
  link.target is :section(target)
    and (id == target or (link.kind is :range_from(first) and first <= id < target))
}

// The front and the back are in every outline.
spec fn is_among(home: Home, entries: [Entry]) -> Bool {
  if home is :section(id) { entries.any(entry => entry.id == id) } else { true }
}
