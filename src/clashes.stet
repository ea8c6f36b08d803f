// Keeps a choice from making two links' names alike. Only the first definition of a name counts, so
// the other's links would lead somewhere else.
import ./document { Document, Home }
import ./markdown { Span }
import ./names
import ./numbering { Numbering }
import ./outline { SectionId }
import ./passage { NumberId, Passage, Slot }
import ./tokens { broken_mark }

// A place with a name. `section` is where its link leads, if that's to a section's heading.
data Use { numbers: List<Slot>, section: SectionId? }

// Returns the numbers that have to be kept as they were, behind ??.
pub fn find(document: Document, numbering: Numbering) -> Set<NumberId> {
  var held = Set<NumberId>()
  homes = document.homes().filter(home => remains(home, numbering))
  if not homes.any(home => has_settled_name(document.passage(home))) { return held }

  var by_name = Map<Text, List<Use>>()
  for home in homes {
    passage = document.passage(home)
    sections = Map.of(passage.section_links, link => (link.words.end, link.section))
    for name in passage.numbered_names {
      use = Use { numbers: copy passage.slots_in(name), section: sections.get(name.end) else none }
      by_name.get_or_insert(written_name(passage, name, numbering), []).push(use)
    }
  }

  for _, uses in by_name { held.extend(to_hold(uses)) }
  held
}

fn remains(home: Home, numbering: Numbering) -> Bool {
  if home is :section(id) { numbering.position(id) is not none } else { true }
}

fn has_settled_name(passage: Passage) -> Bool {
  passage.numbered_names.any(name => passage.slots_in(name).any(slot => slot.role.is_settled()))
}

// Returns a name as it's compared, if nothing in it is held.
fn written_name(passage: Passage, name: Span, numbering: Numbering) -> Text {
  var written = List<u8>(), done = name.start
  for slot in passage.slots_in(name) {
    was = passage.original(slot).utf8_lossy()
    written.extend(passage.bytes[done..slot.span.start])
    written.extend(match slot.role {
      :reference(reference) => reference.number(numbering) else broken_mark + was
      // It gets its mark before it could be like any section's number.
      :dangling => broken_mark + was
      else => was
    })

    done = slot.span.end
  }

  written.extend(passage.bytes[done..name.end])
  names.key(written, Span { start: 0, end: written.size })
}

// `uses` would all be written alike. That does no harm if they all lead to the same place.
fn to_hold(uses: [Use]) -> List<NumberId> {
  first = uses[0]
  is_one_name = uses.all(use => use.numbers.first()?.id == first.numbers.first()?.id)
  is_one_section = first.section is not none and uses.all(use => use.section == first.section)
  numbers = uses.flat_map(use => use.numbers)
  if is_one_name or is_one_section or not numbers.any(slot => slot.role.is_settled()) { return [] }

  // A dismissed number is kept as it's written, so then the other name has to give way.
  references = numbers.filter(slot => slot.role is :reference(_))
  settled = references.filter(slot => slot.role.is_settled())
  (if settled.is_empty() { references } else { settled }).map(slot => slot.id)
}
