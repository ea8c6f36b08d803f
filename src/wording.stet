// Puts warnings and places into words, with the numbers that the sections have now.
import ./document { Document, Home, Spot }
import ./editor { Editor }
import ./findings { Finding }
import ./outline { SectionId }
import ./warnings { Warning }

// How many bytes are quoted on each side of a spot.
const quote_reach = 32

// The rest are only counted, to leave room on the screen for what refers to the section.
const max_quoted_headings = 3

pub fn warning(editor: Editor, found: Warning) -> Text {
  problem = match found.problem {
    :used_early(term, definition) =>
      "\"{term}\" is now used ahead of its definition in {home(editor, definition)}"
    :was_used_early(term, definition) =>
      "\"{term}\" was already used ahead of its definition in {home(editor, definition)}"
    :definition_deleted(term) => "\"{term}\" is used, but its definition is deleted"
    :target_deleted(id) => "refers to the deleted {old_name(editor.document.value, id)}"
    :name_deleted(name) => "links to {name}, which is deleted"
    :range_changed => "a range no longer covers the same sections"
    :anchor_shared => "a link misses its heading, since headings with one anchor go by their order"
    :old_title(id) if editor.document.sections[id].is_retitled() =>
      "a link leads to {home(editor, :section(id))}, but its label has an old title"
    :old_title(id) =>
      "a link now leads to {home(editor, :section(id))}, but its label has the old section's title"
    :written_whole(id) => "a number is written whole, since {home(editor, :section(id))} isn't directly in the chapter that's named"
    :left_chapter(id, chapter) => "{home(editor, :section(id))} is no longer in {home(editor, :section(chapter))}, which a reference names as its chapter"
    :name_clash(id) => "a link's name is kept behind ??, since with the number of {home(editor, :section(id))} it would be another's"
    :left_alone(id) =>
      "a number is left as it is, but may mean the old {old_name(editor.document.value, id)}"
    :dangling => "refers to a section that doesn't exist"
    :unknown_name(name) => "links to {name}, which wasn't found, so the link is left as it is"
    :shared_number(id) =>
      "refers to a number that was used twice, and is tied to {home(editor, :section(id))}"
    :loose_heading => "has an unnumbered heading, which goes wherever this section goes"
    :heading_quantity => "a heading is taken for unnumbered, as its number and marks don't fit here"
  }

  "{home(editor, found.spot.home)}: {problem}"
}

// Says how a place depends on a section that's about to be deleted.
pub fn referrer(editor: Editor, finding: Finding) -> Text {
  relation = match finding.kind {
    :reference | :doubtful if finding.range is not none => "refers to a range that includes it"
    :reference => "refers to {home(editor, finding.target)}"
    :doubtful => "has a number that may mean {home(editor, finding.target)}"
    :term_use(term) => "uses \"{term}\", which is defined in {home(editor, finding.target)}"
    :name_use(name) => "links to {name}, which is in {home(editor, finding.target)}"
    :dangling | :unknown_name(_) | :lost_term(_) | :heading_quantity =>
      panic("a dangling reference points at no other section")
  }

  "{home(editor, finding.spot.home)}: {relation}"
}

// Says how much would go with the selected section, since the outline doesn't show it all.
pub fn branch_contents(editor: Editor) -> Text {
  entries = editor.outline.entries[editor.selected..editor.outline.branch_end(editor.selected)]
  var line_count = 0, loose_headings = List<Spot>()
  for entry in entries {
    section = editor.document.sections[entry.id]
    line_count += section.passage.bytes.lines().size
    loose_headings.append(section.loose_headings.map(loose => loose.spot))
  }

  var loose = ""
  for spot in loose_headings.first_items(max_quoted_headings) {
    loose.add("\nThe unnumbered heading at {quote(editor.document.value, spot)} goes too.")
  }

  others = loose_headings.size - max_quoted_headings
  if others > 0 {
    loose.add("\n{others.with_noun("other goes", "others go")} as well.")
  }

  "It has {line_count.with_noun("line", "lines")}, with {(entries.size - 1).with_noun("subsection", "subsections")}.{loose}"
}

// Names a passage that hasn't been deleted.
pub fn home(editor: Editor, place: Home) -> Text {
  match place {
    :front => "the front matter"
    :back => "the back matter"
    :section(id) =>
      "§{editor.numbering.number(id) else panic("a deleted section has only its old name")}"
  }
}

fn old_name(document: Document, id: SectionId) -> Text {
  "{document.sections[id].old_number} {document.sections[id].title}"
}

// Quotes the words around a spot, as they are in the original file if it has them.
pub fn quote(document: Document, spot: Spot) -> Text {
  parts = quote_parts(document, spot)
  parts.before + parts.number + parts.after
}

// `number` is empty if the spot isn't a section's number.
pub data Quote { before: Text, number: Text, after: Text }

pub fn quote_parts(document: Document, spot: Spot) -> Quote {
  in_file = document.in_file(spot)
  (bytes, offset) = in_file else (document.passage(spot.home).bytes[..], spot.offset)
  before = bytes[..offset].last_items(quote_reach)
  after = bytes[offset..].first_items(quote_reach)

  // Each side stops at the end of the line, or else at a whole word if there is one.
  start = match before.find_last('\n') {
    some(at) => before[at + 1..].utf8_lossy()
    none if before.size == offset => before.utf8_lossy()
    none => "…{(before.cut(' ').1 else before).utf8_lossy()}"
  }

  end = match after.find('\n') {
    some(at) => after[..at].utf8_lossy()
    none if offset + after.size == bytes.size => after.utf8_lossy()
    none => "{after.cut_last(' ').0.trim_partial_char().utf8_lossy()}…"
  }

  words = (start + end).trim()
  lead = words.first_bytes(start.trim_start().size)
  rest = words[lead.size..]
  number = rest.first_bytes(document.passage(spot.home).slot_at(spot.offset)?.span.size() else 0)
  source = if in_file is none { ", with its new title" } else { "" }
  Quote { before: "line {spot.line}{source}: {lead}", number, after: rest[number.size..] }
}
