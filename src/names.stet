// What a link can lead to with no section's number: a definition such as [r]: form.pdf, a footnote,
// or an id such as <a id="pay">. Those in code and comments don't count.
import unicode
import ./anchors
import ./hyperlinks
import ./markdown { Span, Structure, excerpt, is_in_any }
import ./verbatim

// Its positions count from the start of the file. A footnote has no address.
pub data Definition { position: Size, address: Span? }

pub type Names {
  definitions: Map<Text, Definition> = Map(),
  ids: Map<List<u8>, Size> = Map(),
  // Some renderers leave the number out of a heading's anchor. These are by `anchors.key`.
  titles: Map<Text, Size> = Map(),
}

// [label][name], or [name] or [^name], which is its own label, or the start of a definition.
pub data NamedLink { label: Span, name: Span, definition: Definition, defines: Bool }

// Where a name is given twice, the first counts.
pub fn Names.new(text: [u8], structure: Structure) -> Names {
  var names = Names {}
  for link in hyperlinks.find(text) {
    if link.form is :definition { names.define(text, structure, link.label, link.address) }
  }

  for name in hyperlinks.brackets(text) {
    if text[name.start] == '^' and hyperlinks.begins_definition(text, name) {
      names.define(text, structure, name, none)
    }
  }

  for id in own_ids(text, structure) {
    _ = names.ids.get_or_insert(text[id.start..id.end], id.start)
  }

  for heading in structure.headings {
    if heading.number is none { continue }
    title = anchors.key(text[heading.title.start..heading.title.end])
    _ = names.titles.get_or_insert(title, heading.title.start)
  }

  names
}

// An id comes before a heading's anchor, so one that's only quoted would take a heading's links.
pub fn own_ids(text: [u8], structure: Structure) -> List<Span> {
  quoted = markdown.inline_blocks(text)
  verbatim.ids(text)
    .filter(id => not structure.is_in_block(id.start) and not is_in_any(quoted, id.start))
}

fn Names.define(edit self, text: [u8], structure: Structure, name: Span, address: Span?) {
  if structure.is_in_block(name.start) { return }
  _ = @definitions.get_or_insert(key(text, name), Definition { position: name.start, address })
}

// Markdown compares names without their case, and takes any run of spaces for one.
pub fn key(text: [u8], name: Span) -> Text {
  unicode.lower(excerpt(text, name)).words().list().join(" ")
}

// These two return a position in the file. `fragment` is what follows a link's #.
pub fn Names.find_id(self, fragment: [u8]) -> Size? {
  try (@ids.get(fragment) else @ids.get(fragment.percent_decode_lenient()))
}

pub fn Names.find_title(self, fragment: [u8]) -> Size? {
  try @titles.get(anchors.key(fragment.percent_decode_lenient()))
}

// Lists in order the brackets of a passage that have a name that's defined.
pub fn Names.links_in(self, passage: [u8]) -> List<NamedLink> {
  var found = List<NamedLink>(), previous: Span? = none
  for name in hyperlinks.brackets(passage) {
    if @definitions.get(key(passage, name)) is some(definition) {
      // In [a][b][c], b is the name of one link, and so it isn't the label of another.
      follows_name = found.last() is some(last) and last.name == previous and last.label != previous
      var label = name
      if previous is some(before)
          and not follows_name
          and before.end + 2 == name.start
          and definition.address is not none {
        label = before
        if found.last()?.name == before and passage[before.start] != '^' { _ = found.pop() }
      }

      found.push(NamedLink {
        label,
        name,
        definition,
        defines: hyperlinks.begins_definition(passage, name),
      })
    }

    previous = name
  }

  found
}
