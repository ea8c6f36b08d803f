// Puts Markdown's spelling in the place of HTML's, in a copy of a text that's only for reading.
// Each replacement has the size of what it replaces, so a span in the copy is one in the original.
import ./references
import ./tags
import ./tokens

const emphasis_tags = ["b", "i", "em", "strong"]
const letters = ascii_set_where(c => c.is_letter())

pub fn with_nbsp(text: [u8]) -> List<u8> {
  claim result.size == text.size

  var plain = copy text
  for start in text.find_all_bytes("&#") {
    if ["&#160;", "&#xA0;"].any(entity => text[start..].starts_with_no_case_ascii(entity)) {
      for at, byte in "&nbsp;".bytes { plain[start + at] = byte }
    }
  }

  plain
}

// Writes a tag such as <b> or </em> as stars.
pub fn with_stars(text: [u8]) -> List<u8> {
  claim result.size == text.size

  var plain = copy text
  for start in text.find_all_bytes("<") {
    size = emphasis_tag_size(text[start..]) else continue
    for at in start..start + size { plain[at] = '*' }
  }

  plain
}

fn emphasis_tag_size(text: [u8]) -> Size? {
  name_start = if text.starts_with("</") { 2 } else { 1 }
  name_end = text.skip(name_start, letters)
  is_emphasis = emphasis_tags.any(name => text[name_start..name_end].equals_no_case_ascii(name))
  if not is_emphasis { return none }
  if text.get(name_end) == '>' { return name_end + 1 }
  if text.get(name_end) is not some(' ' | '\t') { return none }

  // Stars mustn't hide a line break, or a reference in an attribute.
  tag = text.first_items(tags.past_attributes(text, name_end) + 1)
  is_plain = not tag.has('\n') and references.find(tag, tokens.split(tag, 0)).is_empty()
  if tag.ends_with(">") and is_plain { tag.size } else { none }
}
