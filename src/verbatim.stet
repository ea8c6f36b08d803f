// Finds the ids and the pictures' addresses, which aren't prose though they're in no link's target.
import ./hyperlinks
import ./markdown { Span, end_of }
import ./tags { Wanted }

const id_attributes = [Wanted { attribute: "id" }, Wanted { attribute: "name", tag: "a" }]

const picture_attributes = [
  Wanted { attribute: "src" },
  Wanted { attribute: "srcset" },
  Wanted { attribute: "data-src" },
  Wanted { attribute: "data-srcset" },
  Wanted { attribute: "poster" },
  Wanted { attribute: "background" },
  Wanted { attribute: "data" },
  Wanted { attribute: "xlink:href" },
  Wanted { attribute: "href", tag: "image" },
]

// Lists them all in order. They don't overlap.
pub fn find(text: [u8]) -> List<Span> {
  pictures = tags.values(text, picture_attributes) + style_urls(text) + malformed_pictures(text)
  var found = List<Span>()
  for span in (ids(text) + pictures).sorted_by(each => each.start) {
    if found.last() is some(last) and span.start < last.end {
      found[found.size - 1].end = max(last.end, span.end)
    } else {
      found.push(span)
    }
  }

  found
}

// Lists the ids that the writer has given, as in <p id="pay">, <a name="pay"> or {#pay}.
pub fn ids(text: [u8]) -> List<Span> {
  var found = tags.values(text, id_attributes)
  for start in text.find_all_bytes("\{#") {
    found.push(Span { start: start + 2, end: end_of(text, start + 2, ascii_set(" \t\r\n\{}")) })
  }

  found
}

// Lists the addresses such as that in a style's url(a.png).
fn style_urls(text: [u8]) -> List<Span> {
  text.find_all_bytes("url(").map(opener => {
    start = opener + "url(".size
    is_quoted = text.get(start) is some('"' | '\'')
    if is_quoted and tags.attribute_value(text, start) is some((value, _)) { return value }
    Span { start, end: end_of(text, start, ascii_set("()\n")) }
  })
}

// Lists the addresses such as that of ![x](Chapter 2/oven (1).png), which isn't a link.
fn malformed_pictures(text: [u8]) -> List<Span> {
  starts = text.find_all_bytes("![")
  var found = List<Span>()
  for at, start in starts {
    own = text[..starts.get(at + 1) else text.size]
    label = Span { start: start + 2, end: past_pairs(own, start + 2, '[', ']') }
    if not own[label.end..].starts_with("](") or hyperlinks.inline_link(text, label) is not none {
      continue
    }

    from = label.end + 2
    inside = own[from..past_pairs(own[..end_of(own, from, "\n")], from, '(', ')')]
    size = inside.find_bytes(` "`) else inside.find_bytes(" '") else inside.size
    found.push(Span { start: from, end: from + size })
  }

  found
}

// Returns where the first closer is that has no opener of its own, or else the end of the text.
fn past_pairs(text: [u8], start: Size, opener: u8, closer: u8) -> Size {
  var depth = 0
  for at in start..text.size {
    if text[at] == closer and depth == 0 { return at }
    if text[at] == closer { depth -= 1 } else if text[at] == opener { depth += 1 }
  }

  text.size
}
