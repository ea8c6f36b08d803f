// Makes a heading's anchor as GitHub does, from the text that a reader sees.
import html
import unicode
import ./hyperlinks
import ./markdown { Span, blanks, is_in_any }
import ./tags

// `words` is all that follows the heading's marks. If it isn't UTF-8, it's read as Latin-1, and its
// letters are escaped so that the file doesn't get a second encoding.
pub fn of_heading(words: [u8]) -> Text {
  text = words.utf8() else return of_heading(markdown.from_latin1(words)).percent_encode()
  var slug = ""
  for char in unicode.lower(visible(without_closing_marks(text.trim()))).chars {
    if char is ' ' | '-' { slug.push('-') } else if is_in_word(char) { slug.push_char(char) }
  }

  slug
}

fn is_in_word(char: Char) -> Bool {
  label = unicode.category(char).label
  label[0] is 'L' | 'M' or label is "Nd" | "Nl" | "Pc"
}

fn without_closing_marks(words: Str) -> Str {
  rest = words.trim_end_chars("#")
  if rest.bytes.last() is some(byte) and blanks.has(byte) { rest.trim_end() } else { words }
}

// Leaves out the markup, apart from signs that no anchor has anyway.
fn visible(words: Str) -> Text {
  hidden = link_markup(words)
  var shown = List<u8>(), at: Size = 0, open_underscores = List<Span>()
  while at < words.size {
    rest = words.bytes[at..]
    if is_in_any(hidden, at) {
      at += 1
    } else if rest is ['\\', '_' | '<' | '`' | '&' | '\\', ..] {
      if rest[1] == '_' { shown.push('_') }
      at += 2
    } else if rest[0] == '`' {
      ticks = rest[..rest.skip(0, "`")]
      (code, after) = rest[ticks.size..].cut_bytes(ticks)
      if after is not none { shown.extend(code.trim().replace("&", "")) }
      at += if after is none { ticks.size } else { code.size + 2 * ticks.size }
    } else if rest[0] == '_' {
      end = words.bytes.skip(at, "_")
      (before, after) = (words.bytes.get(at - 1) else ' ', words.bytes.get(end) else ' ')
      if not before.is_space() and is_edge(after) and open_underscores.pop() is some(opener) {
        shown.remove_range(opener.start, opener.end)
      } else {
        if is_edge(before) and not after.is_space() {
          open_underscores.push(Span { start: shown.size, end: shown.size + end - at })
        }

        shown.extend(words.bytes[at..end])
      }

      at = end
    } else if tags.exact_size(rest) is some(size) {
      at += size
    } else {
      shown.push(rest[0])
      at += 1
    }
  }

  html.unescape(shown.utf8_lossy())
}

// Underscores make emphasis only at the edge of a word.
fn is_edge(byte: u8) -> Bool { byte < 0x80 and not byte.is_letter() and not byte.is_digit() }

// Lists in order the links' targets and names, and the pictures with their descriptions.
fn link_markup(words: [u8]) -> List<Span> {
  var spans = hyperlinks.find(words).filter(link => link.form is :inline).map(link => {
    is_picture = hyperlinks.is_picture(words, link.label)
    Span {
      start: if is_picture { link.label.start } else { link.target.start },
      end: link.target.end,
    }
  })

  spans.append(hyperlinks.brackets(words).filter(name => {
    words[..name.start].ends_with("][") and words[name.start] != '^'
  }))

  spans.sorted_by(span => span.start)
}
