// Splits prose into words, numbers and punctuation, across the line breaks of a wrapped paragraph.
import unicode
import ./hyperlinks { Hyperlink }
import ./markdown { Span, number_at }

// This goes in front of the number in a reference whose section is gone, as in "section ??4.2".
pub const broken_mark = "??"

// Emphasis, links and quotations are written with these. They don't come between two words.
const decorations = ascii_set("*_`[]>")

pub type Kind =
  | word
  // Such as 4, 4.2 or ??4.2.
  | number
  | punctuation
  // The ** or __ on either side of bold text.
  | bold
  // A link's target, or as much of it as is on one line and outside its title.
  | link_target
  // The end of a paragraph, a heading or an item of a list.
  | boundary

pub data Token { kind: Kind, span: Span, line: Size, is_in_link_title: Bool = false }

pub fn split(text: [u8], first_line: Size) -> List<Token> {
  links = hyperlinks.find(text)
  var tokens = List<Token>(), start: Size = 0, next_link: Size = 0
  for index, line in text.split_inclusive('\n') {
    line_number = first_line + index
    content = line.trim_start_chars(ascii_set(" \t>")).trim_end()
    is_heading = content.starts_with("#")
    is_item = ["- ", "* ", "+ "].any(bullet => content.starts_with(bullet))
    boundary = Token { kind: :boundary, span: Span { start, end: start }, line: line_number }
    if content.is_empty() or is_heading or is_item { tokens.push(boundary) }

    end = start + line.size
    while start < end {
      while links.get(next_link) is some(link) and link.target.end <= start { next_link += 1 }
      is_in_link_title = links.get(next_link)?.title is some(title) and title.has(start)
      (kind, after) = match links.get(next_link) {
        some(link) if link.target.has(start) and not is_in_link_title =>
          (some(Kind.link_target), min(end, target_piece_end(link, start)))
        else => next_piece(text[..end], start)
      }

      if kind is some(found) {
        span = Span { start, end: after }
        tokens.push(Token { kind: found, span, line: line_number, is_in_link_title })
      }

      start = after
    }

    if is_heading {
      tokens.push(Token { ..boundary, span: Span { start: end, end } })
    }
  }

  tokens
}

// Returns the tokens that begin in a span.
pub fn within(all: [Token], span: Span) -> [Token] {
  first = all.partition_point(token => token.span.start < span.start)
  all[first..all.partition_point(token => token.span.start < span.end)]
}

// Returns the line of the token that has this byte of a link's target.
pub fn line_at(all: [Token], byte: Size) -> Size {
  all[all.partition_point(token => token.span.end <= byte)].line
}

fn target_piece_end(link: Hyperlink, start: Size) -> Size {
  if link.title is some(title) and start < title.start { title.start } else { link.target.end }
}

// Returns what begins at `start`, which is none for a space or a decoration, and where it ends.
fn next_piece(text: [u8], start: Size) -> (Kind?, Size) {
  rest = text[start..]
  (char, size) = char_at(text, start)
  if unicode.is_letter(char) { return (:word, word_end(text, start)) }
  if rest.starts_with("**") or rest.starts_with("__") { return (:bold, start + 2) }
  if rest.starts_with("&nbsp;") { return (none, start + "&nbsp;".size) }

  digits_start = if rest.starts_with(broken_mark) { start + broken_mark.size } else { start }
  if number_at(text, digits_start) is some(number) { return (:number, number.end) }
  is_space = char.is_space() or char is '\u{a0}' | '\u{2009}' | '\u{202f}'
  (if is_space or decorations.has(text[start]) { none } else { :punctuation }, start + size)
}

fn word_end(text: [u8], start: Size) -> Size {
  var end = start
  while end < text.size {
    (char, size) = char_at(text, end)
    if not unicode.is_letter(char) and not char.is_digit() { break }
    end += size
  }

  end
}

// A byte that isn't UTF-8 is read as Latin-1, so that an older file's letters and § still work.
fn char_at(text: [u8], at: Size) -> (Char, Size) { text.decode_char(at) else (Char(text[at]), 1) }

// Returns a token's text in lower case, for comparing.
pub fn Token.folded(self, text: [u8]) -> Text {
  bytes = text[@span.start..@span.end]
  if bytes.utf8() is some(valid) { return unicode.lower(valid) }
  unicode.lower(markdown.from_latin1(bytes))
}
