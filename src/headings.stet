// A section's heading as it would be saved now, and how much of it a new title leaves in place.
import ./document { Document }
import ./hyperlinks
import ./markdown { Span }
import ./outline { Outline, SectionId }
import ./references { Reading }
import ./respelling { with_nbsp, with_stars }
import ./rewrite
import ./tokens
import ./verbatim

// Where a slot ends in the section's passage, and where what's written in it is in the line.
type WrittenSlot { passage_end: Size, written: Span }

pub type WrittenHeading {
  pub readonly id: SectionId,
  pub readonly line_number: Size,
  // It runs from the last of the marks to the end of the title.
  line: List<u8>,
  pub readonly title_start: Size,
  slots: List<WrittenSlot>,
}

pub fn WrittenHeading.new(document: Document, outline: Outline, id: SectionId) -> WrittenHeading {
  claim result.id == id

  section = document.sections[id]
  (marks, words) = (section.passage.slots[0], section.title_words())
  var line = List<u8>(), slots = List<WrittenSlot>()
  var done = marks.span.end - 1, title_start: Size = 0
  for (span, filling) in rewrite.fillings(document, outline, section.passage, Span {
    start: marks.span.end,
    end: words.end,
  }) {
    line.extend(section.passage.bytes[done..span.start])
    written = Span { start: line.size, end: line.size + filling.size }
    line.extend(filling)
    slots.push(WrittenSlot { passage_end: span.end, written })
    if span.end <= words.start { title_start = written.end + words.start - span.end }
    done = span.end
  }

  line.extend(section.passage.bytes[done..words.end])
  WrittenHeading { id, line_number: marks.line, line, title_start, slots }
}

// A title that isn't UTF-8 is read as Latin-1, so that each byte comes back as it was.
pub fn WrittenHeading.title(self) -> Text {
  bytes = @line[@title_start..]
  if bytes.utf8() is some(text) { text } else { markdown.from_latin1(bytes) }
}

// If the old title isn't UTF-8, the new one has only its letters and ASCII.
pub fn WrittenHeading.line_with(self, title: Str) -> List<u8> {
  (lead, old_title) = (@line[..@title_start], @line[@title_start..])
  if old_title.utf8() is none { return lead + title.char_list().map(char => u8(Int(char))) }
  concat([lead, if old_title.is_empty() { " " } else { "" }, title])
}

// Returns where the part that a new line leaves in place ends, in the passage and in that line.
// It's as much of the start as reads the same, so what was found there still holds.
pub fn WrittenHeading.kept_by(self, line: [u8]) -> (Size, Size) {
  (before, after) = (pieces(@line), pieces(line))
  var end = common_size(@line, line)
  for piece in before.difference(after).union(after.difference(before)) {
    end = min(end, piece.0.start)
  }

  wholes = before.map(((span, _)) => span) + @slots.map(slot => slot.written)
  for span in reverse wholes.sorted_by(span => span.start) {
    if span.has(end) { end = span.start }
  }

  end = max(end, @title_start)
  last = @slots.last_where(slot => slot.written.end <= end)
    else panic("the heading's number comes before its title")
  (last.passage_end + end - last.written.end, end)
}

// Lists what mustn't be cut in two, and how each number is read.
fn pieces(line: [u8]) -> Set<(Span, Reading?)> {
  plain = with_stars(with_nbsp(line))
  all_tokens = tokens.split(plain, 0)
  var spans = all_tokens.map(token => token.span) + verbatim.find(plain)
  for link in hyperlinks.find(plain) {
    spans.push(Span {
      start: min(link.label.start, link.target.start),
      end: max(link.label.end, link.target.end),
    })
  }

  for name in hyperlinks.brackets(plain) {
    spans.push(Span { start: name.start - 1, end: name.end + 1 })
  }

  var found = Set<(Span, Reading?)>()
  for span in spans { found.add((span, none)) }
  for mention in references.find(plain, all_tokens) {
    found.add((mention.span, mention.reading))

    // What's found of a number takes in the chapter that's named after it.
    if mention.chapter is some(chapter) and chapter.start > mention.span.start {
      found.add((Span { start: mention.span.start, end: chapter.end }, none))
    }
  }

  found
}

pub fn common_size(first: [u8], second: [u8]) -> Size {
  var size: Size = 0
  while size < first.size and second.get(size) == first[size] { size += 1 }
  size
}
