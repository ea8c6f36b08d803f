// Puts new words in a section's heading, and leaves the rest of the section as it was found.
part of document

// What sets a section with a new title apart from the one in the file. Its positions are in the
// section's own passage.
pub data Retitling {
  old_title: Text,
  old_bytes: Frozen<List<u8>>,
  words: Span,
  // The bytes from here to the end of the words aren't the file's.
  typed_start: Size,
}

pub fn Section.is_retitled(self) -> Bool { @retitling is not none }

pub fn Section.old_title(self) -> Str {
  if @retitling is some(retitling) { retitling.old_title } else { @title }
}

fn Section.heading(self) -> Heading {
  structure = markdown.structure(@passage.bytes) catch _ {
    panic("a block ends in the passage it starts in")
  }

  structure.headings[0]
}

// Returns all that follows its heading's marks.
pub fn Section.heading_words(self) -> Passage {
  heading = @heading()
  splicing.part_of(@passage, Span { start: heading.marks.end, end: heading.title.end })
}

// Returns the part of its passage that a new title takes the place of.
pub fn Section.title_words(self) -> Span {
  @retitling?.words else markdown.title_words(@passage.bytes, @heading())
}

// Returns the section with the `typed` part of another passage in place of its title's bytes from
// `cut` on. `title` is the whole title, as it's shown.
pub fn Section.retitled(self, title: Str, cut: Size, other: Passage, typed: Span) -> Section {
  words = @title_words()
  kept = splicing.part_of(@passage, Span { start: 0, end: cut })
  end = cut + typed.size()
  Section {
    ..self,
    title,
    passage: splicing.with_part(splicing.with_part(kept, other, typed), @passage, Span {
      start: words.end,
      end: @passage.bytes.size,
    }),
    loose_headings: @loose_headings.map(spot => Spot {
      ..spot,
      offset: spot.offset - words.end + end,
    }),
    retitling: Retitling {
      old_title: @old_title(),
      old_bytes: @retitling?.old_bytes else Frozen.of(@passage.bytes),
      // A heading that had no title gets a space before its new one.
      words: Span { start: if words.size() == 0 { words.start + 1 } else { words.start }, end },
      typed_start: min(@retitling?.typed_start else cut, cut),
    },
  }
}

// Returns a spot's passage as the file has it, and where the spot is in that. It's none for a spot
// in words that the writer has typed.
pub fn Document.in_file(self, spot: Spot) -> ([u8], Size)? {
  bytes = @passage(spot.home).bytes
  :section(id) = spot.home else return (bytes, spot.offset)
  retitling = @sections[id].retitling else return (bytes, spot.offset)
  was = retitling.old_bytes.value
  if spot.offset < retitling.typed_start { return (was, spot.offset) }
  if spot.offset < retitling.words.end { return none }
  (was, spot.offset + was.size - bytes.size)
}
