// Puts new words in a section's heading, and leaves the rest of the section as it was found.
part of document

// What sets a section with a new title apart from the one in the file. Its positions are in the
// section's own passage.
pub data Retitling {
  old_title: Text,
  old_bytes: Frozen<List<u8>>,
  words: Span,
  // The bytes from here to the end of the words aren't the file's.
  typed_start: Size,
  // For each doubtful number among them, the one that its section had when it was typed.
  numbers_meant: Map<Size, Text>,
}

pub fn Section.is_retitled(self) -> Bool { @retitling is not none }

pub fn Section.old_title(self) -> Str {
  if @retitling is some(retitling) { retitling.old_title } else { @title }
}

fn Section.heading(self) -> Heading { markdown.passage_structure(@passage.bytes).headings[0] }

// Returns all that follows its heading's marks.
pub fn Section.heading_words(self) -> Passage {
  heading = @heading()
  splicing.part_of(@passage, Span { start: heading.marks.end, end: heading.title.end })
}

// Returns the part of its passage that a new title takes the place of.
pub fn Section.title_words(self) -> Span {
  @retitling?.words else markdown.title_words(@passage.bytes, @heading())
}

// Returns the section with `typed` in place of its title's bytes from `cut` on. `title` is the
// whole title, as it's shown.
pub fn Section.retitled(
  self,
  title: Str,
  cut: Size,
  typed: Passage,
  numbering: Numbering,
) -> Section {
  claim result.title == title and result.old_number == @old_number

  // The rest of the heading, and all the text below it, are kept byte for byte.
  claim if @title_words() returns replaced {
    replaced.start <= cut <= replaced.end <= @passage.bytes.size
      and result.passage.bytes
        == @passage.bytes[..cut] + typed.bytes + @passage.bytes[replaced.end..]
  }

  words = @title_words()
  if not words.start <= cut <= words.end { panic("only the title is replaced") }

  kept = splicing.part_of(@passage, Span { start: 0, end: cut })
  end = cut + typed.bytes.size
  var numbers_meant = @retitling?.numbers_meant else Map()
  numbers_meant.retain((offset, _) => offset < cut)
  for slot in typed.slots {
    :doubtful(id, _) = slot.role else continue
    numbers_meant[cut + slot.span.start] = numbering.number(id) else panic("it was found by that")
  }

  Section {
    ..self,
    title,
    passage: splicing.with_part(
      splicing.with_part(kept, typed, Span { start: 0, end: typed.bytes.size }),
      @passage,
      Span { start: words.end, end: @passage.bytes.size },
    ),
    loose_headings: @loose_headings.map(loose => LooseHeading {
      ..loose,
      spot: Spot { ..loose.spot, offset: loose.spot.offset - words.end + end },
    }),
    retitling: Retitling {
      old_title: @old_title(),
      old_bytes: @retitling?.old_bytes else Frozen.of(@passage.bytes),
      // A heading that had no title gets a space before its new one.
      words: Span { start: if words.size() == 0 { words.start + 1 } else { words.start }, end },
      typed_start: min(@retitling?.typed_start else cut, cut),
      numbers_meant,
    },
  }
}

// Reads a line that the writer has typed, with the original's names and the numbers that the
// sections have now. `typed_before` counts the bytes of all such lines so far.
pub fn Document.read_typed(
  self,
  line: [u8],
  line_number: Size,
  numbering: Numbering,
  typed_before: Size,
) -> Passage {
  claim result.bytes == line

  var text = List<u8>()
  for home in @homes() { text.extend(@passage(home).bytes) }
  source = Source.new(text, @index, numbering) catch _ { panic("it has been read before") }
  var typed = source.scanned(line, text.size + typed_before, line_number, [])

  // No two sections have one number now, so there's no doubt which she means.
  typed.slots = typed.slots.map(slot => {
    :reference(reference) = slot.role else return slot
    Slot { ..slot, role: :reference(Reference { ..reference, origin: :chosen }) }
  })

  typed
}

// Returns a spot's passage as the file has it, and where the spot is in that. It's none for a spot
// in words that the writer has typed.
pub fn Document.in_file(self, spot: Spot) -> ([u8], Size)? {
  bytes = @passage(spot.home).bytes
  :section(id) = spot.home else return (bytes, spot.offset)
  retitling = @sections[id].retitling else return (bytes, spot.offset)
  was = retitling.old_bytes.value
  if spot.offset < retitling.typed_start { return (was, spot.offset) }
  if spot.offset < retitling.words.end { return none }
  (was, spot.offset + was.size - bytes.size)
}
