// Finds the numbers in prose that refer to sections.
//
// Whether a number is a reference doesn't depend on its value, so a reference is still one after
// it has been renumbered and the file is opened again. But beside a chapter, and after some commas,
// it needs a dot.
import ./markdown { Span }
import ./tokens { Kind, Token }

pub type Reading =
  | reference
  // It might be a reference, or it might be a quantity or a part of some other document.
  | doubtful

// In "section 1.2 of chapter 1", the `chapter` of the 1.2 is the 1. The 4 of "sections 2 to 4" has
// a `range_start`.
pub data Mention {
  span: Span,
  line: Size,
  reading: Reading,
  chapter: Span? = none,
  range_start: RangeStart? = none,
}

// Returns the chapter that a number with no dot is counted within, as in "section 2 of chapter 1".
pub fn Mention.counted_in(self, text: [u8]) -> Span? {
  if text[@span.start..@span.end].all(byte => byte.is_digit()) { @chapter } else { none }
}

// The first number of a range. One such as "clauses 2 to 4" isn't sure until an end is answered.
pub data RangeStart { span: Span, is_sure: Bool }

// What introduces a number. After "see" or "this section" it could still be a quantity, and an
// unlikely cue makes its whole list doubtful.
type Cue = singular | plural | weak | unlikely

// What joins a number to the one before it.
type Joint = comma | conjunction | range

table cue_of(word: Str) -> Cue? {
  "section" or "subsection" or "chapter" or "§" => :singular
  "sec" or "sect" or "ch" or "chap" => :singular
  "sections" or "subsections" or "chapters" or "secs" => :plural
  "clause" or "article" or "paragraph" or "para" => :unlikely
  "clauses" or "articles" or "paragraphs" or "paras" => :unlikely
  "see" or "cf"                     => :weak
  else                              => none
}

pub fn is_word_for_section(word: Str) -> Bool { cue_of(word) == :singular }

table joint_of(word: Str) -> Joint? {
  "," or ";"                                => :comma
  "and" or "or" or "&" or "/"               => :conjunction
  "-" or "–" or "to" or "through" or "thru" => :range
  else                                      => none
}

const chapter_words = ["chapter", "ch", "chap"]

const abbreviations = ["sec", "secs", "sect", "ch", "chap", "cf", "para", "paras"]

// "In this section 3 rules apply" isn't about section 3.
const determiners = ["this", "each", "every", "next", "last", "previous", "following", "same"]

// "You should see 3." isn't either.
const seers = ["you", "we", "they", "i", "will", "ll", "should", "can", "may", "might", "to", "not"]

// These come after a reference, where a quantity would have its unit.
const followers = ["for", "above", "below", "on", "about", "and", "or", "instead", "if", "too"]

// These come before "section 4" even if the line is wrapped in the middle of it.
const pointers = [
  "see", "also", "in", "under", "to", "of", "by", "from", "with", "per", "at", "and", "(",
]

// "Section 4 of the staff handbook" is ours, and "section 4 of the Labour Act" isn't.
const own_names = [
  "this", "these", "handbook", "manual", "guide", "document", "part", "chapter", "section",
  "course",
]

// "Labor Code section 4" isn't ours either. These count only with these capitals.
const law_names = [
  "Act", "Code", "Regulation", "Regulations", "Ordinance", "CFR", "C.F.R.", "USC", "U.S.C.",
]

// The tokens pass over these, but with no space they make one name of a word and a number.
const glue = ascii_set("*_[]`")

// What the rest of a file's name, with its folders, is written with.
const path_bytes = ascii_set_where(c => c.is_letter() or c.is_digit() or c is '-' | '_' | '.' | '/')

// How far either end of an address is looked for, so that a long line isn't read many times.
const address_reach = 2048

type Word { kind: Kind, text: Text, span: Span, line: Size }
type Prose { source: [u8], words: List<Word> }

// A number in a list such as "2, 4 and 6 to 8". `at` is its position among the words.
type Member { at: Size, joint: Joint? }

// Links' titles are read apart, so that they don't interrupt the sentences around them.
pub fn find(text: [u8], all_tokens: [Token]) -> List<Mention> {
  mentions_in(text, all_tokens, in_link_titles: false)
    + mentions_in(text, all_tokens, in_link_titles: true)
}

fn mentions_in(text: [u8], all_tokens: [Token], in_link_titles: Bool) -> List<Mention> {
  prose = Prose {
    source: text,
    words: all_tokens.filter_map(token => {
      if token.kind is :bold | :link_target or token.is_in_link_title != in_link_titles {
        return none
      }

      Word { kind: token.kind, text: token.folded(text), span: token.span, line: token.line }
    }),
  }

  // Until `open_until`, any number may be the rest of a list that broke off.
  var mentions = List<Mention>(), at: Size = 0, open_until: Size = 0
  while at < prose.words.size {
    word = prose.words[at]
    if word.kind is :number and prose.cue_before(at) is some(cue) {
      members = prose.list_from(at)
      mentions.append(prose.read_list(cue, members))
      at = members[members.size - 1].at
      is_complete = members.any(member => member.joint is some(:conjunction | :range))
      if cue is :plural and not is_complete and at >= open_until {
        open_until = prose.sentence_end(at)
      }
    } else if word.kind is :number and (word.text.has('.') or at < open_until) {
      mentions.push(Mention { span: word.span, line: word.line, reading: :doubtful })
    }

    at += 1
  }

  // A range that repeats its word, as "§1 to §3" does, is two lists.
  for index in 1..mentions.size {
    mentions[index].range_start =
      mentions[index].range_start else prose.range_start(mentions[index - 1], mentions[index])
  }

  mentions
}

// It's empty at a boundary, and beyond either end.
fn Prose.text(self, at: Int) -> Str {
  if @words.get(at) is some(word) { word.text } else { "" }
}

fn Prose.is_number(self, at: Int) -> Bool { @words.get(at)?.kind == :number }

fn Prose.is_whole_number(self, at: Size) -> Bool {
  @is_number(at) and @text(at).bytes.all(byte => byte.is_digit())
}

// Whether there's no space between this word and the next.
fn Prose.touches_next(self, at: Size) -> Bool {
  @words.get(at + 1) is some(next) and next.span.start == @words[at].span.end
}

// Returns the position of the word that may introduce a number.
fn Prose.cue_position(self, number: Int) -> Int {
  is_abbreviated = @text(number - 1) == "." and abbreviations.has(@text(number - 2))
  if is_abbreviated or @text(number - 1) == "also" { number - 2 } else { number - 1 }
}

// Returns the position of what comes before a word for a section, even §§ or sub-section.
fn Prose.before_cue(self, word: Int) -> Int {
  at = if @text(word - 1) == "§" { word - 2 } else { word - 1 }
  if @text(at) == "-" and @text(at - 1) == "sub" { at - 2 } else { at }
}

fn Prose.cue_before(self, number: Size) -> Cue? {
  at = @cue_position(number)
  cue = try cue_of(@text(at))
  if cue is :unlikely { return cue }

  before = @text(at - 1)
  if @begins_item(number, is_awaited: pointers.has(before) and cue is not :weak) {
    return :unlikely
  }

  if cue is :weak {
    return if seers.has(before) { :unlikely } else { :weak }
  }

  if @follows_law(at) { return :unlikely }
  if @text(at) == "§" {
    return if before == "§" { :plural } else { :singular }
  }

  may_be_seconds = @text(at) is "sec" | "secs" or (@text(at) == "sect" and @text(at + 1) == ".")
  if may_be_seconds and @is_number(at - 1) { return :unlikely }
  if before == "cross" or (before == "-" and @text(at - 2) == "cross") { return :unlikely }
  if determiners.has(before) { :weak } else { cue }
}

// Whether this word for a section comes straight after a law's name, or after that and its year.
fn Prose.follows_law(self, word: Int) -> Bool {
  var at = @before_cue(word)
  if @text(at) == "," { at -= 1 }
  if @text(at).size == 4 and @text(at).bytes.all(byte => byte.is_digit()) {
    at -= if @text(at - 1) == "," { 2 } else { 1 }
  }

  // A name with dots, such as U.S.C., is three letters that are each followed by one.
  first = @words.get(if @text(at) == "." { at - 5 } else { at }) else return false
  name = @source[first.span.start..@words[at].span.end]
  law_names.any(law => law.bytes == name)
}

// Whether a number is taken for the "2." that begins an item of a numbered list. If the words above
// await a number, it's an item only in a list that has begun already.
fn Prose.begins_item(self, number: Size, is_awaited: Bool) -> Bool {
  indent = @item_indent(number) else return false
  if not is_awaited { return true }
  for at in reverse 0..number {
    if @words[at].kind is :boundary { break }
    if @item_indent(at) is some(earlier) { return earlier >= indent }
  }

  false
}

// Returns how far in a word is on its line, if it looks like an item's number.
fn Prose.item_indent(self, at: Size) -> Size? {
  word = @words[at]
  looks_like_item = word.kind is :number
    and @source[word.span.end..] is ['.' | ')', ' ' | '\t', ..]
    and @words.get(at + 2)?.line == word.line
  if not looks_like_item { return none }
  above = @source[..word.span.start].trim_end_chars(ascii_set(" \t>"))
  if above.is_empty() or above.ends_with("\n") { word.span.start - above.size } else { none }
}

fn Prose.list_from(self, first: Size) -> List<Member> {
  var members: List<Member> = [Member { at: first, joint: none }]
  loop {
    var at = @past_detail(members[members.size - 1].at), joint: Joint? = none
    while joint_of(@text(at)) is some(found) {
      joint = found
      at += 1
    }

    if joint is none or not @is_number(at) { return members }
    members.push(Member { at, joint })
  }
}

// Returns none unless just a joint such as "to", and perhaps a word for a section, is between them.
fn Prose.range_start(self, first: Mention, last: Mention) -> RangeStart? {
  at = @past_detail(@position(first.span))
  if joint_of(@text(at)) != :range or at >= @position(last.span) { return none }
  gap = @words[at + 1..@position(last.span)]
  is_cue = gap.all(
    word => cue_of(word.text) is some(:singular | :plural | :unlikely)
      or word.text is "sub" | "-" | "."
  )
  if not is_cue { return none }

  are_references = first.reading is :reference and last.reading is :reference
  is_sure = are_references and gap.all(word => cue_of(word.text) != :unlikely)
  RangeStart { span: first.span, is_sure }
}

fn Prose.position(self, word: Span) -> Size {
  @words.partition_point(other => other.span.start < word.start)
}

// Steps over a number and what belongs to it, as in "4.2a", "4.2(1)(b)" or "4.2 (Sick leave)".
fn Prose.past_detail(self, number: Size) -> Size {
  has_letter = @touches_next(number) and @words[number + 1].kind is :word
  var after = if has_letter { number + 2 } else { number + 1 }
  while @text(after) == "(" {
    var at = after + 1
    if @touches_next(after - 1) and @is_number(at) and not @text(at).has('.') { at += 1 }
    while @words.get(at)?.kind is some(:word | :punctuation) and @text(at) is not "(" | ")" {
      at += 1
    }

    if @text(at) != ")" { break }
    after = at + 1
  }

  after
}

// Returns the position of the next full stop that's outside parentheses, or of a boundary.
fn Prose.sentence_end(self, start: Size) -> Size {
  var depth = 0
  for at in start..@words.size {
    match @text(at) {
      "(" => depth += 1
      ")" => depth -= 1
      "." if depth <= 0 => return at
      "" => return at
      else => {}
    }
  }

  @words.size
}

fn Prose.read_list(self, cue: Cue, members: [Member]) -> List<Mention> {
  sure = @sure_count(cue, members)
  is_ours = sure > 0 and not @names_other_work(@past_detail(members[sure - 1].at))
  first_doubtful = min(sure, @first_quantity(members) else sure)
  chapter = @chapter_beside(members)
  var list = List<Mention>()
  for index, member in members {
    word = @words[member.at]
    var mention = Mention { span: word.span, line: word.line, reading: :doubtful, chapter }
    if is_ours and index < first_doubtful and mention.counted_in(@source) is none {
      mention.reading = :reference
      if member.joint == :range and list[index - 1].reading is :reference {
        mention.range_start = RangeStart { span: list[index - 1].span, is_sure: true }
      }
    }

    list.push(mention)
  }

  list
}

// Finds the 2 of "section 3, 2 or more" or "sections 1 and 3, and 2 days". Its comma comes where
// the list may be over, so it may be a quantity whatever follows it.
fn Prose.first_quantity(self, members: [Member]) -> Size? {
  word = @cue_position(members[0].at)
  is_doubled = @text(word) == "§" and @text(word - 1) == "§"
  var may_be_over = is_word_for_section(@text(word)) and not is_doubled
  for index in 1..members.size {
    number = members[index].at
    for at in @past_detail(members[index - 1].at)..number {
      if @text(at) == "," and may_be_over and @is_whole_number(number) { return index }
      if @text(at) is "and" | "or" { may_be_over = true }
    }
  }

  none
}

// Returns the 1 of "sections 2 and 3 of chapter 1", or else of "chapter 1, sections 2 and 3".
fn Prose.chapter_beside(self, members: [Member]) -> Span? {
  at = @cue_position(members[0].at)
  is_for_chapter = chapter_words.has(@text(at).trim_suffix("s"))
  if cue_of(@text(at)) is not some(:singular | :plural) or is_for_chapter { return none }

  after = @past_detail(members[members.size - 1].at)
  number = if @text(after + 2) == "." { after + 3 } else { after + 2 }
  if @text(after) is "of" | "in" and @chapter_at(number) is some(chapter) { return chapter }

  before = @before_cue(at)
  @chapter_at(if @text(before) is "," | "(" { before - 1 } else { before })
}

fn Prose.chapter_at(self, number: Int) -> Span? {
  is_chapter = @is_number(number) and chapter_words.has(@text(@cue_position(number)))
  if is_chapter { @words[number].span } else { none }
}

// How many of a list's numbers are sections. In "under section 2, 5 people", only one is.
fn Prose.sure_count(self, cue: Cue, members: [Member]) -> Size {
  first_other = members.find_where(member => {
    @begins_longer_number(member.at)
      or @is_in_name(member.at)
      or @is_bracketed(member.at)
      or (member.joint is not none and @begins_item(member.at, is_awaited: cue is :plural))
  })

  candidates = members[..first_other else members.size]
  last = candidates.last() else return 0
  match cue {
    :unlikely => 0
    _ if @stands_alone(last.at) => candidates.size
    :weak => 0
    :singular => 1
    :plural => {
      last_joined =
        candidates.find_last_where(member => member.joint is some(:conjunction | :range))
      (last_joined else 0) + 1
    }
  }
}

// Whether a number ends its phrase, so that it isn't counting anything.
fn Prose.stands_alone(self, number: Size) -> Bool {
  next = @text(number + 1)
  if next is "." | "," | ";" | ":" | ")" | "(" | "!" | "?" | "|" | "—" {
    return not (@is_number(number + 2) and @touches_next(number + 1))
  }

  next.is_empty() or followers.has(next)
}

// The 1 of 1,000 does, and so does the 2027 of 2027-01-06.
fn Prose.begins_longer_number(self, number: Size) -> Bool {
  if not @is_number(number + 2) or not @touches_next(number + 1) { return false }
  match @text(number + 1) {
    "," => @text(number + 2).size == 3 and not @text(number + 2).has('.')
    "-" | "/" => @text(number + 3) == @text(number + 1) and @is_number(number + 4)
    else => false
  }
}

// Whether a number is a part of a name, an address or a formula, as in chapter_1.md or ch > 1.
fn Prose.is_in_name(self, number: Size) -> Bool {
  (before, span) = (@words[number - 1], @words[number].span)
  gap = @source[before.span.end..span.start]
  is_joined = before.kind is :word and not gap.is_empty() and gap.all(byte => glue.has(byte))
  first_line = gap.cut('\n').0
  has_operator = first_line.has('>') or first_line.contains(" * ") or first_line.contains(" ** ")

  lead = @source[..span.start].last_items(address_reach)
  is_in_address = gap.is_empty()
    and lead[(lead.find_last_where(byte => byte.is_space()) else 0)..].contains("://")
  is_in_fragment =
    gap.is_empty() and (lead.strip_suffix("§") else lead).trim_end_chars(path_bytes).ends_with("#")

  // It's taken from the last digit, so that a dot straight after the number has something before
  // it.
  rest = @source[span.end - 1..].first_items(address_reach)
  is_joined
    or has_operator
    or is_in_address
    or is_in_fragment
    or has_extension(rest[..rest.skip(0, path_bytes)])
}

// Whether a name has a part such as .pdf, .PDF or .m4a, and not just the dots of an ellipsis.
fn has_extension(name: [u8]) -> Bool {
  name.find_all_bytes(".").any(dot => {
    name.get(dot - 1) != '.'
      and name[dot + 1..] is ['a'..='z' | 'A'..='Z', 'a'..='z' | 'A'..='Z' | '0'..='9', ..]
  })
}

// Whether a number opens brackets that aren't a link's label, as a citation such as [1] does.
fn Prose.is_bracketed(self, number: Size) -> Bool {
  start = @words[number].span.start
  if @source.get(start - 1) != '[' { return false }
  after = @source[start..].cut(']').1 else return true
  not (after.starts_with("(") or (after is ['[', next, ..] and not next.is_digit()))
}

fn Prose.names_other_work(self, at: Size) -> Bool {
  name = if @text(at + 1) is "the" | "our" { at + 2 } else { at + 1 }
  @text(at) == "of" and not own_names.has(@text(name)) and @text(name + 1) != "handbook"
}
