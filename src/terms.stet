// Finds the marked terms, which are those written in bold, and the places that use them.
import ./document { Document, Home, Spot }
import ./markdown { Span, excerpt }
import ./passage { Passage }
import ./respelling
import ./tokens { Token }

// `uses` has the first use in each passage, apart from the one that defines the term.
pub data Term {
  name: Text,
  stems: List<Text>,
  definition: Spot,
  uses: List<Spot>,
  // Whether a new title has taken the place of its only definition.
  is_lost: Bool = false,
  // The passages that depend on that definition only because of a new title.
  new_users: Set<Home> = Set(),
}

// Bold text that's there for emphasis, and defines nothing.
const emphasis = [
  "note", "tip", "warning", "caution", "important", "example", "not", "no", "never", "always",
  "must", "must not", "do not", "all", "only", "and", "or", "before", "after",
]

// `stems` is what's compared. `is_explained` means that words such as "is a" or "means" follow.
type BoldPhrase { name: Text, stems: List<Text>, spot: Spot, is_explained: Bool }

type Stem { text: Text, spot: Spot }

// The phrases as a tree of their stems, so that a passage is searched for all of them at once.
// Node 0 is the root.
type PhraseTree { children: Map<(Size, Text), Size> = Map(), terms: Map<Size, Size> = Map() }

// For a document with new titles, `in_file` has the terms of the original.
pub fn find(document: Document, in_file: [Term] = []) -> List<Term> {
  var definitions = Map<List<Text>, BoldPhrase>()
  for home in document.homes() {
    for phrase in bold_phrases(document.passage(home), home) {
      edit known = definitions.get_or_insert(phrase.stems, phrase)
      if phrase.is_explained and not known.is_explained { known = phrase }
    }
  }

  var terms = definitions.map((phrase_stems, phrase) => Term {
    name: phrase.name,
    stems: phrase_stems,
    definition: phrase.spot,
    uses: [],
  })

  for term in in_file {
    if not definitions.has(term.stems) { terms.push(Term { ..term, uses: [], is_lost: true }) }
  }

  var tree = PhraseTree {}
  for index, term in terms { tree.add(term.stems, index) }

  for home in document.homes() {
    passage = document.passage(home)
    words = stems(passage, home, prose_tokens(passage))
    for start, word in words {
      for index in tree.terms_at_start(words[start..]) {
        edit term = terms[index]
        if term.definition.home != home and term.uses.last()?.home != home {
          term.uses.push(word.spot)
        }
      }
    }
  }

  if document.has_new_titles() { mark_new_users(edit terms, in_file) }
  terms
}

fn mark_new_users(edit terms: [Term], in_file: [Term]) {
  positions = Map.of_pairs(List.filled_by(in_file.size, at => (copy in_file[at].stems, at)))
  for edit term in terms {
    term.new_users = Set.of(term.uses.map(use => use.home))
    was = in_file[positions.get(term.stems) else continue]
    if was.definition.home == term.definition.home {
      for use in was.uses { _ = term.new_users.swap_remove(use.home) }
    }
  }
}

fn PhraseTree.add(edit self, phrase: [Text], term: Size) {
  var node: Size = 0
  for word in phrase {
    unused = @children.size + 1
    node = @children.get_or_insert((node, word), unused)
  }

  @terms[node] = term
}

fn PhraseTree.terms_at_start(self, words: [Stem]) -> List<Size> {
  var found = List<Size>(), node: Size = 0
  for word in words {
    node = @children.get((node, word.text)) else break
    if @terms.get(node) is some(term) { found.push(term) }
  }

  found
}

// Returns the tokens that are outside code blocks and comments.
fn prose_tokens(passage: Passage) -> List<Token> {
  structure = markdown.passage_structure(passage.bytes)
  tokens.split(respelling.with_nbsp(passage.bytes), passage.first_line)
    .filter(token => not structure.is_in_block(token.span.start))
}

fn bold_phrases(passage: Passage, home: Home) -> List<BoldPhrase> {
  text = passage.bytes
  all_tokens = prose_tokens(passage)
  var phrases = List<BoldPhrase>(), opener: Size? = none
  for at, token in all_tokens {
    if token.kind is :boundary { opener = none }
    if token.kind is not :bold { continue }
    if opener is some(first) and not text[token.span.start - 1].is_space() {
      if phrase_in(passage, home, all_tokens[first + 1..at], all_tokens[at + 1..]) is some(phrase) {
        phrases.push(phrase)
      }

      opener = none
    } else if text.get(token.span.start - 1) != '`'
        and text.get(token.span.end) is some(next)
        and not next.is_space() {
      opener = at
    }
  }

  phrases
}

fn phrase_in(passage: Passage, home: Home, inside: [Token], after: [Token]) -> BoldPhrase? {
  first = try inside.find_where(token => token.kind is :word | :number)
  last = try inside.find_last_where(token => token.kind is :word | :number)
  if not inside.any(token => token.kind is :word) { return none }

  // Signs such as those in C++ belong to the name, but the marks that end a phrase don't.
  whole = excerpt(passage.bytes, Span {
    start: inside[first].span.start,
    end: inside[inside.size - 1].span.end,
  })

  name = whole.trim_end_chars(ascii_set(".,:;!?\"")).words().list().join(" ")
  signs = inside[last + 1..].count(token => token.folded(passage.bytes) is "+" | "#")
  if emphasis.has(name.lower_ascii()) { return none }

  next = after.first_items(2).map(token => token.folded(passage.bytes))
  BoldPhrase {
    name,
    stems: stems(passage, home, inside[first..last + 1 + signs]).map(word => word.text),
    spot: Spot { home, line: inside[first].line, offset: inside[first].span.start },
    is_explained: whole.ends_with(":") or explains(next.get(0) else "", next.get(1) else ""),
  }
}

table explains(first: Str, second: Str) -> Bool {
  "means" or "refers" or ":" | _ => true
  "is" or "are"              | "a" or "an" or "any" or "the" or "defined" => true
  _                          | _ => false
}

// Hyphens are left out, so that "part-time" and "part time" are the same term.
fn stems(passage: Passage, home: Home, some_tokens: [Token]) -> List<Stem> {
  some_tokens.filter_map(token => {
    word = token.folded(passage.bytes)
    if token.kind is :bold | :link_target or word == "-" { return none }
    is_plural_of_initials =
      passage.bytes[token.span.start..token.span.end] is ['A'..='Z', 'A'..='Z', 's']
    Stem {
      text: if is_plural_of_initials { word[..2] } else { stem(word) },
      spot: Spot { home, line: token.line, offset: token.span.start },
    }
  })
}

// A word this short is left whole, so that "its" isn't the plural of "it".
const shortest_stem = 3

// Makes a regular English plural equal to its singular. The result needn't be a word, since a
// singular such as "alias" or "case" loses what looks like a plural's ending too.
fn stem(word: Str) -> Text {
  var rest = word
  while rest.size > shortest_stem {
    if rest.strip_suffix("ie") is some(start) { return "{start}y" }
    drops_s = rest.ends_with("s") and not rest.ends_with("ss")
    drops_e = ["se", "xe", "ze", "che", "she", "oe"].any(ending => rest.ends_with(ending))
    if not drops_s and not drops_e { break }
    rest = rest[..rest.size - 1]
  }

  rest
}
