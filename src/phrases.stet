// Finds every occurrence of a set of phrases in one pass over a text.
import unicode
import extra/multi_search
import ./document
import ./mixes { Clue, Form, Word }
import ./search_key { Case, SearchKey }
import ./word_edges

// A phrase in a Document's form, with single spaces between its words.
pub type Phrase = Text where it.size > 0

// Returns none if what the user typed is blank.
pub fn parse(typed: Str) -> Phrase? { Phrase.of(unicode.words(document.prepare(typed)).join(" ")) }

// Two phrases that differ only in their invisible characters are the same, or are both blank.
pub proof fn invisible_is_ignored(one: Str, other: Str) {
  require document.visible_codes(one) == document.visible_codes(other)
  claim parse(one) == parse(other)

  document.invisible_is_ignored(one, other)
}

// Reads a phrase from each line that isn't blank.
pub fn parse_list(contents: Str) -> List<Phrase> {
  document.split_lines(contents).filter_map(line => parse(line))
}

// A line of a table: a word, and other ways to spell it.
pub data Entry { word: Phrase, spellings: List<Phrase> }

// A range of bytes in a text.
pub data Span { start: Size, end: Size } where start <= end

// The two may be the same.
pub spec fn Span.is_within(self, outer: Span) -> Bool {
  outer.start <= @start and @end <= outer.end
}

// An occurrence of the phrase that has this index in `Finder.phrases`.
pub data Found { index: Size, span: Span }

// `patterns` has one for each phrase, and `owners` has the phrase for each of the searcher's
// needles.
pub type Finder {
  pub readonly phrases: List<Phrase>,
  pub readonly case: Case,
  pub readonly needs_whole_words: Bool,
  pub readonly entries: ProofOnly<List<Entry>>,
  patterns: List<Pattern>,
  owners: List<Size>,
  searcher: multi_search.Searcher,
}
  claim @patterns.size == @phrases.size
  claim every index, pattern in @patterns {
    are_words_of(pattern.words, phrase_key(@phrases[index], @case), @entries, @case)
  }

type Pattern { words: List<Word>, clue: Clue }
  claim @clue.is_in_every_mix(@words)

pub type TooManyPhrases {}

spec fn phrase_key(phrase: Str, case: Case) -> [u8] {
  search_key.key_of(phrase.chars.remaining(), case)
}

// The spellings on every line for this word. No other line counts, so they never chain.
spec fn spellings_of(word: [u8], entries: [Entry], case: Case) -> [[u8]] {
  entries
    .filter(entry => phrase_key(entry.word, case) == word)
    .flat_map(entry => entry.spellings.map(spelling => phrase_key(spelling, case)))
}

// A phrase's words are what stands between its spaces. If none has a spelling, it's kept whole.
spec fn are_words_of(words: [Word], key: [u8], entries: [Entry], case: Case) -> Bool {
  opaque
  parts = key.parts(' ')
  if parts.all(part => spellings_of(part, entries, case).size == 0) {
    return words.size == 1 and words[0].typed == key and words[0].spellings.size == 0
  }

  words.size == parts.size and every at, word in words {
    word.typed == parts[at] and word.spellings == spellings_of(parts[at], entries, case)
  }
}

// Of phrases that would match the same text without a table, only the first is kept.
spec fn without_repeats(given: [Phrase], case: Case) -> [Phrase] {
  last = given.last() else return []
  earlier = without_repeats(given[..given.size - 1], case)
  is_repeat = earlier.any(phrase => phrase_key(phrase, case) == phrase_key(last, case))
  if is_repeat { earlier } else { earlier + [last] }
}

pub fn Finder.new(
  given: [Phrase],
  case: Case,
  needs_whole_words: Bool = false,
  entries: [Entry] = [],
) -> Finder {
  claim if succeeds {
    result.phrases == without_repeats(given, case)
      and result.case == case
      and result.needs_whole_words == needs_whole_words
      and result.entries == entries
  }

  spellings = spellings_by_word(entries, case)
  var phrases = List<Phrase>(), patterns = List<Pattern>(), seen = Set<Text>()
  for at, phrase in given {
    invariant phrases == without_repeats(given[..at], case) and patterns.size == phrases.size
    invariant every index, pattern in patterns {
      are_words_of(pattern.words, phrase_key(phrases[index], case), entries, case)
    }

    invariant every key: Text {
      seen.has(key) == phrases.any(kept => phrase_key(kept, case) == key)
    }

    key = form_of(phrase, case)
    if seen.add(key) {
      words = words_of(key, spellings)
      patterns.push(Pattern { clue: Clue(words), words })
      phrases.push(phrase)
    }
  }

  var needles = List<[u8]>(), owners = List<Size>()
  for index, pattern in patterns {
    for needle in pattern.clue.needles {
      needles.push(needle.bytes)
      owners.push(index)
    }
  }

  // The searcher's own `ignore_case` only knows ASCII, so the keys are folded instead.
  searcher = multi_search.compile(needles, :overlapping, ignore_case: false)
    else fail TooManyPhrases {}
  Finder {
    phrases,
    case,
    needs_whole_words,
    entries: proof_only(entries),
    patterns,
    owners,
    searcher,
  }
}

fn form_of(phrase: Phrase, case: Case) -> Form {
  claim result == phrase_key(phrase, case)

  SearchKey(phrase, case).text
}

fn spellings_by_word(entries: [Entry], case: Case) -> Map<Text, List<Form>> {
  claim every word: Text {
    (result.get(word) else []) == spellings_of(word, entries, case)
  }

  var by_word = Map<Text, List<Form>>()
  for entry in entries {
    spellings = entry.spellings.map(spelling => form_of(spelling, case))
    by_word.get_or_insert(form_of(entry.word, case), []).append(spellings)
  }

  by_word
}

fn words_of(key: Form, spellings: Map<Text, List<Form>>) -> List<Word> {
  words = key.split(' ').map(typed => Word { typed, spellings: spellings.get(typed) else [] })

  // A whole phrase is rarer than any of its words, and quicker to compare.
  if words.all(word => word.spellings.is_empty()) {
    [Word { typed: key, spellings: [] }]
  } else {
    words
  }
}

// The span has the phrase with this index in some mix of spellings, apart from the differences that
// a search ignores.
pub spec fn Finder.occurs(self, index: Int, text: Str, span: Span) -> Bool {
  piece = text.slice(span.start, span.end) else return false
  key = search_key.key_of(piece.chars.remaining(), @case)
  search_key.is_match(text.chars.remaining(), span.start, span.end, key, @case)
    and @accepts(index, key, text, span.start, span.end)
}

// `piece` is the key of the text from `start` to `end`.
spec fn Finder.accepts(self, index: Int, piece: [u8], text: Str, start: Int, end: Int) -> Bool {
  begins_at_edge = not word_edges.is_inside_word(text, start)
  ends_at_edge = not word_edges.is_inside_word(text, end)
  0 <= index < @patterns.size
    and mixes.is_mix(@patterns[index].words, piece, begins_at_edge, ends_at_edge)
    and (begins_at_edge and ends_at_edge or not @needs_whole_words)
}

// It both begins and ends before `later` does, so neither lies within the other.
pub spec fn Span.is_before(self, later: Span) -> Bool { @start < later.start and @end < later.end }

// The occurrences of any one phrase come in order of position, and none lies within another.
pub spec fn is_in_order(all: [Found]) -> Bool {
  every j in 0..all.size {
    every i in 0..j {
      all[i].index != all[j].index or all[i].span.is_before(all[j].span)
    }
  }
}

// This occurrence is one of `all`, or lies within one that's of the same phrase.
pub spec fn is_covered(found: Found, all: [Found]) -> Bool {
  any outer in all {
    outer.index == found.index and found.span.is_within(outer.span)
  }
}

// The library doesn't prove this of its search, so the claims that need it have it as a condition.
pub spec fn Finder.search_misses_nothing(self, text: Str) -> Bool {
  key = SearchKey(text, @case).text
  @has_every_needle(@search(key), key)
}

pub fn Finder.occurrences(self, text: Str) -> List<Found> {
  claim every found in result { @occurs(found.index, text, found.span) }
  claim is_in_order(result)
  claim if @search_misses_nothing(text) {
    every found: Found {
      if @occurs(found.index, text, found.span) { is_covered(found, result) }
    }
  }

  key = SearchKey(text, @case)
  var all = List<Found>()
  for index, needle_ends in @search(key.text) {
    for hit in @outer_hits(index, needle_ends, text, key) {
      span = Span { start: key.original_offset(hit.start), end: key.original_offset(hit.end) }
      all.push(Found { index, span })
    }
  }

  all
}

// Returns the spans of the key that match one phrase, except those that lie within another.
fn Finder.outer_hits(
  self,
  index: Size,
  needle_ends: [Size],
  text: Str,
  key: SearchKey,
) -> List<Span> {
  clue = @patterns[index].clue
  var hits = List<Span>(), untried = 0, reached = 0
  for needle_end in needle_ends {
    // The starts are tried in order, so a hit is within an earlier one unless it reaches further.
    for start in max(untried, needle_end - clue.farthest)..=needle_end - clue.nearest {
      untried = start + 1
      if @farthest_end(index, start, text, key) is some(end) and end > reached {
        hits.push(Span { start, end })
        reached = end
      }
    }
  }

  hits
}

// Returns the end of the longest hit that begins at `start` in the key.
fn Finder.farthest_end(self, index: Size, start: Size, text: Str, key: SearchKey) -> Size? {
  words = @patterns[index].words
  rest = key.text.bytes[start..]

  // This is only a shortcut, for the usual search, where edges don't matter.
  if words is [whole] and whole.spellings.is_empty() and not @needs_whole_words {
    return if rest.starts_with(whole.typed) { start + whole.typed.size } else { none }
  }

  // Edges take longer to look up, so that waits until there's a mix which may need them.
  var farthest: Size? = none
  for size in mixes.sizes(words, rest, true, true) {
    begins_at_edge = word_edges.is_edge(text, key.original_offset(start))
    ends_at_edge = word_edges.is_edge(text, key.original_offset(start + size))
    is_allowed = begins_at_edge and ends_at_edge
      or not @needs_whole_words and mixes.sizes(words, rest, begins_at_edge, ends_at_edge).has(size)
    if is_allowed { farthest = max(farthest else 0, start + size) }
  }

  farthest
}

// Returns the places in `key` where a needle ends, by the index of its phrase. The library only
// tests its overlapping search, so their order is checked here, which lets the proofs rely on it.
fn Finder.search(self, key: Str) -> Map<Size, List<Size>> {
  claim every _, ends in result {
    ends.is_sorted() and every end in ends { end <= key.size }
  }

  // It takes too many steps to try on a longer key.
  tested claim if key.size <= 40 { @has_every_needle(result, key) }

  var ends = Map<Size, List<Size>>(), latest = 0
  @searcher.each_end(key.bytes, (end, needle) => {
    if not (latest <= end <= key.size) { panic("the search gave a match that's out of order") }
    latest = end
    ends.get_or_insert(@owners[needle], []).push(end)
  })

  ends
}

spec fn Finder.has_every_needle(self, ends: Map<Size, List<Size>>, key: [u8]) -> Bool {
  every index, pattern in @patterns { has_needles(ends.get(index) else [], pattern.clue, key) }
}

spec fn has_needles(ends: [Size], clue: Clue, key: [u8]) -> Bool {
  every needle in clue.needles {
    every at in 0..=key.size {
      if appears_at(key, needle, at) { ends.any(end => end == at + needle.size) }
    }
  }
}
