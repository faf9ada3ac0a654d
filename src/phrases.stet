// Finds every occurrence of a set of phrases in one pass over a text.
import unicode
import extra/multi_search
import ./document
import ./search_key { Case, SearchKey }
import ./word_edges

// A phrase in a Document's form, with single spaces between its words.
pub type Phrase = Text where it.size > 0

// Returns none if what the user typed is blank.
pub fn parse(typed: Str) -> Phrase? { Phrase.of(unicode.words(document.prepare(typed)).join(" ")) }

// Two phrases that differ only in their invisible characters are the same, or are both blank.
pub proof fn invisible_is_ignored(one: Str, other: Str) {
  require document.visible_codes(one) == document.visible_codes(other)
  claim parse(one) == parse(other)

  document.invisible_is_ignored(one, other)
}

// Reads a phrase from each line that isn't blank.
pub fn parse_list(contents: Str) -> List<Phrase> {
  document.split_lines(contents).filter_map(line => parse(line))
}

// A line of a table: a word, and other ways to spell it.
pub data Entry { word: Phrase, spellings: List<Phrase> }

// A range of bytes in a text.
pub data Span { start: Size, end: Size } where start <= end

// An occurrence of the phrase that has this index in `Finder.phrases`.
pub data Found { index: Size, span: Span }

// `keys` has the searcher's needles.
pub type Finder {
  pub readonly phrases: List<Phrase>,
  pub readonly case: Case,
  pub readonly needs_whole_words: Bool,
  keys: List<Text>,
  searcher: multi_search.Searcher,
}
  claim @keys.size == @phrases.size
  claim every index, key in @keys { key.size > 0 and key == phrase_key(@phrases[index], @case) }

pub type TooManyPhrases {}

spec fn phrase_key(phrase: Str, case: Case) -> [u8] {
  search_key.key_of(phrase.chars.remaining(), case)
}

// Of phrases that would match the same text, only the first is kept.
spec fn without_repeats(given: [Phrase], case: Case) -> [Phrase] {
  last = given.last() else return []
  earlier = without_repeats(given[..given.size - 1], case)
  is_repeat = earlier.any(phrase => phrase_key(phrase, case) == phrase_key(last, case))
  if is_repeat { earlier } else { earlier + [last] }
}

pub fn Finder.new(given: [Phrase], case: Case, needs_whole_words: Bool = false) -> Finder {
  claim if succeeds {
    result.phrases == without_repeats(given, case)
      and result.case == case
      and result.needs_whole_words == needs_whole_words
  }

  var phrases = List<Phrase>(), keys = List<Text>(), seen = Set<Text>()
  for at, phrase in given {
    invariant phrases == without_repeats(given[..at], case) and keys.size == phrases.size
    invariant every index, key in keys { key.size > 0 and key == phrase_key(phrases[index], case) }
    invariant every key: Text { seen.has(key) == keys.has(key) }

    key = SearchKey(phrase, case).text
    if seen.add(key) {
      keys.push(key)
      phrases.push(phrase)
    }
  }

  // The searcher's own `ignore_case` only knows ASCII, so the keys are folded instead.
  searcher = multi_search.compile(keys.map(key => key.bytes), :overlapping, ignore_case: false)
    else fail TooManyPhrases {}
  Finder { phrases, case, needs_whole_words, keys, searcher }
}

// The span has the phrase with this index, apart from the differences that a search ignores.
pub spec fn Finder.occurs(self, index: Int, text: Str, span: Span) -> Bool {
  0 <= index < @phrases.size
    and search_key.is_match(
      text.chars.remaining(),
      span.start,
      span.end,
      phrase_key(@phrases[index], @case),
      @case,
    )
    and not (@needs_whole_words and cuts_word(text, span))
}

spec fn cuts_word(text: Str, span: Span) -> Bool {
  word_edges.is_inside_word(text, span.start) or word_edges.is_inside_word(text, span.end)
}

// The occurrences of any one phrase come in order of position, and none comes twice.
pub spec fn is_in_order(all: [Found]) -> Bool {
  every j in 0..all.size {
    every i in 0..j {
      all[i].index != all[j].index or all[i].span.start < all[j].span.start
    }
  }
}

// The library doesn't prove this of its search, so the claims that need it have it as a condition.
pub spec fn Finder.search_misses_nothing(self, text: Str) -> Bool {
  key = SearchKey(text, @case).text
  @has_every_needle(@search(key), key)
}

pub fn Finder.occurrences(self, text: Str) -> List<Found> {
  claim every found in result { @occurs(found.index, text, found.span) }
  claim is_in_order(result)
  claim if @search_misses_nothing(text) {
    every found: Found {
      if @occurs(found.index, text, found.span) { result.has(found) }
    }
  }

  key = SearchKey(text, @case)
  var all = @search(key.text)
  spec hits = all
  for at in 0..all.size {
    invariant every i in 0..at { leads_to(key, hits[i], all[i]) }

    span = all[at].span
    all[at].span = Span {
      start: key.original_offset(span.start),
      end: key.original_offset(span.end),
    }
  }

  // The way back to the text keeps each hit a match, keeps their order, and reaches every match.
  prove every i, hit in hits {
    @occurs(all[i].index, text, all[i].span) or cuts_word(text, all[i].span)
  } by {
    search_key.found_is_match(key, @keys[hit.index], hit.span.start)
  }

  prove every j in 0..all.size {
    every i in 0..j {
      if all[i].index == all[j].index { all[i].span.start < all[j].span.start }
    }
  } by {
    search_key.cuts_keep_order(key, hits[i].span.start, hits[j].span.start)
  }

  prove every found: Found {
    if @search_misses_nothing(text) and @occurs(found.index, text, found.span) { all.has(found) }
  } by {
    search_key.match_is_found(key, @keys[found.index], found.span.start, found.span.end)
  }

  if @needs_whole_words {
    all.retain(found => {
      word_edges.is_edge(text, found.span.start) and word_edges.is_edge(text, found.span.end)
    })
  }

  all
}

spec fn leads_to(key: SearchKey, hit: Found, found: Found) -> Bool {
  found.index == hit.index
    and found.span.start == key.offset(hit.span.start)
    and found.span.end == key.offset(hit.span.end)
}

// Returns the places in `key` that have a needle. The library only tests its overlapping search, so
// each place is checked here, which lets the proofs rely on it.
fn Finder.search(self, key: Str) -> List<Found> {
  claim every hit in result { @is_needle_at(hit, key) }
  claim is_in_order(result)

  // It takes too many steps to try on a longer key.
  tested claim if key.size <= 40 { @has_every_needle(result, key) }

  var hits = List<Found>(), latest_starts = List.filled(@keys.size, -1)
  @searcher.each_end(key.bytes, (end, index) => {
    invariant is_in_order(hits) and latest_starts.size == @keys.size
    invariant every hit in hits {
      @is_needle_at(hit, key) and hit.span.start <= latest_starts[hit.index]
    }

    start = end - @keys[index].size
    if start <= latest_starts[index] or key.bytes[start..end] != @keys[index].bytes {
      panic("the search gave a match that's wrong or out of order")
    }

    latest_starts[index] = start
    hits.push(Found { index, span: Span { start, end } })
  })

  hits
}

spec fn Finder.is_needle_at(self, hit: Found, key: [u8]) -> Bool {
  hit.index < @keys.size
    and appears_at(key, @keys[hit.index], hit.span.start)
    and hit.span.end == hit.span.start + @keys[hit.index].size
}

spec fn Finder.has_every_needle(self, hits: [Found], key: [u8]) -> Bool {
  every index, needle in @keys {
    every at in 0..=key.size {
      if appears_at(key, needle, at) {
        hits.any(hit => hit.index == index and hit.span.start == at)
      }
    }
  }
}
