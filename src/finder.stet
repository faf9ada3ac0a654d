// Finds every occurrence of a set of phrases in a text. The claims on `Finder.occurrences` say what
// that means.
//
// A phrase may have far too many mixes of spellings to search for them all. So the search looks for
// needles, which are the ways to write single words, and then tries the phrase near those. One
// word's needles make a clue. A phrase with no spellings has one needle, which is all of it.
//
// `Finder.new` takes the first two steps, once:
// 1. It gives each phrase a Pattern, with its words' spellings and its clues (patterns.stet).
// 2. It files each phrase under the needles of its longest word, in `owners`.
//
// `Finder.occurrences` takes the rest, for each text:
// 3. It finds all the needles in one pass over the text's key (needles.stet).
// 4. It picks the candidates, which are the phrases that are filed under a needle that was found.
// 5. It tries each candidate near its rarest word in this text, and keeps the outer matches
//    (hits.stet).
//
// So a word is chosen twice. Step 4 saves looking at every phrase for every small file, and needs
// its word before any text is seen, so length stands in for rarity. Step 5 saves trying a phrase at
// every "the" in a large file, and by then the words can be counted. Any word would give the same
// answer in either step, so both choices are only about speed.
import ./hits
import ./mixes
import ./needles { Ends, Needle, NeedleSearch, misses_none }
import ./patterns { Pattern }
import ./phrases { Phrase, key_text, phrase_key }
import ./search_key { Case, SearchKey }
import ./span { Span, are_in_order, has_around }
import ./tables { Entry, Spellings }
import ./word_edges

part proofs/finder

// An occurrence of the phrase that has this index in `Finder.phrases`.
pub data Found { index: Size, span: Span }

// `patterns` has one for each phrase, and `owners` has the indexes of the phrases that are filed
// under each needle. `search` has each needle once, however many phrases have it.
pub type Finder {
  pub readonly phrases: List<Phrase>,
  pub readonly case: Case,
  pub readonly needs_whole_words: Bool,
  pub readonly entries: ProofOnly<List<Entry>>,
  patterns: List<Pattern>,
  owners: Map<Needle, List<Size>>,
  search: NeedleSearch,
}
  claim @patterns.size == @phrases.size
  claim every index, pattern in @patterns {
    tables.are_words_of(pattern.words, phrase_key(@phrases[index], @case), @entries, @case)
      and pattern.needs_whole_words == @needs_whole_words
  }

  claim every index, pattern in @patterns { owns_a_clue(index, pattern, @owners) }
  claim every pattern in @patterns { is_searched_for(pattern, @search.needles) }

pub fn Finder.occurrences(self, text: Str) -> List<Found> {
  // Each one really is its phrase, and those of a phrase are in order.
  claim every found in result { @occurs(found.index, text, found.span) }
  claim is_in_order(result)

  // None is lost, though it may lie within a longer one.
  claim if @search_misses_nothing(text) {
    every found: Found {
      if @occurs(found.index, text, found.span) { is_covered(found, result) }
    }
  }

  key = SearchKey(text, @case)
  ends = @search.ends_in(text, key)
  candidates = @candidates(ends)
  var all = List<Found>()
  for index in candidates {
    invariant is_in_order(all)
    invariant every found in all {
      @occurs(found.index, text, found.span) and not _rest.has(found.index)
    }

    invariant if @search_misses_nothing(text) {
      every found: Found {
        if @occurs(found.index, text, found.span)
            and candidates.has(found.index)
            and not _rest.has(found.index) {
          is_covered(found, all)
        }
      }
    }

    spans = @spans_of(index, ends, text, key)
    spec earlier = all
    for at, span in spans {
      invariant all.size == earlier.size + at and all[..earlier.size] == earlier
      invariant every i in 0..at { all[earlier.size + i] == Found { index, span: spans[i] } }

      all.push(Found { index, span })
    }
  }

  prove every found: Found {
    if @search_misses_nothing(text) and @occurs(found.index, text, found.span) {
      candidates.has(found.index)
    }
  } by {
    occurrence_has_every_clue(self, found.index, found.span, ends, text, key)
  }

  all
}

// The span has the phrase with this index, in some mix of its spellings.
pub spec fn Finder.occurs(self, index: Int, text: Str, span: Span) -> Bool {
  opaque

  claim if result {
    0 <= index < @phrases.size and span.start < span.end <= text.size
  }

  0 <= index < @patterns.size and @patterns[index].occurs(text, span, @case)
}

// The occurrences of any one phrase come in order of position, and none lies within another.
pub spec fn is_in_order(all: [Found]) -> Bool {
  every j in 0..all.size {
    every i in 0..j {
      all[i].index != all[j].index or all[i].span.is_before(all[j].span)
    }
  }
}

// This occurrence is one of `all`, or lies within one that's of the same phrase.
pub spec fn is_covered(found: Found, all: [Found]) -> Bool {
  any outer in all {
    outer.index == found.index and found.span.is_within(outer.span)
  }
}

// The library doesn't prove this of its search, so the claims that need it have it as a condition.
pub spec fn Finder.search_misses_nothing(self, text: Str) -> Bool {
  opaque
  key = SearchKey(text, @case)
  misses_none(@search.ends_in(text, key), @search.needles, text, key)
}

// Whatever is listed without a table lies within something that's listed with it.
pub proof fn table_loses_nothing(plain: Finder, with_table: Finder, text: Str) {
  require plain.entries.size == 0 and plain.phrases == with_table.phrases
  require plain.case == with_table.case and plain.needs_whole_words == with_table.needs_whole_words
  claim if plain.occurrences(text) returns fewer and with_table.occurrences(text) returns more {
    if with_table.search_misses_nothing(text) {
      every found in fewer { is_covered(found, more) }
    }
  }

  prove every found: Found {
    if plain.occurs(found.index, text, found.span) {
      with_table.occurs(found.index, text, found.span)
    }
  } by {
    plain_occurs_as_typed(plain, found.index, text, found.span)
    typed_occurs(with_table, found.index, text, found.span)
  }
}

// Without a table, just the phrase as typed occurs, and each occurrence is listed itself.
pub proof fn no_table_lists_all(plain: Finder, found: Found, text: Str) {
  require plain.entries.size == 0
  claim if plain.occurrences(text) returns all {
    if plain.search_misses_nothing(text) {
      all.has(found) == plain.is_as_typed(found.index, text, found.span)
    }
  }

  if plain.is_as_typed(found.index, text, found.span) {
    typed_occurs(plain, found.index, text, found.span)
  }

  if plain.occurs(found.index, text, found.span) {
    plain_occurs_as_typed(plain, found.index, text, found.span)
    prove every outer: Span {
      if plain.occurs(found.index, text, outer) and found.span.is_within(outer) {
        outer == found.span
      }
    } by {
      typed_never_nests(plain, found.index, text, found.span, outer)
    }
  }
}

spec fn Finder.is_as_typed(self, index: Int, text: Str, span: Span) -> Bool {
  0 <= index < @phrases.size
    and search_key.is_match(
      text.chars.remaining(),
      span.start,
      span.end,
      phrase_key(@phrases[index], @case),
      @case,
    )
    and not (@needs_whole_words
      and (word_edges.is_inside_word(text, span.start)
        or word_edges.is_inside_word(text, span.end)))
}

// Returns the phrases that own a needle that was found. No other can occur.
fn Finder.candidates(self, ends: Ends) -> Set<Size> {
  claim every index, pattern in @patterns {
    if pattern.clues.all(clue => clue.needles.any(needle => ends.has(needle))) { result.has(index) }
  }

  var indexes = Set<Size>()
  for needle, _ in ends {
    invariant every done, _ in ends {
      _rest.has(done) or every owner in (@owners.get(done) else []) { indexes.has(owner) }
    }

    indexes.extend(@owners.get(needle) else [])
  }

  indexes
}

// Returns the occurrences of one phrase, except those that lie within another.
fn Finder.spans_of(self, index: Size, ends: Ends, text: Str, key: SearchKey) -> List<Span> {
  proved require key.is_of(text) and key.case == @case
  require index < @patterns.size
  claim are_in_order(result) and every span in result { @occurs(index, text, span) }
  claim if misses_none(ends, @search.needles, text, key) {
    every span: Span {
      if @occurs(index, text, span) { has_around(result, span.start, span.end) }
    }
  }

  pattern = @patterns[index]
  hits.outer_spans(pattern, pattern.rarest_clue(ends), ends, text, key)
}

// Of phrases that would match the same text without a table, only the first is kept.
spec fn without_repeats(given: [Phrase], case: Case) -> [Phrase] {
  last = given.last() else return []
  earlier = without_repeats(given[..given.size - 1], case)
  is_repeat = earlier.any(phrase => phrase_key(phrase, case) == phrase_key(last, case))
  if is_repeat { earlier } else { earlier + [last] }
}

pub fn Finder.new(
  given: [Phrase],
  case: Case,
  needs_whole_words: Bool = false,
  entries: [Entry] = [],
) -> Finder {
  claim if succeeds {
    result.phrases == without_repeats(given, case)
      and result.case == case
      and result.needs_whole_words == needs_whole_words
      and result.entries == entries
  }

  spellings = Spellings(entries, case)
  var phrases = List<Phrase>(), patterns = List<Pattern>(), seen = Set<Text>()
  for at, phrase in given {
    invariant phrases == without_repeats(given[..at], case) and patterns.size == phrases.size
    invariant every index, pattern in patterns {
      tables.are_words_of(pattern.words, phrase_key(phrases[index], case), entries, case)
        and pattern.needs_whole_words == needs_whole_words
    }

    invariant every key: Text {
      seen.has(key) == phrases.any(kept => phrase_key(kept, case) == key)
    }

    key = key_text(phrase, case)
    if seen.add(key) {
      patterns.push(Pattern(key, spellings.words_of(key), needs_whole_words))
      phrases.push(phrase)
    }
  }

  search = NeedleSearch(needles_of(patterns))
  Finder {
    phrases,
    case,
    needs_whole_words,
    entries: proof_only(entries),
    owners: owners_of(patterns),
    patterns,
    search,
  }
}

spec fn is_searched_for(pattern: Pattern, needles: [Needle]) -> Bool {
  every clue in pattern.clues {
    every needle in clue.needles { needles.has(needle) }
  }
}

fn needles_of(patterns: [Pattern]) -> List<Needle> {
  claim every pattern in patterns { is_searched_for(pattern, result) }

  var needles = Set<Needle>()
  for index, pattern in patterns {
    invariant every earlier in patterns[..index] { is_searched_for(earlier, needles.keys()) }

    spec before = needles
    for at, clue in pattern.clues {
      invariant every needle in before { needles.has(needle) }
      invariant every done in pattern.clues[..at] {
        every needle in done.needles { needles.has(needle) }
      }

      needles.extend(clue.needles)
    }
  }

  needles.into_list()
}

spec fn owns_a_clue(index: Int, pattern: Pattern, owners: Map<Needle, List<Size>>) -> Bool {
  any clue in pattern.clues {
    every needle in clue.needles { (owners.get(needle) else []).any(owner => owner == index) }
  }
}

fn owners_of(patterns: [Pattern]) -> Map<Needle, List<Size>> {
  claim every index, pattern in patterns { owns_a_clue(index, pattern, result) }

  var owners = Map<Needle, List<Size>>()
  for index, pattern in patterns {
    invariant every earlier in 0..index { owns_a_clue(earlier, patterns[earlier], owners) }

    needles = pattern.longest_clue().needles
    for at, needle in needles {
      invariant every earlier in 0..index { owns_a_clue(earlier, patterns[earlier], owners) }
      invariant every done in needles[..at] { (owners.get(done) else []).has(index) }

      owners.get_or_insert(needle, []).push(index)
    }
  }

  owners
}
