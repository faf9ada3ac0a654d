// Finds every occurrence of a set of phrases in one pass over a text.
import unicode
import extra/multi_search
import ./document
import ./search_key { Case, SearchKey }

// A phrase in a Document's form, with single spaces between its words.
pub type Phrase = Text where it.size > 0

// Returns none if what the user typed is blank.
pub fn parse(typed: Str) -> Phrase? { Phrase.of(unicode.words(document.prepare(typed)).join(" ")) }

// Reads a phrase from each line that isn't blank.
pub fn parse_list(contents: Str) -> List<Phrase> {
  document.split_lines(contents).filter_map(line => parse(line))
}

// A range of bytes in a text.
pub data Span { start: Size, end: Size } where start <= end

pub type Finder { pub readonly phrases: List<Phrase>, case: Case, searcher: multi_search.Searcher }

pub type TooManyPhrases {}

// Of phrases that would match the same text, only the first is kept.
pub fn Finder.new(given: [Phrase], case: Case) -> Finder {
  var phrases = List<Phrase>(), keys = Set<List<u8>>()
  for phrase in given {
    key = SearchKey(phrase, case).text.into_bytes()
    if not keys.has(key) {
      keys.add(key)
      phrases.push(phrase)
    }
  }

  // The searcher's own `ignore_case` only knows ASCII, so the keys are folded instead.
  needles = keys.keys()
  searcher = multi_search.compile(needles.map(key => key[..]), :overlapping, ignore_case: false)
    else fail TooManyPhrases {}
  Finder { phrases, case, searcher }
}

// Calls `found` with each occurrence and the index of its phrase in `phrases`. The occurrences of
// any one phrase come in order of position.
pub fn Finder.each_occurrence(self, text: Str, found: fn(Int, Span)) {
  key = SearchKey(text, @case)
  @searcher.each_end(key.text.bytes, (end, index) => {
    start = end - @searcher.needle_size(index)
    found(index, Span { start: key.original_offset(start), end: key.original_offset(end) })
  })
}
