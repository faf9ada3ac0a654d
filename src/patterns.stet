// Gets a phrase ready for the search, and chooses the clues that say where to try it. finder.stet
// has the plan, and says why there are two choices.
import ./mixes { Clue, Word }
import ./needles { Ends }
import ./search_key { Case, KeyText }
import ./span { Span }
import ./word_edges

// How a text is compared with a phrase. If no word has a spelling, the phrase is taken whole, since
// that's rarer than any of its words, and quicker to compare.
pub type Comparison = whole(KeyText) | by_word(List<Word>)

// `words` says what matches, however it's compared. `longest` is the position of one of the clues.
pub type Pattern {
  pub readonly words: ProofOnly<List<Word>>,
  pub readonly needs_whole_words: Bool,
  pub readonly comparison: Comparison,
  pub readonly clues: List<Clue>,
  longest: Size,
}
  // The comparison accepts just the mixes of the words.
  claim match @comparison {
    :whole(phrase) => mixes.is_only_mix(phrase, @words)
    :by_word(words) => identical(words, @words)
  }

  // There's at least one clue, and any one of them leads to every mix.
  claim @longest < @clues.size
  claim every clue in @clues { clue.is_in_every_mix(@words) }

// The span has the phrase in some mix of spellings, apart from the differences that a search
// ignores.
pub spec fn Pattern.occurs(self, text: Str, span: Span, case: Case) -> Bool {
  opaque

  claim if result { span.start < span.end <= text.size }

  piece = text.slice(span.start, span.end) else return false
  key = search_key.key_of(piece.chars.remaining(), case)
  search_key.is_match(text.chars.remaining(), span.start, span.end, key, case)
    and @accepts(key, text, span.start, span.end)
}

// `piece` is the key of the text from `start` to `end`.
pub spec fn Pattern.accepts(self, piece: [u8], text: Str, start: Int, end: Int) -> Bool {
  begins_at_edge = not word_edges.is_inside_word(text, start)
  ends_at_edge = not word_edges.is_inside_word(text, end)
  mixes.is_mix(@words, piece, begins_at_edge, ends_at_edge)
    and (begins_at_edge and ends_at_edge or not @needs_whole_words)
}

pub fn Pattern.new(phrase: KeyText, take words: List<Word>, needs_whole_words: Bool) -> Pattern {
  proved require mixes.are_typed_as(words, phrase.bytes.parts(' '))
  claim identical(result.words, old words) and result.needs_whole_words == needs_whole_words

  if words.all(word => word.spellings.is_empty()) {
    proof mixes.plain_words_have_one_mix(words, phrase)
    return Pattern {
      words: proof_only(words),
      needs_whole_words,
      comparison: :whole(phrase),
      clues: [mixes.whole_clue(phrase)],
      longest: 0,
    }
  }

  // `mixes.clues` gives one for each word, in order.
  Pattern {
    words: proof_only(words),
    needs_whole_words,
    clues: mixes.clues(words),
    longest: words.find_max_by(word => word.typed.size) else panic("a word has a spelling"),
    comparison: :by_word(words),
  }
}

// Returns the clue for the word that's longest as typed, or else for the whole phrase. Before any
// text has been seen, that's the one that most texts are likely to lack.
pub fn Pattern.longest_clue(self) -> read Clue {
  claim @clues.has(result)

  @clues[@longest]
}

// Returns the clue that leaves the fewest starts to try. Only the text can tell which that is,
// since a long word may be frequent, and a short abbreviation rare.
pub fn Pattern.rarest_clue(self, ends: Ends) -> read Clue {
  claim @clues.has(result)

  @clues.min_by(clue => {
    finds = clue.needles.sum(needle => ends.get(needle)?.size else 0)
    finds * (clue.farthest - clue.nearest + 1)
  }) else panic("a pattern has a clue")
}
