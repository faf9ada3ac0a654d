import ./needles { NeedleSearch }
import ./search_key { SearchKey }
import ./tables { Spellings }

fn pattern_of(phrase: KeyText, table_lines: Str) -> Pattern {
  words = Spellings(tables.parse(table_lines), :matters).words_of(phrase)
  Pattern(phrase, words, needs_whole_words: false)
}

fn texts_of(clue: Clue) -> List<Text> { clue.needles.map(needle => "{needle.text}") }

test "a phrase is taken whole unless one of its words has a spelling" {
  pattern = pattern_of("the common good", each("", "faith: fayth"))
  expect pattern.comparison == :whole("the common good")
  expect pattern.clues.map(clue => texts_of(clue)) == [["the common good"]]
  expect pattern_of("the common good", "the: ye").comparison is :by_word([_, _, _])
}

test "the longest word goes by how it's typed, and not by its spellings" {
  pattern = pattern_of("the common good", "common: c\ngood: goodliness")
  expect texts_of(pattern.longest_clue()) == [" common ", " c "]
}

test "a phrase is tried where its rarest word is, however short or long that's spelled" {
  pattern = pattern_of("the Majesty", "Majesty: M")
  (text, expected) = each(
    ("the Mayor, the Moor, the M, the Master, the Mint, the Mall, the Mace, the Mass", [26]),
    ("his Majesty, her Majesty, the Majesty", [30]),
  )
  search = NeedleSearch(pattern.clues.flat_map(clue => clue.needles))
  ends = search.ends_in(text, SearchKey(text, :matters))
  expect pattern.rarest_clue(ends).ends_in(ends) == expected
}
