// Lemmas for finder.stet.
part of finder

proof fn occurrence_has_every_clue(
  finder: Finder,
  index: Int,
  span: Span,
  ends: Ends,
  text: Str,
  key: SearchKey,
) {
  require key.is_of(text), key.case == finder.case, finder.occurs(index, text, span)
  require misses_none(ends, finder.search.needles, text, key)
  claim every clue in finder.patterns[index].clues { clue.needles.any(needle => ends.has(needle)) }

  pattern = finder.patterns[index]
  prove every clue in pattern.clues { clue.needles.any(needle => ends.has(needle)) } by {
    hits.occurrence_has_needle(pattern, clue, span, ends, text, key)
  }
}

proof fn typed_occurs(finder: Finder, index: Int, text: Str, span: Span) {
  require finder.is_as_typed(index, text, span)
  claim finder.occurs(index, text, span)

  key = phrase_key(finder.phrases[index], finder.case)
  words = finder.patterns[index].words
  search_key.match_is_piece(text, span.start, span.end, key, finder.case)
  mixes.typed_is_mix(
    words,
    key.parts(' '),
    not word_edges.is_inside_word(text, span.start),
    not word_edges.is_inside_word(text, span.end),
  )
}

proof fn plain_occurs_as_typed(plain: Finder, index: Int, text: Str, span: Span) {
  require plain.entries.size == 0 and plain.occurs(index, text, span)
  claim plain.is_as_typed(index, text, span)

  key = phrase_key(plain.phrases[index], plain.case)
  words = plain.patterns[index].words
  tables.no_table_no_spellings(words, key, plain.entries, plain.case)
  mixes.plain_mix_is_typed(
    words,
    key.parts(' '),
    search_key.key_of(text[span.start..span.end].chars.remaining(), plain.case),
    not word_edges.is_inside_word(text, span.start),
    not word_edges.is_inside_word(text, span.end),
  )
}

proof fn typed_never_nests(finder: Finder, index: Int, text: Str, inner: Span, outer: Span) {
  require finder.is_as_typed(index, text, inner), finder.is_as_typed(index, text, outer)
  require inner.is_within(outer)
  claim inner == outer

  search_key.matches_never_nest(
    text.chars.remaining(),
    inner.start,
    inner.end,
    outer.start,
    outer.end,
    phrase_key(finder.phrases[index], finder.case),
    finder.case,
  )
}
