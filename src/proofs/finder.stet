// Lemmas for finder.stet.
part of finder

spec fn is_key_of(key: SearchKey, text: Str, case: Case) -> Bool {
  key.original == text.chars.remaining() and key.case == case
}

spec fn original_span(key: SearchKey, start: Int, end: Int, span: Span) -> Bool {
  span.start == key.offset(start) and span.end == key.offset(end)
}

// The clue's distances allow a mix to begin at `start`, given where its needles end.
spec fn is_near(start: Int, needle_ends: [Size], clue: Clue) -> Bool {
  any end in needle_ends { end - clue.farthest <= start <= end - clue.nearest }
}

spec fn Finder.covers_all(self, hits: [Span], index: Int, text: Str, key: SearchKey) -> Bool {
  every start in 0..=key.text.size {
    every end in 0..=key.text.size {
      if @is_hit(index, start, end, text, key) { has_around(hits, start, end) }
    }
  }
}

// Every hit that's near a needle, and begins before `limit`, is within one of `hits`.
spec fn Finder.covers_before(
  self,
  limit: Int,
  hits: [Span],
  index: Int,
  clue: Clue,
  needle_ends: [Size],
  text: Str,
  key: SearchKey,
) -> Bool {
  every start in 0..limit {
    every end in 0..=key.text.size {
      if @is_hit(index, start, end, text, key) and is_near(start, needle_ends, clue) {
        has_around(hits, start, end)
      }
    }
  }
}

proof fn hit_is_whole_characters(
  finder: Finder,
  index: Int,
  start: Int,
  end: Int,
  text: Str,
  key: SearchKey,
) {
  require finder.is_hit(index, start, end, text, key)
  claim 0 <= index < finder.patterns.size and 0 <= start < end <= key.text.size
  claim key.text.bytes.is_boundary(start) and key.text.bytes.is_boundary(end)
  claim is_utf8(key.text.bytes[start..end])
  claim mixes.is_mix(finder.patterns[index].words, key.text.bytes[start..end], true, true)

  mixes.mix_is_text(
    finder.patterns[index].words,
    key.text.bytes[start..end],
    not word_edges.is_inside_word(text, key.offset(start)),
    not word_edges.is_inside_word(text, key.offset(end)),
  )
}

proof fn hit_has_needle(
  finder: Finder,
  index: Int,
  start: Int,
  end: Int,
  clue: Clue,
  text: Str,
  key: SearchKey,
) {
  require finder.is_hit(index, start, end, text, key), 0 <= index < finder.patterns.size
  require clue.is_in_every_mix(finder.patterns[index].words)
  claim any needle in clue.needles {
    any at in 0..=key.text.size {
      appears_at(key.text, needle.text, at)
        and needle.has_edges_spec(at + needle.text.size, text, key)
        and clue.nearest <= at + needle.text.size - start <= clue.farthest
    }
  }

  hit_is_whole_characters(finder, index, start, end, text, key)
  prove clue.is_in(
    key.text.bytes[start..end],
    not word_edges.is_inside_word(text, key.offset(start)),
    not word_edges.is_inside_word(text, key.offset(end)),
  )
}

// The way back to the text keeps each hit a match.
proof fn hit_occurs(finder: Finder, index: Int, hit: Span, span: Span, text: Str, key: SearchKey) {
  require is_key_of(key, text, finder.case), finder.is_hit(index, hit.start, hit.end, text, key)
  require original_span(key, hit.start, hit.end, span)
  claim finder.occurs(index, text, span)

  hit_is_whole_characters(finder, index, hit.start, hit.end, text, key)
  piece = key.text.bytes[hit.start..hit.end]
  search_key.found_is_match(key, piece, hit.start)
  search_key.match_is_piece(text, span.start, span.end, piece, finder.case)
}

// It also reaches every match.
proof fn occurrence_is_hit(finder: Finder, index: Int, span: Span, text: Str, key: SearchKey) {
  require is_key_of(key, text, finder.case), finder.occurs(index, text, span)
  claim any start in 0..=key.text.size {
    any end in 0..=key.text.size {
      finder.is_hit(index, start, end, text, key) and original_span(key, start, end, span)
    }
  }

  piece = search_key.key_of(text[span.start..span.end].chars.remaining(), finder.case)
  search_key.match_is_found(key, piece, span.start, span.end)
}

// And it keeps the order of any two hits' starts, and of their ends.
proof fn hits_keep_order(
  finder: Finder,
  index: Int,
  start: Int,
  end: Int,
  other: Span,
  text: Str,
  key: SearchKey,
) {
  require finder.is_hit(index, start, end, text, key)
  require finder.is_hit(index, other.start, other.end, text, key)
  claim (other.start < start) == (key.offset(other.start) < key.offset(start))
  claim (other.end < end) == (key.offset(other.end) < key.offset(end))

  hit_is_whole_characters(finder, index, start, end, text, key)
  hit_is_whole_characters(finder, index, other.start, other.end, text, key)
  if other.start < start { search_key.cuts_keep_order(key, other.start, start) }
  if start < other.start { search_key.cuts_keep_order(key, start, other.start) }
  if other.end < end { search_key.cuts_keep_order(key, other.end, end) }
  if end < other.end { search_key.cuts_keep_order(key, end, other.end) }
}

proof fn hits_lead_to_spans(
  finder: Finder,
  index: Int,
  hits: [Span],
  spans: [Span],
  text: Str,
  key: SearchKey,
) {
  require is_key_of(key, text, finder.case), are_in_order(hits), spans.size == hits.size
  require every i, hit in hits {
    finder.is_hit(index, hit.start, hit.end, text, key)
      and original_span(key, hit.start, hit.end, spans[i])
  }

  claim are_in_order(spans) and every span in spans { finder.occurs(index, text, span) }
  claim if finder.covers_all(hits, index, text, key) {
    every span: Span {
      if finder.occurs(index, text, span) { has_around(spans, span.start, span.end) }
    }
  }

  prove every i, span in spans { finder.occurs(index, text, span) } by {
    hit_occurs(finder, index, hits[i], span, text, key)
  }

  prove every j in 0..spans.size {
    every i in 0..j { spans[i].is_before(spans[j]) }
  } by {
    hits_keep_order(finder, index, hits[j].start, hits[j].end, hits[i], text, key)
  }

  prove every start in 0..=key.text.size {
    every end in 0..=key.text.size {
      every i, hit in hits {
        if finder.is_hit(index, start, end, text, key) and hit.start <= start and end <= hit.end {
          spans[i].start <= key.offset(start) and key.offset(end) <= spans[i].end
        }
      }
    }
  } by {
    hits_keep_order(finder, index, start, end, hit, text, key)
  }

  prove every span: Span {
    if finder.covers_all(hits, index, text, key) and finder.occurs(index, text, span) {
      has_around(spans, span.start, span.end)
    }
  } by {
    occurrence_is_hit(finder, index, span, text, key)
  }
}

proof fn occurrence_has_needle(
  finder: Finder,
  index: Int,
  span: Span,
  ends: Ends,
  text: Str,
  key: SearchKey,
) {
  require is_key_of(key, text, finder.case), finder.occurs(index, text, span)
  require misses_none(ends, finder.search.needles, text, key)
  claim every clue in finder.patterns[index].clues { clue.needles.any(needle => ends.has(needle)) }

  occurrence_is_hit(finder, index, span, text, key)
  prove every clue in finder.patterns[index].clues {
    every start in 0..=key.text.size {
      every end in 0..=key.text.size {
        if finder.is_hit(index, start, end, text, key) {
          clue.needles.any(needle => ends.has(needle))
        }
      }
    }
  } by {
    hit_has_needle(finder, index, start, end, clue, text, key)
  }
}

proof fn typed_occurs(finder: Finder, index: Int, text: Str, span: Span) {
  require finder.is_as_typed(index, text, span)
  claim finder.occurs(index, text, span)

  key = phrase_key(finder.phrases[index], finder.case)
  words = finder.patterns[index].words
  search_key.match_is_piece(text, span.start, span.end, key, finder.case)
  mixes.typed_is_mix(
    words,
    key.parts(' '),
    not word_edges.is_inside_word(text, span.start),
    not word_edges.is_inside_word(text, span.end),
  )
}

proof fn plain_occurs_as_typed(plain: Finder, index: Int, text: Str, span: Span) {
  require plain.entries.size == 0 and plain.occurs(index, text, span)
  claim plain.is_as_typed(index, text, span)

  key = phrase_key(plain.phrases[index], plain.case)
  words = plain.patterns[index].words
  tables.no_table_no_spellings(words, key, plain.entries, plain.case)
  mixes.plain_mix_is_typed(
    words,
    key.parts(' '),
    search_key.key_of(text[span.start..span.end].chars.remaining(), plain.case),
    not word_edges.is_inside_word(text, span.start),
    not word_edges.is_inside_word(text, span.end),
  )
}

proof fn typed_never_nests(finder: Finder, index: Int, text: Str, inner: Span, outer: Span) {
  require finder.is_as_typed(index, text, inner), finder.is_as_typed(index, text, outer)
  require inner.is_within(outer)
  claim inner == outer

  search_key.matches_never_nest(
    text.chars.remaining(),
    inner.start,
    inner.end,
    outer.start,
    outer.end,
    phrase_key(finder.phrases[index], finder.case),
    finder.case,
  )
}
