// Lemmas for hits.stet.
part of hits

spec fn original_span(key: SearchKey, start: Int, end: Int, span: Span) -> Bool {
  span.start == key.offset(start) and span.end == key.offset(end)
}

// The clue's distances allow a mix to begin at `start`, given where its needles end.
spec fn is_near(start: Int, needle_ends: [Size], clue: Clue) -> Bool {
  any end in needle_ends { end - clue.farthest <= start <= end - clue.nearest }
}

spec fn covers_all(hits: [Span], pattern: Pattern, text: Str, key: SearchKey) -> Bool {
  every start in 0..=key.text.size {
    every end in 0..=key.text.size {
      if is_hit(pattern, start, end, text, key) { has_around(hits, start, end) }
    }
  }
}

// Every hit that's near a needle, and begins before `limit`, is within one of `hits`.
spec fn covers_before(
  limit: Int,
  hits: [Span],
  pattern: Pattern,
  clue: Clue,
  needle_ends: [Size],
  text: Str,
  key: SearchKey,
) -> Bool {
  every start in 0..limit {
    every end in 0..=key.text.size {
      if is_hit(pattern, start, end, text, key) and is_near(start, needle_ends, clue) {
        has_around(hits, start, end)
      }
    }
  }
}

proof fn hit_is_whole_characters(
  pattern: Pattern,
  start: Int,
  end: Int,
  text: Str,
  key: SearchKey,
) {
  require is_hit(pattern, start, end, text, key)
  claim 0 <= start < end <= key.text.size
  claim key.text.bytes.is_boundary(start) and key.text.bytes.is_boundary(end)
  claim is_utf8(key.text.bytes[start..end])
  claim mixes.is_mix(pattern.words, key.text.bytes[start..end], true, true)

  mixes.mix_is_text(
    pattern.words,
    key.text.bytes[start..end],
    not word_edges.is_inside_word(text, key.offset(start)),
    not word_edges.is_inside_word(text, key.offset(end)),
  )
}

proof fn hit_has_needle(
  pattern: Pattern,
  start: Int,
  end: Int,
  clue: Clue,
  text: Str,
  key: SearchKey,
) {
  require is_hit(pattern, start, end, text, key)
  require clue.is_in_every_mix(pattern.words)
  claim any needle in clue.needles {
    any at in 0..=key.text.size {
      appears_at(key.text, needle.text, at)
        and needle.has_edges_spec(at + needle.text.size, text, key)
        and clue.nearest <= at + needle.text.size - start <= clue.farthest
    }
  }

  hit_is_whole_characters(pattern, start, end, text, key)
  prove clue.is_in(
    key.text.bytes[start..end],
    not word_edges.is_inside_word(text, key.offset(start)),
    not word_edges.is_inside_word(text, key.offset(end)),
  )
}

// The way back to the text keeps each hit a match.
proof fn hit_occurs(pattern: Pattern, hit: Span, span: Span, text: Str, key: SearchKey) {
  require key.is_of(text), is_hit(pattern, hit.start, hit.end, text, key)
  require original_span(key, hit.start, hit.end, span)
  claim pattern.occurs(text, span, key.case)

  hit_is_whole_characters(pattern, hit.start, hit.end, text, key)
  piece = key.text.bytes[hit.start..hit.end]
  search_key.found_is_match(key, piece, hit.start)
  search_key.match_is_piece(text, span.start, span.end, piece, key.case)
}

// It also reaches every match.
proof fn occurrence_is_hit(pattern: Pattern, span: Span, text: Str, key: SearchKey) {
  require key.is_of(text), pattern.occurs(text, span, key.case)
  claim any start in 0..=key.text.size {
    any end in 0..=key.text.size {
      is_hit(pattern, start, end, text, key) and original_span(key, start, end, span)
    }
  }

  piece = search_key.key_of(text[span.start..span.end].chars.remaining(), key.case)
  search_key.match_is_found(key, piece, span.start, span.end)
}

// And it keeps the order of any two hits' starts, and of their ends.
proof fn hits_keep_order(
  pattern: Pattern,
  start: Int,
  end: Int,
  other: Span,
  text: Str,
  key: SearchKey,
) {
  require is_hit(pattern, start, end, text, key)
  require is_hit(pattern, other.start, other.end, text, key)
  claim (other.start < start) == (key.offset(other.start) < key.offset(start))
  claim (other.end < end) == (key.offset(other.end) < key.offset(end))

  hit_is_whole_characters(pattern, start, end, text, key)
  hit_is_whole_characters(pattern, other.start, other.end, text, key)
  if other.start < start { search_key.cuts_keep_order(key, other.start, start) }
  if start < other.start { search_key.cuts_keep_order(key, start, other.start) }
  if other.end < end { search_key.cuts_keep_order(key, other.end, end) }
  if end < other.end { search_key.cuts_keep_order(key, end, other.end) }
}

proof fn hits_lead_to_spans(
  pattern: Pattern,
  hits: [Span],
  spans: [Span],
  text: Str,
  key: SearchKey,
) {
  require key.is_of(text), are_in_order(hits), spans.size == hits.size
  require every i, hit in hits {
    is_hit(pattern, hit.start, hit.end, text, key)
      and original_span(key, hit.start, hit.end, spans[i])
  }

  claim are_in_order(spans) and every span in spans { pattern.occurs(text, span, key.case) }
  claim if covers_all(hits, pattern, text, key) {
    every span: Span {
      if pattern.occurs(text, span, key.case) { has_around(spans, span.start, span.end) }
    }
  }

  prove every i, span in spans { pattern.occurs(text, span, key.case) } by {
    hit_occurs(pattern, hits[i], span, text, key)
  }

  prove every j in 0..spans.size {
    every i in 0..j { spans[i].is_before(spans[j]) }
  } by {
    hits_keep_order(pattern, hits[j].start, hits[j].end, hits[i], text, key)
  }

  prove every start in 0..=key.text.size {
    every end in 0..=key.text.size {
      every i, hit in hits {
        if is_hit(pattern, start, end, text, key) and hit.start <= start and end <= hit.end {
          spans[i].start <= key.offset(start) and key.offset(end) <= spans[i].end
        }
      }
    }
  } by {
    hits_keep_order(pattern, start, end, hit, text, key)
  }

  prove every span: Span {
    if covers_all(hits, pattern, text, key) and pattern.occurs(text, span, key.case) {
      has_around(spans, span.start, span.end)
    }
  } by {
    occurrence_is_hit(pattern, span, text, key)
  }
}

// Wherever a phrase occurs, a needle of each of its clues is found.
pub proof fn occurrence_has_needle(
  pattern: Pattern,
  clue: Clue,
  span: Span,
  ends: Ends,
  text: Str,
  key: SearchKey,
) {
  require key.is_of(text), pattern.occurs(text, span, key.case), clue.is_in_every_mix(pattern.words)
  require misses_none(ends, clue.needles, text, key)
  claim clue.needles.any(needle => ends.has(needle))

  occurrence_is_hit(pattern, span, text, key)
  prove every start in 0..=key.text.size {
    every end in 0..=key.text.size {
      if is_hit(pattern, start, end, text, key) { clue.needles.any(needle => ends.has(needle)) }
    }
  } by {
    hit_has_needle(pattern, start, end, clue, text, key)
  }
}
