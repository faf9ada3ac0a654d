// Tries one phrase at the places that a clue points to. A hit is a span of the text's key that has
// the phrase, and an occurrence is the same span in the text itself.
import ./mixes { Clue, Word }
import ./needles { Ends, misses_none }
import ./patterns { Pattern }
import ./search_key { KeyText, SearchKey }
import ./span { Span, are_in_order, has_around }
import ./word_edges

part proofs/hits

// Returns the phrase's occurrences, except those that lie within another. It's only tried near the
// places where this clue's needles end.
pub fn outer_spans(
  pattern: Pattern,
  clue: Clue,
  ends: Ends,
  text: Str,
  key: SearchKey,
) -> List<Span> {
  proved require key.is_of(text) and clue.is_in_every_mix(pattern.words)
  claim are_in_order(result) and every span in result { pattern.occurs(text, span, key.case) }
  claim if misses_none(ends, clue.needles, text, key) {
    every span: Span {
      if pattern.occurs(text, span, key.case) { has_around(result, span.start, span.end) }
    }
  }

  var spans = outer_hits(pattern, clue, clue.ends_in(ends), text, key)
  spec hits = spans
  for at in 0..spans.size {
    // The spans so far have been taken from the key back to the text.
    invariant every i in 0..at { original_span(key, hits[i].start, hits[i].end, spans[i]) }

    hit = spans[at]
    spans[at] = Span { start: key.original_offset(hit.start), end: key.original_offset(hit.end) }
  }

  proof hits_lead_to_spans(pattern, hits, spans, text, key)
  spans
}

// The key from `start` to `end` is a mix of this phrase's words, in a place where that may be.
spec fn is_hit(pattern: Pattern, start: Int, end: Int, text: Str, key: SearchKey) -> Bool {
  opaque

  claim if result { 0 <= start <= end <= key.text.size }

  0 <= start <= end <= key.text.size
    and pattern.accepts(key.text.bytes[start..end], text, key.offset(start), key.offset(end))
}

// The same as `outer_spans`, but these are spans of the key.
fn outer_hits(
  pattern: Pattern,
  clue: Clue,
  needle_ends: [Size],
  text: Str,
  key: SearchKey,
) -> List<Span> {
  proved require needle_ends.is_sorted()
  proved require clue.is_in_every_mix(pattern.words)
  claim are_in_order(result)
    and every hit in result { is_hit(pattern, hit.start, hit.end, text, key) }
  claim if clue.ends_only_at(needle_ends, text, key) { covers_all(result, pattern, text, key) }

  var hits = List<Span>(), untried = 0, reached = 0
  for at, needle_end in needle_ends {
    invariant untried >= 0 and every i in 0..at { needle_ends[i] - clue.nearest < untried }
    invariant covers_before(untried, hits, pattern, clue, needle_ends, text, key)

    first = max(untried, needle_end - clue.farthest)
    untried = max(first, needle_end - clue.nearest + 1)
    for start in first..untried {
      invariant are_in_order(hits) and reached == (hits.last()?.end else 0)
      invariant every hit in hits {
        hit.start < start and hit.end <= reached and is_hit(pattern, hit.start, hit.end, text, key)
      }

      // No hit that begins earlier has been missed.
      invariant covers_before(start, hits, pattern, clue, needle_ends, text, key)

      // The starts are tried in order, so a hit is within an earlier one unless it reaches further.
      if farthest_end(pattern, start, text, key) is some(end) and end > reached {
        hits.push(Span { start, end })
        reached = end
      }
    }
  }

  prove every start in 0..=key.text.size {
    every end in 0..=key.text.size {
      if clue.ends_only_at(needle_ends, text, key) and is_hit(pattern, start, end, text, key) {
        has_around(hits, start, end)
      }
    }
  } by {
    hit_has_needle(pattern, start, end, clue, text, key)
  }

  hits
}

// Returns the end of the longest hit that begins at `start` in the key. This runs for every start,
// and a search with a table is about a fifth slower unless it and its two cases are inline.
inline fn farthest_end(pattern: Pattern, start: Size, text: Str, key: SearchKey) -> Size? {
  claim is_farthest_end(result, pattern, start, text, key)

  match pattern.comparison {
    :whole(phrase) => end_of_whole(pattern, phrase, start, text, key)
    :by_word(words) => farthest_end_by_word(pattern, words, start, text, key)
  }
}

// A hit goes from `start` to `farthest`, and none goes further. If it's none, no hit begins there.
spec fn is_farthest_end(
  farthest: Size?,
  pattern: Pattern,
  start: Int,
  text: Str,
  key: SearchKey,
) -> Bool {
  (if farthest is some(end) { start < end and is_hit(pattern, start, end, text, key) })
    and every end in 0..=key.text.size {
      if is_hit(pattern, start, end, text, key) { farthest is some(last) and end <= last }
    }
}

inline fn end_of_whole(
  pattern: Pattern,
  phrase: KeyText,
  start: Size,
  text: Str,
  key: SearchKey,
) -> Size? {
  proved require mixes.is_only_mix(phrase, pattern.words)
  claim is_farthest_end(result, pattern, start, text, key)

  if not key.text.bytes[start..].starts_with(phrase) { return none }
  end = start + phrase.size
  is_allowed = not pattern.needs_whole_words
    or word_edges.is_edge(text, key.original_offset(start))
      and word_edges.is_edge(text, key.original_offset(end))
  if is_allowed { end } else { none }
}

inline fn farthest_end_by_word(
  pattern: Pattern,
  words: [Word],
  start: Size,
  text: Str,
  key: SearchKey,
) -> Size? {
  proved require identical(words, pattern.words)
  claim is_farthest_end(result, pattern, start, text, key)

  rest = key.text.bytes[start..]
  prove every end in 0..=key.text.size {
    if is_hit(pattern, start, end, text, key) {
      start < end and mixes.is_mix(words, rest[..end - start], true, true)
    }
  } by {
    hit_is_whole_characters(pattern, start, end, text, key)
  }

  // Edges take longer to look up, so that waits until there's a mix which may need them.
  var farthest: Size? = none
  sizes = mixes.sizes(words, rest, true, true)
  prove every end in 0..=key.text.size {
    if is_hit(pattern, start, end, text, key) {
      any size in sizes { start + size == end }
    }
  } by {
    prove sizes.has(end - start)
  }

  for at, size in sizes {
    invariant every tried in sizes[..at] {
      if is_hit(pattern, start, start + tried, text, key) {
        farthest is some(end) and start + tried <= end
      }
    }

    begins_at_edge = word_edges.is_edge(text, key.original_offset(start))
    ends_at_edge = word_edges.is_edge(text, key.original_offset(start + size))
    is_allowed = begins_at_edge and ends_at_edge
      or not pattern.needs_whole_words
        and mixes.sizes(words, rest, begins_at_edge, ends_at_edge).has(size)
    prove is_allowed == is_hit(pattern, start, start + size, text, key)
    if is_allowed { farthest = max(farthest else 0, start + size) }
  }

  farthest
}
