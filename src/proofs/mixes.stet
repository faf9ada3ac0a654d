// Lemmas for mixes.stet.
part of mixes

// The last word of this mix comes after the space at this offset.
spec fn splits_at(words: [Word], piece: [u8], space: Int, begins: Bool, ends: Bool) -> Bool {
  words.size > 1
    and 0 <= space < piece.size
    and piece[space] == ' '
    and is_mix(words[..words.size - 1], piece[..space], begins, true)
    and is_written_as(words[words.size - 1], piece[space + 1..], ends)
}

// Any mix is some text, and would still be one with an edge at each end.
pub proof fn mix_is_text(words: [Word], piece: [u8], begins: Bool, ends: Bool) {
  decreases words.size
  require is_mix(words, piece, begins, ends)
  claim is_utf8(piece) and piece.size > 0 and is_mix(words, piece, true, true)

  prove every space in 0..piece.size {
    if splits_at(words, piece, space, begins, ends) {
      is_utf8(piece) and is_mix(words, piece, true, true)
    }
  } by {
    mix_is_text(words[..words.size - 1], piece[..space], begins, true)
    prove is_utf8(piece[space + 1..])
  }
}

pub proof fn typed_is_mix(words: [Word], parts: [[u8]], begins: Bool, ends: Bool) {
  decreases words.size
  require are_typed_as(words, parts) and words.size > 0
  claim is_mix(words, parts.join(" "), begins, ends)

  if words.size > 1 {
    last = words.size - 1
    typed_is_mix(words[..last], parts[..last], begins, true)
  }
}

// If no word has a spelling, the only mix is the phrase as typed.
pub proof fn plain_words_have_one_mix(words: [Word], phrase: [u8]) {
  require are_typed_as(words, phrase.parts(' ')), every word in words { word.spellings.size == 0 }
  claim is_only_mix(phrase, words)

  prove every piece: List<u8> {
    every begins: Bool {
      every ends: Bool { is_mix(words, piece, begins, ends) == (piece == phrase) }
    }
  } by {
    typed_is_mix(words, phrase.parts(' '), begins, ends)
    if is_mix(words, piece, begins, ends) {
      plain_mix_is_typed(words, phrase.parts(' '), piece, begins, ends)
    }
  }
}

pub proof fn plain_mix_is_typed(
  words: [Word],
  parts: [[u8]],
  piece: [u8],
  begins: Bool,
  ends: Bool,
) {
  decreases words.size
  require are_typed_as(words, parts), every word in words { word.spellings.size == 0 }
  require is_mix(words, piece, begins, ends)
  claim piece == parts.join(" ")

  last = words.size - 1
  prove every space in 0..piece.size {
    if splits_at(words, piece, space, begins, ends) { piece == parts.join(" ") }
  } by {
    plain_mix_is_typed(words[..last], parts[..last], piece[..space], begins, true)
  }
}

proof fn size_is_bounded(words: [Word], piece: [u8]) {
  decreases words.size
  require is_mix(words, piece, true, true)
  claim words.sum(word => word.shortest()) + words.size - 1 <= piece.size
  claim piece.size <= words.sum(word => word.longest()) + words.size - 1

  prove every space in 0..piece.size {
    if splits_at(words, piece, space, true, true) {
      words.sum(word => word.shortest()) + words.size - 1 <= piece.size
        and piece.size <= words.sum(word => word.longest()) + words.size - 1
    }
  } by {
    size_is_bounded(words[..words.size - 1], piece[..space])
  }
}

spec fn begins_with_mix(words: [Word], piece: [u8], begins: Bool, ends: Bool) -> Bool {
  any size in 0..=piece.size { is_mix(words, piece[..size], begins, ends) }
}

// A mix begins with a mix of its first words.
proof fn first_words_mix(words: [Word], count: Int, piece: [u8], begins: Bool, ends: Bool) {
  decreases words.size
  require is_mix(words, piece, begins, ends), 1 <= count <= words.size
  claim begins_with_mix(words[..count], piece, begins, ends or count < words.size)

  if count < words.size {
    prove every space in 0..piece.size {
      if splits_at(words, piece, space, begins, ends) {
        begins_with_mix(words[..count], piece, begins, true)
      }
    } by {
      first_words_mix(words[..words.size - 1], count, piece[..space], begins, true)
    }
  }
}

// The number of spaces that a mix has after its first `count` words or between them.
spec fn spaces_in(words: [Word], count: Int) -> Int { min(count, max(words.size - 1, 0)) }

spec fn is_needle_for(needle: Needle, written: [u8], is_first: Bool, is_last: Bool) -> Bool {
  needle.text == (if is_first { "" } else { " " }) + written + (if is_last { "" } else { " " })
}

// The word and each spelling have a needle. Only a spelling's needs an edge, at the phrase's ends.
spec fn Word.is_covered_by(self, needles: [Needle], is_first: Bool, is_last: Bool) -> Bool {
  any needle in needles {
    is_needle_for(needle, @typed, is_first, is_last)
      and not needle.needs_edge_before
      and not needle.needs_edge_after
  }
    and every spelling in @spellings {
      any needle in needles {
        is_needle_for(needle, spelling, is_first, is_last)
          and needle.needs_edge_before == is_first
          and needle.needs_edge_after == is_last
      }
    }
}

spec fn is_clue_for(clue: Clue, words: [Word], at: Int) -> Bool {
  0 <= at < words.size
    and words[at].is_covered_by(clue.needles, at == 0, at == words.size - 1)
    and clue.nearest == words[..at + 1].sum(word => word.shortest()) + spaces_in(words, at + 1)
    and clue.farthest == words[..at + 1].sum(word => word.longest()) + spaces_in(words, at + 1)
}

// The first `count` words make a mix of this size, and then the piece ends or has a space.
spec fn stops_at(
  words: [Word],
  count: Int,
  piece: [u8],
  size: Int,
  begins: Bool,
  ends: Bool,
) -> Bool {
  0 <= size <= piece.size
    and 1 <= count <= words.size
    and is_mix(words[..count], piece[..size], begins, ends or count < words.size)
    and if count < words.size { piece.get(size) == ' ' } else { size == piece.size }
}

proof fn first_words_stop(words: [Word], count: Int, piece: [u8], begins: Bool, ends: Bool) {
  decreases words.size
  require is_mix(words, piece, begins, ends), 1 <= count <= words.size
  claim any size in 0..=piece.size { stops_at(words, count, piece, size, begins, ends) }

  if count < words.size {
    prove every space in 0..piece.size {
      if splits_at(words, piece, space, begins, ends) {
        any size in 0..=piece.size { stops_at(words, count, piece, size, begins, ends) }
      }
    } by {
      first_words_stop(words[..words.size - 1], count, piece[..space], begins, true)
    }
  }
}

proof fn clue_is_at_stop(
  clue: Clue,
  words: [Word],
  at: Int,
  piece: [u8],
  size: Int,
  begins: Bool,
  ends: Bool,
) {
  require is_clue_for(clue, words, at), stops_at(words, at + 1, piece, size, begins, ends)
  claim clue.is_in(piece, begins, ends)

  is_last = at == words.size - 1
  mix_is_text(words[..at + 1], piece[..size], begins, ends or not is_last)
  size_is_bounded(words[..at + 1], piece[..size])
  if at == 0 {
    written_word_has_needle(clue, words[at], piece, 0, size, true, is_last, begins, ends)
  } else {
    prove every space in 0..size {
      if splits_at(words[..at + 1], piece[..size], space, begins, ends or not is_last) {
        clue.is_in(piece, begins, ends)
      }
    } by {
      written_word_has_needle(clue, words[at], piece, space + 1, size, false, is_last, begins, ends)
    }
  }
}

proof fn written_word_has_needle(
  clue: Clue,
  word: Word,
  piece: [u8],
  start: Int,
  end: Int,
  is_first: Bool,
  is_last: Bool,
  begins: Bool,
  ends: Bool,
) {
  require 0 <= start <= end <= piece.size, word.is_covered_by(clue.needles, is_first, is_last)
  require is_written_as(word, piece[start..end], (begins or not is_first) and (ends or not is_last))
  require if is_first { start == 0 } else { piece.get(start - 1) == ' ' }
  require if is_last { end == piece.size } else { piece.get(end) == ' ' }

  spec needle_end = if is_last { end } else { end + 1 }

  require clue.nearest <= needle_end <= clue.farthest

  claim clue.is_in(piece, begins, ends)

  prove every needle in clue.needles {
    if is_needle_for(needle, piece[start..end], is_first, is_last) {
      appears_at(piece, needle.text, needle_end - needle.text.size)
    }
  }
}

proof fn clue_is_in_every_mix(clue: Clue, words: [Word], at: Int) {
  require is_clue_for(clue, words, at)
  claim clue.is_in_every_mix(words)

  prove every piece: List<u8> {
    every begins: Bool {
      every ends: Bool {
        if is_mix(words, piece, begins, ends) { clue.is_in(piece, begins, ends) }
      }
    }
  } by {
    first_words_stop(words, at + 1, piece, begins, ends)
    prove every size in 0..=piece.size {
      if stops_at(words, at + 1, piece, size, begins, ends) { clue.is_in(piece, begins, ends) }
    } by {
      clue_is_at_stop(clue, words, at, piece, size, begins, ends)
    }
  }
}
