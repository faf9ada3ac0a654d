// Lemmas for mixes.stet.
part of mixes

// The last word of this mix comes after the space at this offset.
spec fn splits_at(words: [Word], piece: [u8], space: Int, begins: Bool, ends: Bool) -> Bool {
  words.size > 1
    and 0 <= space < piece.size
    and piece[space] == ' '
    and is_mix(words[..words.size - 1], piece[..space], begins, true)
    and is_form(words[words.size - 1], piece[space + 1..], ends)
}

// Any mix is some text, and would still be one with an edge at each end.
pub proof fn mix_is_text(words: [Word], piece: [u8], begins: Bool, ends: Bool) {
  decreases words.size
  require is_mix(words, piece, begins, ends)
  claim is_utf8(piece) and piece.size > 0 and is_mix(words, piece, true, true)

  prove every space in 0..piece.size {
    if splits_at(words, piece, space, begins, ends) {
      is_utf8(piece) and is_mix(words, piece, true, true)
    }
  } by {
    mix_is_text(words[..words.size - 1], piece[..space], begins, true)
    prove is_utf8(piece[space + 1..])
  }
}

pub proof fn typed_is_mix(words: [Word], parts: [[u8]], begins: Bool, ends: Bool) {
  decreases words.size
  require words.size == parts.size and words.size > 0
  require every at, word in words { word.typed == parts[at] }
  claim is_mix(words, parts.join(" "), begins, ends)

  if words.size > 1 {
    last = words.size - 1
    typed_is_mix(words[..last], parts[..last], begins, true)
  }
}

proof fn size_is_bounded(words: [Word], piece: [u8]) {
  decreases words.size
  require is_mix(words, piece, true, true)
  claim words.sum(word => word.shortest()) + words.size - 1 <= piece.size
  claim piece.size <= words.sum(word => word.longest()) + words.size - 1

  prove every space in 0..piece.size {
    if splits_at(words, piece, space, true, true) {
      words.sum(word => word.shortest()) + words.size - 1 <= piece.size
        and piece.size <= words.sum(word => word.longest()) + words.size - 1
    }
  } by {
    size_is_bounded(words[..words.size - 1], piece[..space])
  }
}

spec fn begins_with_mix(words: [Word], piece: [u8], begins: Bool, ends: Bool) -> Bool {
  any size in 0..=piece.size { is_mix(words, piece[..size], begins, ends) }
}

// A mix begins with a mix of its first words.
proof fn first_words_mix(words: [Word], count: Int, piece: [u8], begins: Bool, ends: Bool) {
  decreases words.size
  require is_mix(words, piece, begins, ends), 1 <= count <= words.size
  claim begins_with_mix(words[..count], piece, begins, ends or count < words.size)

  if count < words.size {
    prove every space in 0..piece.size {
      if splits_at(words, piece, space, begins, ends) {
        begins_with_mix(words[..count], piece, begins, true)
      }
    } by {
      first_words_mix(words[..words.size - 1], count, piece[..space], begins, true)
    }
  }
}
