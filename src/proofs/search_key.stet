// Lemmas for search_key.stet.
part of search_key

spec fn all_but_last(letters: [Char]) -> [Char] { letters[..max(letters.size - 1, 0)] }

// Each cut before the end of `chars` is in the first `size` bytes of the key, and leads back.
spec fn lead_back_inside(anchors: [Anchor], chars: [Char], case: Case, size: Int) -> Bool {
  every count in 0..chars.size {
    if can_cut(chars, count, case) {
      in_key = key_of(chars[..count], case).size
      in_key <= size and follow(anchors, in_key) == size_in_bytes(chars[..count])
    }
  }
}

proof fn letters_are_alike(one: [Char], other: [Char], case: Case) {
  require one.size == other.size
  require every at, char in one {
    char == other[at] or char is '\'' | '’' | '‘' and other[at] is '\'' | '’' | '‘'
  }

  claim letters_of(one, case) == letters_of(other, case)

  if one.size > 0 {
    letters_are_alike(one[..one.size - 1], other[..one.size - 1], case)
  }
}

// Whatever is found in the key is a match in the original.
pub proof fn found_is_match(key: SearchKey, wanted: [u8], at: Int) {
  require is_utf8(wanted), wanted.size > 0, appears_at(key.text, wanted, at)
  claim is_match(key.original, key.offset(at), key.offset(at + wanted.size), wanted, key.case)

  utf8_match(key.text, wanted, at)
  first = cut_at(key.original, at, key.case)
  last = cut_at(key.original, at + wanted.size, key.case)
  cuts_keep_order(key, at, at + wanted.size)
  key_of_slice(key.original, first, last, key.case)
}

// Every match in the original can be found in the key.
pub proof fn match_is_found(key: SearchKey, wanted: [u8], start: Int, end: Int) {
  require is_match(key.original, start, end, wanted, key.case)
  claim any at in 0..=key.text.size {
    appears_at(key.text, wanted, at)
      and key.offset(at) == start
      and key.offset(at + wanted.size) == end
  }

  prove every last in 0..=key.original.size {
    every first in 0..=last {
      if can_cut(key.original, first, key.case) and can_cut(key.original, last, key.case) {
        at = key_of(key.original[..first], key.case).size
        part = key_of(key.original[first..last], key.case)
        appears_at(key.text, part, at)
          and key.offset(at) == size_in_bytes(key.original[..first])
          and key.offset(at + part.size) == size_in_bytes(key.original[..last])
      }
    }
  } by {
    key_of_slice(key.original, first, last, key.case)
  }
}

// A later place in the key is a later place in the original.
pub proof fn cuts_keep_order(key: SearchKey, earlier: Int, later: Int) {
  require key.text.bytes.is_boundary(earlier), key.text.bytes.is_boundary(later), earlier < later
  claim key.offset(earlier) < key.offset(later)
  claim cut_at(key.original, earlier, key.case) < cut_at(key.original, later, key.case)

  first = cut_at(key.original, earlier, key.case)
  last = cut_at(key.original, later, key.case)
  if last <= first { key_of_slice(key.original, last, first, key.case) }
}

// Of two matches for one key, neither lies within the other.
pub proof fn matches_never_nest(
  chars: [Char],
  start: Int,
  end: Int,
  outer_start: Int,
  outer_end: Int,
  wanted: [u8],
  case: Case,
) {
  require is_match(chars, start, end, wanted, case),
    is_match(chars, outer_start, outer_end, wanted, case)
  require outer_start <= start and end <= outer_end
  claim start == outer_start and end == outer_end

  prove every last in 0..=chars.size {
    every first in 0..=last {
      if can_cut(chars, first, case) and can_cut(chars, last, case) {
        key_of(chars[..last], case).size
            == key_of(chars[..first], case).size + key_of(chars[first..last], case).size
          and (first == last or key_of(chars[first..last], case).size > 0)
          and size_in_bytes(chars[..last]) - size_in_bytes(chars[..first]) >= last - first
      }
    }
  } by {
    key_of_slice(chars, first, last, case)
  }
}

// The cut in `chars` that's at this offset in their key.
spec fn cut_at(chars: [Char], in_key: Int, case: Case) -> Int {
  claim 0 <= result <= chars.size
  claim if key_of(chars, case).is_boundary(in_key) {
    can_cut(chars, result, case) and key_of(chars[..result], case).size == in_key
  }

  if chars.size == 0 or in_key >= key_of(chars, case).size { return chars.size }
  cut_at(chars[..chars.size - 1], in_key, case)
}

proof fn key_of_slice(chars: [Char], first: Int, last: Int, case: Case) {
  require can_cut(chars, first, case), can_cut(chars, last, case), first <= last
  claim key_of(chars[..last], case).size
    == key_of(chars[..first], case).size + key_of(chars[first..last], case).size
  claim appears_at(
    key_of(chars, case),
    key_of(chars[first..last], case),
    key_of(chars[..first], case).size,
  )

  // The two cuts split the key in three, and the slice's key is the middle part.
  key_splits_at_cut(chars, last, case)
  key_splits_at_cut(chars[..last], first, case)
}

proof fn key_splits_at_cut(chars: [Char], count: Int, case: Case) {
  require can_cut(chars, count, case)
  claim key_of(chars, case) == key_of(chars[..count], case) + key_of(chars[count..], case)

  letters_split_at_cut(chars, count, case)
  encoded_splits(letters_of(chars[..count], case), letters_of(chars[count..], case))
}

proof fn letters_split_at_cut(chars: [Char], count: Int, case: Case) {
  require can_cut(chars, count, case)
  claim letters_of(chars, case)
    == letters_of(chars[..count], case) + letters_of(chars[count..], case)

  if count < chars.size { letters_split_at_cut(chars[..chars.size - 1], count, case) }
}

proof fn encoded_splits(first: [Char], second: [Char]) {
  claim encoded(first + second) == encoded(first) + encoded(second)

  if second.size > 0 { encoded_splits(first, second[..second.size - 1]) }
}
