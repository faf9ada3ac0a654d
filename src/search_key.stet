// Text without the differences that a search ignores, and the way back to the original.
import unicode

part proofs/search_key

pub type Case = matters | ignored

// Turkish pairs İ with i and I with ı, which Unicode's folding leaves out. A file doesn't say what
// language it's in, so all four are alike.
fn fold(char: Char) -> Char {
  if char is 'İ' | 'ı' { 'i' } else { unicode.fold_char(char) }
}

// Each run of white space is one space, and letters are folded if case is ignored.
pub spec fn key_of(chars: [Char], case: Case) -> [u8] {
  claim is_utf8(result) and (result.size == 0) == (chars.size == 0)

  last = chars.last() else return []
  earlier = chars[..chars.size - 1]
  if not last.is_space() {
    key_of(earlier, case) + "{if case is :ignored { fold(last) } else { last }}"
  } else if ends_in_space(earlier) {
    key_of(earlier, case)
  } else {
    key_of(earlier, case) + " "
  }
}

spec fn ends_in_space(chars: [Char]) -> Bool { chars.last() is some(last) and last.is_space() }

// A match can begin or end after the first `count` characters, unless that's in a run of spaces.
spec fn can_cut(chars: [Char], count: Int) -> Bool {
  count == chars.size
    or 0 <= count < chars.size and not (ends_in_space(chars[..count]) and chars[count].is_space())
}

spec fn size_in_bytes(chars: [Char]) -> Int { chars.sum(char => char.utf8_size()) }

// The bytes from `start` to `end` are whole characters, whose key is `wanted`.
pub spec fn is_match(chars: [Char], start: Int, end: Int, wanted: [u8], case: Case) -> Bool {
  opaque
  any last in 0..=chars.size {
    any first in 0..=last {
      can_cut(chars, first)
        and can_cut(chars, last)
        and start == size_in_bytes(chars[..first])
        and end == size_in_bytes(chars[..last])
        and key_of(chars[first..last], case) == wanted
    }
  }
}

// These two check `is_match` against the text's own bytes. A match is a piece of the text that has
// the key, and a piece that neither begins nor ends with white space is a match for its own key.
pub proof fn match_is_piece(text: Str, start: Int, end: Int, wanted: [u8], case: Case) {
  require is_match(text.chars.remaining(), start, end, wanted, case)
  claim text.slice(start, end) is some(piece) and key_of(piece.chars.remaining(), case) == wanted

  chars = text.chars.remaining()
  prove every last in 0..=chars.size {
    every first in 0..=last {
      text.slice(size_in_bytes(chars[..first]), size_in_bytes(chars[..last])) is some(piece)
        and piece.chars.remaining() == chars[first..last]
    }
  } by {
    slice_by_chars(text, first, last)
  }
}

pub proof fn piece_is_match(text: Str, start: Size, end: Size, case: Case) {
  require start < end, text.is_boundary(start), text.is_boundary(end)

  spec chars = text[start..end].chars.remaining()

  require chars.size > 0 and not chars[0].is_space() and not ends_in_space(chars)

  claim is_match(text.chars.remaining(), start, end, key_of(chars, case), case)

  cut_by_bytes(text, end)
  cut_by_bytes(text[..end], start)
  all = text.chars.remaining()
  first = text[..start].chars.remaining().size
  last = first + chars.size
  prove all[first..last] == chars and can_cut(all, first) and can_cut(all, last)
}

// Both folding and joining spaces can change the size in bytes, so `anchors` records each place
// where the key and the original drift further apart.
pub type SearchKey {
  pub readonly text: Text,
  pub readonly original: ProofOnly<List<Char>>,
  pub readonly case: ProofOnly<Case>,
  anchors: List<Anchor>,
}
  claim @text == key_of(@original, @case)
  claim are_in_order(@anchors)
  claim lead_back(@anchors, @original, @case)

type Anchor { in_key: Int, in_original: Int }

spec fn are_in_order(anchors: [Anchor]) -> Bool {
  every j in 0..anchors.size {
    every i in 0..j { anchors[i].in_key <= anchors[j].in_key }
  }
}

// Measures from the last anchor that isn't beyond `in_key`.
spec fn follow(anchors: [Anchor], in_key: Int) -> Int {
  last = anchors.last() else return in_key
  if last.in_key > in_key { return follow(anchors[..anchors.size - 1], in_key) }
  last.in_original + in_key - last.in_key
}

// Wherever the original can be cut, the same place in the key leads back to that cut.
spec fn lead_back(anchors: [Anchor], original: [Char], case: Case) -> Bool {
  every count in 0..=original.size {
    if can_cut(original, count) {
      follow(anchors, key_of(original[..count], case).size) == size_in_bytes(original[..count])
    }
  }
}

pub fn SearchKey.new(original: Str, case: Case) -> SearchKey {
  claim result.original == original.chars.remaining() and result.case == case

  var text = "", anchors = List<Anchor>(), in_original = 0, follows_space = false
  spec var done: [Char] = []
  for char in original.chars {
    invariant done + _rest.chars.remaining() == original.chars.remaining()
    invariant text == key_of(done, case) and in_original == size_in_bytes(done)
    invariant follows_space == ends_in_space(done)

    // The anchors so far are right for all that's been read.
    invariant lead_back(anchors, done, case)

    spec earlier_anchors = anchors
    size_before = text.size
    if not char.is_space() {
      text.push_char(if case is :ignored { fold(char) } else { char })
    } else if not follows_space {
      text.push(' ')
    }

    follows_space = char.is_space()
    in_original += char.utf8_size()
    if text.size - size_before != char.utf8_size() {
      anchors.push(Anchor { in_key: text.size, in_original })
    }

    proof one_more_leads_back(earlier_anchors, anchors, done, char, case)
    spec done = done + [char]
  }

  SearchKey { text, original: proof_only(done), case: proof_only(case), anchors }
}

// Converts an offset between two characters of the key to the same place in the original.
pub fn SearchKey.original_offset(self, in_key: Int) -> Int {
  claim result == @offset(in_key)

  passed = @anchors.partition_point(anchor => anchor.in_key <= in_key)
  anchor = @anchors[..passed].last() else return in_key
  anchor.in_original + (in_key - anchor.in_key)
}

pub spec fn SearchKey.offset(self, in_key: Int) -> Int { follow(@anchors, in_key) }
