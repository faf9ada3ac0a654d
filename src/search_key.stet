// Text without the differences that a search ignores, and the way back to the original.
import unicode
import ./code_points { size_in_bytes }

part proofs/search_key

pub type Case = matters | ignored

// The text of a key that's searched for: a phrase, a word or a spelling.
pub type KeyText = Text where it.size > 0

// Turkish pairs İ with i and I with ı, which Unicode's folding leaves out. A file doesn't say what
// language it's in, so all four are alike.
fn fold(char: Char) -> Char {
  if char is 'İ' | 'ı' { 'i' } else { unicode.fold_char(char) }
}

// What stands for this character in a key, unless it's white space.
fn letter_for(char: Char, case: Case) -> Char {
  if char is '’' | '‘' { '\'' } else if case is :ignored { fold(char) } else { char }
}

// The marks that Unicode composes with Latin, Greek and Cyrillic letters.
fn is_accent(char: Char) -> Bool { char is '\u{300}'..='\u{36f}' }

// Returns the folded letter that `letter` and the accent `next` make, if there's one in either
// case. Text is already composed, but ẖ has no composed capital, so H̱ comes as two code points.
fn with_accent(letter: Char, next: Char) -> Char? {
  claim result is none or is_accent(next)

  if not is_accent(next) { return none }
  fold(try (composed(letter, next) else composed(unicode.upper_char(letter), next)))
}

// Unlike `compose_chars`, this allows for accents that have to change places, as in ῷ.
fn composed(letter: Char, accent: Char) -> Char? {
  [char] = unicode.nfc("{letter}{accent}").char_list() else return none
  char
}

// Each run of white space is one space, and each apostrophe is straight. If case is ignored,
// letters are folded and composed again.
spec fn letters_of(chars: [Char], case: Case) -> [Char] {
  claim (result.size == 0) == (chars.size == 0)

  last = chars.last() else return []
  earlier = chars[..chars.size - 1]
  letters = letters_of(earlier, case)
  if accented(letters, last, case) is some(letter) {
    letters[..letters.size - 1] + [letter]
  } else if not last.is_space() {
    letters + [letter_for(last, case)]
  } else if ends_in_space(earlier) {
    letters
  } else {
    letters + [' ']
  }
}

// What the last of the letters becomes, if `next` is an accent that joins it.
spec fn accented(letters: [Char], next: Char, case: Case) -> Char? {
  if case is :ignored and letters.last() is some(last) { with_accent(last, next) } else { none }
}

spec fn ends_in_space(chars: [Char]) -> Bool { chars.last() is some(last) and last.is_space() }

spec fn encoded(letters: [Char]) -> [u8] {
  claim is_utf8(result) and (result.size == 0) == (letters.size == 0)

  last = letters.last() else return []
  encoded(letters[..letters.size - 1]) + "{last}"
}

pub spec fn key_of(chars: [Char], case: Case) -> [u8] { encoded(letters_of(chars, case)) }

// Changing one apostrophe to another never changes a key.
pub proof fn apostrophes_are_alike(one: [Char], other: [Char], case: Case) {
  require one.size == other.size
  require every at, char in one {
    char == other[at] or char is '\'' | '’' | '‘' and other[at] is '\'' | '’' | '‘'
  }

  claim key_of(one, case) == key_of(other, case)

  letters_are_alike(one, other, case)
}

// A match can begin or end after the first `count` characters, unless the next is part of the same
// letter or run of spaces.
spec fn can_cut(chars: [Char], count: Int, case: Case) -> Bool {
  opaque
  count == chars.size
    or 0 <= count < chars.size
      and not (ends_in_space(chars[..count]) and chars[count].is_space())
      and accented(letters_of(chars[..count], case), chars[count], case) is none
}

// The bytes from `start` to `end` are whole characters, whose key is `wanted`.
pub spec fn is_match(chars: [Char], start: Int, end: Int, wanted: [u8], case: Case) -> Bool {
  opaque
  any last in 0..=chars.size {
    any first in 0..=last {
      can_cut(chars, first, case)
        and can_cut(chars, last, case)
        and start == size_in_bytes(chars[..first])
        and end == size_in_bytes(chars[..last])
        and key_of(chars[first..last], case) == wanted
    }
  }
}

// These two check `is_match` against the text's own bytes. A match is a piece of the text that has
// the key. A piece is a match for its own key, if it neither begins nor ends with white space, and
// isn't cut just before an accent while case is ignored.
pub proof fn match_is_piece(text: Str, start: Int, end: Int, wanted: [u8], case: Case) {
  require is_match(text.chars.remaining(), start, end, wanted, case)
  claim text.slice(start, end) is some(piece) and key_of(piece.chars.remaining(), case) == wanted

  chars = text.chars.remaining()
  prove every last in 0..=chars.size {
    every first in 0..=last {
      text.slice(size_in_bytes(chars[..first]), size_in_bytes(chars[..last])) is some(piece)
        and piece.chars.remaining() == chars[first..last]
    }
  } by {
    code_points.slice_by_chars(text, first, last)
  }
}

pub proof fn piece_is_match(text: Str, start: Size, end: Size, case: Case) {
  require start < end, text.is_boundary(start), text.is_boundary(end)

  spec chars = text[start..end].chars.remaining()

  require chars.size > 0 and not chars[0].is_space() and not ends_in_space(chars)
  require if case is :ignored {
    not is_accent(chars[0])
      and not (text[end..].chars.remaining().first() is some(next) and is_accent(next))
  }

  claim is_match(text.chars.remaining(), start, end, key_of(chars, case), case)

  code_points.cut_by_bytes(text, end)
  code_points.cut_by_bytes(text[..end], start)
  all = text.chars.remaining()
  first = text[..start].chars.remaining().size
  last = first + chars.size
  prove all[first..last] == chars and can_cut(all, first, case) and can_cut(all, last, case)
}

// Folding, composing and joining spaces can all change the size in bytes, so `anchors` records each
// place where the key and the original drift further apart.
pub type SearchKey {
  pub readonly text: Text,
  pub readonly original: ProofOnly<List<Char>>,
  pub readonly case: ProofOnly<Case>,
  anchors: List<Anchor>,
}
  claim @text == key_of(@original, @case)
  claim are_in_order(@anchors)
  claim lead_back(@anchors, @original, @case)

pub spec fn SearchKey.is_of(self, text: Str) -> Bool { @original == text.chars.remaining() }

type Anchor { in_key: Int, in_original: Int }

spec fn are_in_order(anchors: [Anchor]) -> Bool {
  every j in 0..anchors.size {
    every i in 0..j { anchors[i].in_key <= anchors[j].in_key }
  }
}

// Measures from the last anchor that isn't beyond `in_key`.
spec fn follow(anchors: [Anchor], in_key: Int) -> Int {
  last = anchors.last() else return in_key
  if last.in_key > in_key { return follow(anchors[..anchors.size - 1], in_key) }
  last.in_original + in_key - last.in_key
}

// Wherever the original can be cut, the same place in the key leads back to that cut.
spec fn lead_back(anchors: [Anchor], original: [Char], case: Case) -> Bool {
  every count in 0..=original.size {
    if can_cut(original, count, case) {
      follow(anchors, key_of(original[..count], case).size) == size_in_bytes(original[..count])
    }
  }
}

pub fn SearchKey.new(original: Str, case: Case) -> SearchKey {
  claim result.original == original.chars.remaining() and result.case == case

  var text = "", anchors = List<Anchor>(), in_original = 0, follows_space = false
  var held: Char? = none  // The latest letter waits here, since an accent may yet join it.
  spec var done: [Char] = []
  for char in original.chars {
    invariant done + _rest.chars.remaining() == original.chars.remaining()
    invariant in_original == size_in_bytes(done) and follows_space == ends_in_space(done)
    invariant are_in_order(anchors) and every anchor in anchors { anchor.in_key <= text.size }
    invariant held == letters_of(done, case).last()
    invariant text == encoded(all_but_last(letters_of(done, case)))

    // The anchors so far are right for every cut before the held letter.
    invariant lead_back_inside(anchors, done, case, text.size)

    if case is :ignored and held is some(letter) and with_accent(letter, char) is some(both) {
      held = both
    } else if not (follows_space and char.is_space()) {
      if held is some(letter) { push_letter(edit text, edit anchors, letter, in_original) }
      held = if char.is_space() { ' ' } else { letter_for(char, case) }
    }

    follows_space = char.is_space()
    in_original += char.utf8_size()
    spec done = done + [char]
  }

  if held is some(letter) { push_letter(edit text, edit anchors, letter, in_original) }
  SearchKey { text, original: proof_only(done), case: proof_only(case), anchors }
}

// Adds a letter to a key, given the offset where it ends in the original.
fn push_letter(edit text: Text, edit anchors: List<Anchor>, letter: Char, in_original: Int) {
  proved require are_in_order(anchors) and every anchor in anchors { anchor.in_key <= text.size }
  claim are_in_order(anchors) and every anchor in anchors { anchor.in_key <= text.size }
  claim text == old text + "{letter}"

  // The letter's end leads back to that offset, and earlier places lead where they did.
  claim follow(anchors, text.size) == in_original
  claim every in_key in 0..=(old text).size {
    follow(anchors, in_key) == follow(old anchors, in_key)
  }

  text.push_char(letter)
  drift = if anchors.last() is some(anchor) { anchor.in_original - anchor.in_key } else { 0 }
  if in_original - text.size != drift { anchors.push(Anchor { in_key: text.size, in_original }) }
}

// Converts an offset between two characters of the key to the same place in the original.
pub fn SearchKey.original_offset(self, in_key: Int) -> Int {
  claim result == @offset(in_key)

  passed = @anchors.partition_point(anchor => anchor.in_key <= in_key)
  anchor = @anchors[..passed].last() else return in_key
  anchor.in_original + (in_key - anchor.in_key)
}

pub spec fn SearchKey.offset(self, in_key: Int) -> Int { follow(@anchors, in_key) }
