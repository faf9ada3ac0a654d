// Relates the code points of a text to its bytes. This is for any text, whatever it's used for.
part proofs/code_points

pub spec fn size_in_bytes(chars: [Char]) -> Int { chars.sum(char => char.utf8_size()) }

// Returns the code point that ends at this offset, or none at the start of the text.
pub fn char_before(text: Str, at: Size) -> Char? {
  require text.is_boundary(at)
  claim result == text[..at].chars.remaining().last()
  claim if result is some(char) {
    text.is_boundary(at - char.utf8_size())
      and text[at - char.utf8_size()..at].chars.remaining() == [char]
      and text[at - char.utf8_size()..].chars.remaining() == [char] + text[at..].chars.remaining()
  }

  var earlier = text[..at]
  last = earlier.next_back()
  proof cuts(text, earlier.size, at)
  last
}
