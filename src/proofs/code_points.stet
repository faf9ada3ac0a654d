// Lemmas for code_points.stet.
part of code_points

pub proof fn chars_are_codes(text: Str) {
  claim text.chars.remaining().size == utf8_chars(text).size
  claim every at, char in text.chars.remaining() { Int(char) == utf8_chars(text)[at] }
}

pub proof fn cut_by_bytes(text: Str, at: Size) {
  require text.is_boundary(at)
  claim text.chars.remaining() == text[..at].chars.remaining() + text[at..].chars.remaining()
  claim size_in_bytes(text[..at].chars.remaining()) == at

  utf8_chars_cut(text, at)
  chars_are_codes(text)
  chars_are_codes(text[at..])
  sizes_add_up(text[..at])
}

proof fn sizes_add_up(text: Str) {
  decreases text.size
  claim size_in_bytes(text.chars.remaining()) == text.size

  if text.size > 0 { sizes_add_up(text[utf8_width(text.bytes[0])..]) }
}

// What two cuts in a text do to its characters.
pub proof fn cuts(text: Str, first: Int, second: Int) {
  claim if first < second and text.is_boundary(first) and text.is_boundary(second) {
    between = text[first..second].chars.remaining()
    between.size > 0
      and (between.size > 1 or second == first + between[0].utf8_size())
      and text[..second].chars.remaining() == text[..first].chars.remaining() + between
      and text[first..].chars.remaining() == between + text[second..].chars.remaining()
  }

  if first < second and text.is_boundary(first) and text.is_boundary(second) {
    cut_by_bytes(text[..second], first)
    cut_by_bytes(text[first..], second - first)
  }
}

proof fn cut_by_chars(text: Str, count: Int) {
  decreases count

  spec chars = text.chars.remaining()

  require 0 <= count <= chars.size

  spec at = size_in_bytes(chars[..count])
  claim 0 <= at <= text.size
    and text.bytes.is_boundary(at)
    and text[..at].chars.remaining() == chars[..count]
    and text[at..].chars.remaining() == chars[count..]

  if count > 0 {
    size = utf8_width(text.bytes[0])
    rest = text[size..].chars.remaining()
    prove chars == [chars[0]] + rest and chars[0].utf8_size() == size
    prove chars[..count] == [chars[0]] + rest[..count - 1]
    prove at == size + size_in_bytes(rest[..count - 1])
    cut_by_chars(text[size..], count - 1)
  }

  cut_by_bytes(text, at)
}

pub proof fn slice_by_chars(text: Str, first: Int, last: Int) {
  spec chars = text.chars.remaining()

  require 0 <= first <= last <= chars.size

  claim text.slice(size_in_bytes(chars[..first]), size_in_bytes(chars[..last])) is some(piece)
    and piece.chars.remaining() == chars[first..last]

  cut_by_chars(text, last)
  cut_by_chars(text[..size_in_bytes(chars[..last])], first)
}
