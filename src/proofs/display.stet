// Lemmas for display.stet.
part of display

pub proof fn ascii_is_safe(text: [u8]) {
  require every byte in text { 0x20 <= byte < 0x7f }
  claim is_safe(text)

  if text.size > 0 { ascii_is_safe(text[1..]) }
}

pub proof fn joined_is_safe(first: [u8], second: [u8]) {
  require is_safe(first), is_safe(second)
  claim is_safe(first + second)
}

pub proof fn part_is_safe(text: [u8], start: Int, end: Int) {
  require is_safe(text), start <= end, text.is_boundary(start), text.is_boundary(end)
  claim is_safe(text[start..end])

  utf8_chars_cut(text, end)
  utf8_chars_cut(text[..end], start)
}

pub proof fn chars_are_safe(text: Str) {
  require is_safe(text)
  claim every char in text.chars.remaining() { is_safe("{char}") }

  code_points.chars_are_codes(text)
}
