// Makes other people's text fit to show on one line of a terminal.
import ./code_points

part proofs/display

// The code points that can move a terminal's cursor, give it a command or reorder a line.
spec fn can_garble(code: Int) -> Bool {
  is_control = code < 0x20 or 0x7f <= code <= 0x9f
  is_separator = code == 0x2028 or code == 0x2029
  is_direction_mark = code == 0x61c or code == 0x200e or code == 0x200f
  sets_direction = 0x202a <= code <= 0x202e or 0x2066 <= code <= 0x2069
  is_control or is_separator or is_direction_mark or sets_direction
}

pub spec fn is_safe(text: [u8]) -> Bool {
  opaque
  is_utf8(text) and every code in utf8_chars(text) { not can_garble(code) }
}

// The code points that stand for `text`: one for each of its own, and the same unless it's unsafe.
pub spec fn shown_codes(text: Str) -> [Int] {
  text.chars.remaining().map(char => {
    if not char.is_unsafe_to_print() { Int(char) } else if char.is_space() { 0x20 } else { 0xfffd }
  })
}

// Returns the character to show in place of `char`.
fn shown(char: Char) -> Char {
  if not char.is_unsafe_to_print() { char } else if char.is_space() { ' ' } else { '\u{fffd}' }
}

// Shows line breaks and tabs as spaces, and any other control character as U+FFFD.
pub fn one_line(text: Str) -> Text {
  claim is_safe(result)
  claim utf8_chars(result) == shown_codes(text)

  var line = ""
  for char in text.chars {
    invariant utf8_chars(line) + shown_codes(_rest) == shown_codes(text)

    line.push_char(shown(char))
  }

  line
}

expect one_line("a\nb\rc\td\u{85}e\u{2028}f") == "a b c d e f"
expect one_line("\u{1b}[2J\u{202e}") == "\u{fffd}[2J\u{fffd}"
expect one_line("café\u{a0}善 👍") == "café\u{a0}善 👍"
