// Makes other people's text fit to show on one line of a terminal.

// Returns the character to show in place of `char`.
fn shown(char: Char) -> Char {
  if not char.is_unsafe_to_print() { char } else if char.is_space() { ' ' } else { '\u{fffd}' }
}

// Shows line breaks and tabs as spaces, and any other control character as U+FFFD.
pub fn one_line(text: Str) -> Text {
  claim not result.bytes.has('\n') and not result.bytes.has('\r')

  var line = ""
  for char in text.chars { line.push_char(shown(char)) }
  line
}

expect one_line("a\nb\rc\td\u{85}e\u{2028}f") == "a b c d e f"
expect one_line("\u{1b}[2J\u{202e}") == "\u{fffd}[2J\u{fffd}"
expect one_line("café\u{a0}善 👍") == "café\u{a0}善 👍"
