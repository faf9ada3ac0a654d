// Splits text into lines, and cleans it for searching and showing. Files, phrases, lists and tables
// are all read this way, so that they can be compared with one another.
import unicode
import ./code_points
import ./display

const line_endings = ascii_set("\r\n")

// LF, CR LF and CR each end a line. The last line needs no ending, unless it's all invisible.
spec fn lines_in(bytes: [u8]) -> [[u8]] {
  if visible_codes(bytes).size == 0 { return [] }
  end = bytes.find_where(byte => byte == '\r' or byte == '\n') else return [bytes]
  ending_size = if appears_at(bytes, "\r\n", end) { 2 } else { 1 }
  [bytes[..end]] + lines_in(bytes[end + ending_size..])
}

// Splits a file at LF, CR LF or CR. This comes before invisible characters are left out, since a CR
// and an LF with only those between them are two line breaks.
pub fn split_lines(contents: Str) -> List<Str> {
  claim result == lines_in(contents)

  var lines = List<Str>(), rest = contents
  while has_visible(rest) {
    invariant lines + lines_in(rest) == lines_in(contents)

    end = rest.bytes.find_in(line_endings) else rest.size
    lines.push(rest[..end])
    rest = rest[end..].trim_prefix("\r").trim_prefix("\n")
  }

  lines
}

// The characters that files and phrases are read without. The joiners U+200C and U+200D aren't
// among them, since they're part of the spelling of Persian words and of emoji.
table is_invisible(code: Int) -> Bool {
  0xad                               => true  // the soft hyphen
  0x200b or 0x2060                   => true  // the zero-width space and the word joiner
  0xfeff                             => true  // the byte-order mark
  0x61c or 0x200e or 0x200f          => true  // direction marks
  0x202a..=0x202e or 0x2066..=0x2069 => true  // direction controls
  else                               => false
}

// The range is there since a proof's numbers have no limit, and `is_invisible` is ordinary code.
pub spec fn visible_codes(text: [u8]) -> [Int] {
  utf8_chars(text).filter(code => not (0 <= code <= 0x10ffff and is_invisible(code)))
}

fn has_visible(text: Str) -> Bool {
  claim result == (visible_codes(text).size > 0)

  proof code_points.chars_are_codes(text)
  text.chars.any(char => not is_invisible(Int(char)))
}

fn without_invisible(text: Str) -> Text {
  claim utf8_chars(result) == visible_codes(text)

  // Most lines have none, and it's quicker to look than to copy a character at a time.
  proof code_points.chars_are_codes(text)
  if text.is_ascii() or not text.chars.any(char => is_invisible(Int(char))) { return text }

  var visible = ""
  for char in text.chars {
    invariant utf8_chars(visible) + visible_codes(_rest) == visible_codes(text)

    if not is_invisible(Int(char)) { visible.push_char(char) }
  }

  visible
}

// Leaves out the invisible characters, composes accents with their letters, and makes the rest safe
// to show. So the two ways to encode é match each other, even with an invisible character between.
pub fn prepare(text: Str) -> Text {
  claim display.is_safe(result)
  claim utf8_chars(result) == display.shown_codes(unicode.nfc(without_invisible(text)))

  display.one_line(unicode.nfc(without_invisible(text)))
}

// Two lines that differ only in their invisible characters are searched and shown alike.
pub proof fn invisible_is_ignored(one: Str, other: Str) {
  require visible_codes(one) == visible_codes(other)
  claim prepare(one) == prepare(other)

  utf8_back(without_invisible(one), without_invisible(other))
}
