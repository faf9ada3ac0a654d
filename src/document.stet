// A text file, in the form in which it's searched and shown.
import unicode
import ./display

part proofs/document

const line_endings = ascii_set("\r\n")

// `text` is the whole file on one line, and `line_breaks` has the offset of each space in it that
// stands for the end of a line.
pub type Document {
  pub readonly name: Text,
  pub readonly text: Text,
  pub readonly lines: ProofOnly<List<List<u8>>>,
  line_breaks: List<Int>,
}
  claim display.is_safe(@name) and display.is_safe(@text)
  claim @text == @lines.join(" ")
  claim are_breaks_of(@lines, @line_breaks)

// Where the line with this number, from 1, ends once the lines are joined.
spec fn line_end(lines: [[u8]], number: Int) -> Int {
  require 0 <= number <= lines.size

  lines[..number].sum(line => line.size + 1) - 1
}

spec fn are_breaks_of(lines: [[u8]], line_breaks: [Int]) -> Bool {
  line_breaks.size == max(lines.size - 1, 0)
    and every at, line_break in line_breaks { line_break == line_end(lines, at + 1) }
}

pub fn Document.new(name: Str, contents: Str) -> Document {
  claim utf8_chars(result.name) == display.shown_codes(name)

  // It has each of the file's lines, in order.
  claim result.lines.size == split_lines(contents).size
  claim every at, line in split_lines(contents) { result.lines[at] == prepare(line) }

  var text = "", line_breaks = List<Int>(), lines: ProofOnly<List<List<u8>>> = proof_only([])
  given = split_lines(contents)
  for index, line in given {
    invariant lines.size == index and text == lines.join(" ") and display.is_safe(text)
    invariant are_breaks_of(lines, line_breaks)

    if index > 0 {
      line_breaks.push(text.size)
      text.push(' ')
    }

    prepared = prepare(line)
    text.add(prepared)
    lines = proof_only(lines + [prepared.bytes])
  }

  Document { name: display.one_line(name), text, lines, line_breaks }
}

// The space that stands for a line's end counts as part of that line.
pub spec fn Document.is_on_line(self, offset: Int, number: Int) -> Bool {
  1 <= number <= @lines.size and line_end(@lines, number - 1) < offset <= line_end(@lines, number)
}

// Returns the number, from 1, of the line that the byte at `offset` in `text` came from.
pub fn Document.line_at(self, offset: Int) -> Int {
  claim if 0 <= offset < @text.size { @is_on_line(offset, result) }

  @line_breaks.partition_point(line_break => line_break < offset) + 1
}

// LF, CR LF and CR each end a line. The last line needs no ending, unless it's all invisible.
spec fn lines_in(bytes: [u8]) -> [[u8]] {
  if visible_codes(bytes).size == 0 { return [] }
  end = bytes.find_where(byte => byte == '\r' or byte == '\n') else return [bytes]
  ending_size = if appears_at(bytes, "\r\n", end) { 2 } else { 1 }
  [bytes[..end]] + lines_in(bytes[end + ending_size..])
}

// Splits a file at LF, CR LF or CR. This comes before invisible characters are left out, since a CR
// and an LF with only those between them are two line breaks.
pub fn split_lines(contents: Str) -> List<Str> {
  claim result == lines_in(contents)

  var lines = List<Str>(), rest = contents
  while has_visible(rest) {
    invariant lines + lines_in(rest) == lines_in(contents)

    end = rest.bytes.find_in(line_endings) else rest.size
    lines.push(rest[..end])
    rest = rest[end..].trim_prefix("\r").trim_prefix("\n")
  }

  lines
}

// The characters that files and phrases are read without. The joiners U+200C and U+200D aren't
// among them, since they're part of the spelling of Persian words and of emoji.
table is_invisible(code: Int) -> Bool {
  0xad                               => true  // the soft hyphen
  0x200b or 0x2060                   => true  // the zero-width space and the word joiner
  0xfeff                             => true  // the byte-order mark
  0x61c or 0x200e or 0x200f          => true  // direction marks
  0x202a..=0x202e or 0x2066..=0x2069 => true  // direction controls
  else                               => false
}

// The range is there since a proof's numbers have no limit, and `is_invisible` is ordinary code.
pub spec fn visible_codes(text: [u8]) -> [Int] {
  utf8_chars(text).filter(code => not (0 <= code <= 0x10ffff and is_invisible(code)))
}

fn has_visible(text: Str) -> Bool {
  claim result == (visible_codes(text).size > 0)

  proof display.chars_are_codes(text)
  text.chars.any(char => not is_invisible(Int(char)))
}

fn without_invisible(text: Str) -> Text {
  claim utf8_chars(result) == visible_codes(text)

  // Most lines have none, and it's quicker to look than to copy a character at a time.
  proof display.chars_are_codes(text)
  if text.is_ascii() or not text.chars.any(char => is_invisible(Int(char))) { return text }

  var visible = ""
  for char in text.chars {
    invariant utf8_chars(visible) + visible_codes(_rest) == visible_codes(text)

    if not is_invisible(Int(char)) { visible.push_char(char) }
  }

  visible
}

// Puts text in the form that a Document has. Accents are composed with their letters, so that the
// two ways to encode é match each other, even if an invisible character stood between.
pub fn prepare(text: Str) -> Text {
  claim display.is_safe(result)
  claim utf8_chars(result) == display.shown_codes(unicode.nfc(without_invisible(text)))

  display.one_line(unicode.nfc(without_invisible(text)))
}
