// A text file, in the form in which it's searched and shown.
import unicode
import ./display
import ./hyphens { Break }

part proofs/document

const line_endings = ascii_set("\r\n")

// `text` is the whole file on one line, and `line_starts` has the offset in it where each of the
// file's lines begins.
pub type Document {
  pub readonly name: Text,
  pub readonly text: Text,
  pub readonly lines: ProofOnly<List<Text>>,
  line_starts: List<Int>,
}
  claim display.is_safe(@name) and display.is_safe(@text)
  claim @line_starts.size == @lines.size and divide(@line_starts, @text.size)

// Each offset in a text of this size is in one line.
spec fn divide(line_starts: [Int], size: Int) -> Bool {
  line_starts.is_sorted()
    and (line_starts.first() else size) == 0
    and every start in line_starts { 0 <= start <= size }
}

// The word that's to be joined after the line with this index, if there's one.
spec fn break_after(lines: [Text], at: Int, joins_hyphens: Bool) -> Break? {
  if not (joins_hyphens and 0 <= at < lines.size - 1) { return none }
  hyphens.break_between(lines[at], lines[at + 1])
}

// What a line puts in the text. That's all of it and a space, except at a word that's joined.
spec fn kept_of(lines: [Text], at: Int, joins_hyphens: Bool) -> [u8] {
  require 0 <= at < lines.size

  line = lines[at].bytes
  start = break_after(lines, at - 1, joins_hyphens)?.start else 0
  if break_after(lines, at, joins_hyphens) is some(after) { return line[start..after.end] }
  if at == lines.size - 1 { line[start..] } else { line[start..] + " " }
}

spec fn composes_at_break(lines: [Text], joins_hyphens: Bool) -> Bool {
  any at, line in lines {
    break_after(lines, at - 1, joins_hyphens) is some(before)
      and hyphens.may_compose(line[before.start..])
  }
}

// The text is what's kept of each line in turn, and nothing else.
spec fn Document.has_only_lines(self, joins_hyphens: Bool) -> Bool {
  every at, start in @line_starts {
    @text.bytes[start..@line_starts.get(at + 1) else @text.size]
      == kept_of(@lines, at, joins_hyphens)
  }
}

pub fn Document.new(name: Str, contents: Str, joins_hyphens: Bool = false) -> Document {
  claim utf8_chars(result.name) == display.shown_codes(name)

  // It has each of the file's lines, in order.
  claim result.lines.size == split_lines(contents).size
  claim every at, line in split_lines(contents) { result.lines[at] == prepare(line) }
  claim composes_at_break(result.lines, joins_hyphens) or result.has_only_lines(joins_hyphens)
  claim joins_hyphens or result.text == result.lines.join(" ")

  var text = "", line_starts = List<Int>(), lines: ProofOnly<List<Text>> = proof_only([])
  given = split_lines(contents)
  var line = prepare(given.first() else ""), before: Break? = none
  for index in 0..given.size {
    next = prepare(given.get(index + 1) else "")
    after = if joins_hyphens { hyphens.break_between(line, next) } else { none }

    line_starts.push(text.size)
    kept = line[(before?.start else 0)..(after?.end else line.size)]
    if before is not none and hyphens.may_compose(kept) {
      add_composed(edit text, kept)
    } else {
      text.add(kept)
    }

    if after is none and index + 1 < given.size { text.push(' ') }

    lines = proof_only(lines + [line])
    line = next
    before = after
  }

  Document { name: display.one_line(name), text, lines, line_starts }
}

// Adds the second half of a word, and composes it with the last letter of the first. What they make
// takes that letter's place and size, so no line's start moves.
fn add_composed(edit text: Text, half: Str) {
  claim text.size >= (old text).size
  claim if display.is_safe(old text) { display.is_safe(text) }

  size = text.size
  last = text.pop() else panic("a broken word has no first half")
  text.add(prepare("{last}{half}"))
  if text.size < size { panic("composing made a letter shorter") }
}

// The space that stands for a line's end counts as part of that line.
pub spec fn Document.is_on_line(self, offset: Int, number: Int) -> Bool {
  1 <= number <= @line_starts.size
    and @line_starts[number - 1] <= offset < (@line_starts.get(number) else @text.size)
}

// Returns the number, from 1, of the line that the byte at `offset` in `text` came from.
pub fn Document.line_at(self, offset: Int) -> Int {
  claim if 0 <= offset < @text.size { @is_on_line(offset, result) }

  @line_starts.partition_point(start => start <= offset)
}

// LF, CR LF and CR each end a line. The last line needs no ending, unless it's all invisible.
spec fn lines_in(bytes: [u8]) -> [[u8]] {
  if visible_codes(bytes).size == 0 { return [] }
  end = bytes.find_where(byte => byte == '\r' or byte == '\n') else return [bytes]
  ending_size = if appears_at(bytes, "\r\n", end) { 2 } else { 1 }
  [bytes[..end]] + lines_in(bytes[end + ending_size..])
}

// Splits a file at LF, CR LF or CR. This comes before invisible characters are left out, since a CR
// and an LF with only those between them are two line breaks.
pub fn split_lines(contents: Str) -> List<Str> {
  claim result == lines_in(contents)

  var lines = List<Str>(), rest = contents
  while has_visible(rest) {
    invariant lines + lines_in(rest) == lines_in(contents)

    end = rest.bytes.find_in(line_endings) else rest.size
    lines.push(rest[..end])
    rest = rest[end..].trim_prefix("\r").trim_prefix("\n")
  }

  lines
}

// The characters that files and phrases are read without. The joiners U+200C and U+200D aren't
// among them, since they're part of the spelling of Persian words and of emoji.
table is_invisible(code: Int) -> Bool {
  0xad                               => true  // the soft hyphen
  0x200b or 0x2060                   => true  // the zero-width space and the word joiner
  0xfeff                             => true  // the byte-order mark
  0x61c or 0x200e or 0x200f          => true  // direction marks
  0x202a..=0x202e or 0x2066..=0x2069 => true  // direction controls
  else                               => false
}

// The range is there since a proof's numbers have no limit, and `is_invisible` is ordinary code.
pub spec fn visible_codes(text: [u8]) -> [Int] {
  utf8_chars(text).filter(code => not (0 <= code <= 0x10ffff and is_invisible(code)))
}

fn has_visible(text: Str) -> Bool {
  claim result == (visible_codes(text).size > 0)

  proof display.chars_are_codes(text)
  text.chars.any(char => not is_invisible(Int(char)))
}

fn without_invisible(text: Str) -> Text {
  claim utf8_chars(result) == visible_codes(text)

  // Most lines have none, and it's quicker to look than to copy a character at a time.
  proof display.chars_are_codes(text)
  if text.is_ascii() or not text.chars.any(char => is_invisible(Int(char))) { return text }

  var visible = ""
  for char in text.chars {
    invariant utf8_chars(visible) + visible_codes(_rest) == visible_codes(text)

    if not is_invisible(Int(char)) { visible.push_char(char) }
  }

  visible
}

// Puts text in the form that a Document has. Accents are composed with their letters, so that the
// two ways to encode é match each other, even if an invisible character stood between.
pub fn prepare(text: Str) -> Text {
  claim display.is_safe(result)
  claim utf8_chars(result) == display.shown_codes(unicode.nfc(without_invisible(text)))

  display.one_line(unicode.nfc(without_invisible(text)))
}
