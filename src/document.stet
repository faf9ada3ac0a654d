// A text file, in the form in which it's searched and shown.
import unicode
import ./display

const byte_order_mark = "\u{feff}"
const line_endings = ascii_set("\r\n")

// `text` is the whole file on one line, and `line_breaks` has the offset of each space in it that
// stands for the end of a line.
pub type Document { pub readonly name: Text, pub readonly text: Text, line_breaks: List<Int> }

pub fn Document.new(name: Str, contents: Str) -> Document {
  var text = "", line_breaks = List<Int>()
  for index, line in split_lines(contents) {
    if index > 0 {
      line_breaks.push(text.size)
      text.push(' ')
    }

    text.add(prepare(line))
  }

  Document { name: display.one_line(name), text, line_breaks }
}

// Returns the number, from 1, of the line that the byte at `offset` in `text` came from.
pub fn Document.line_at(self, offset: Int) -> Int {
  @line_breaks.partition_point(line_break => line_break < offset) + 1
}

// Splits a file at LF, CR LF or CR, and leaves out any byte-order mark.
pub fn split_lines(contents: Str) -> List<Str> {
  var lines = List<Str>(), rest = contents.trim_prefix(byte_order_mark)
  while not rest.is_empty() {
    end = rest.bytes.find_in(line_endings) else rest.size
    lines.push(rest[..end])
    rest = rest[end..].trim_prefix("\r").trim_prefix("\n")
  }

  lines
}

// Puts text in the form that a Document has. Accents are composed with their letters, so that the
// two ways to encode é match each other.
pub fn prepare(text: Str) -> Text { display.one_line(unicode.nfc(text)) }
