// Finds the two halves of a word that's broken at the end of a line. The lines are in a Document's
// form, so an invisible character makes no difference.
import unicode

// The first half ends at `end` in one line, and the second begins at `start` in the next.
pub data Break { end: Size, start: Size }

pub fn break_between(line: Str, next: Str) -> Break? {
  Break { end: try half_end(line), start: try half_start(next) }
}

// A second half that begins with one of these may compose with the first. They're
// the vowels and finals among Korean's jamo, and two vowels of Kirat Rai.
pub fn may_compose(half: Str) -> Bool {
  half.chars.first() is some(first)
    and first is '\u{1161}'..='\u{1175}' | '\u{11a8}'..='\u{11c2}' | '\u{16d67}' | '\u{16d68}'
}

fn is_hyphen(char: Char) -> Bool { char is '-' | '\u{2010}' | '¬' }

fn is_letter_or_mark(char: Char) -> Bool {
  unicode.is_letter(char)
    or unicode.category(char) is :nonspacing_mark | :spacing_mark | :enclosing_mark
}

// Returns the offset of the hyphen, if the line ends with the first half of a word.
fn half_end(line: Str) -> Size? {
  var rest = unicode.split_suffix_where(line, char => char.is_space()).0
  if not is_hyphen(try rest.next_back()) { return none }

  end = rest.size
  if is_letter_or_mark(try rest.next_back()) { end } else { none }
}

// Returns the offset of the first letter, if only white space is before it.
fn half_start(line: Str) -> Size? {
  (indent, rest) = unicode.split_prefix_where(line, char => char.is_space())
  if unicode.is_letter(try rest.chars.first()) { indent.size } else { none }
}
