// Finds the two halves of a word that's broken at the end of a line. The lines have been
// through `raw_text.prepare`, so an invisible character makes no difference.
import unicode
import ./code_points { char_before }

// The first half ends at `end` in one line, and the second begins at `start` in the next. Once
// they're joined, the letters that meet may have to be composed.
pub data Break { end: Size, start: Size, may_compose: Bool }

spec fn are_spaces(chars: [Char]) -> Bool {
  every char in chars { char.is_space() }
}

// A letter or a mark is before this offset, and the rest of the line is a hyphen and white space.
spec fn is_half_end(line: Str, at: Int) -> Bool {
  line.is_boundary(at)
    and line[..at].chars.remaining().last() is some(last)
    and is_letter_or_mark(last)
    and line[at..].chars.remaining().first() is some(hyphen)
    and is_hyphen(hyphen)
    and are_spaces(line[at..].chars.remaining()[1..])
}

// Only white space is before this offset, and a letter is after it.
spec fn is_half_start(line: Str, at: Int) -> Bool {
  line.is_boundary(at)
    and are_spaces(line[..at].chars.remaining())
    and line[at..].chars.remaining().first() is some(first)
    and unicode.is_letter(first)
}

pub fn break_between(line: Str, next: Str) -> Break? {
  // Only a hyphen and white space are outside the halves, and no broken word is missed.
  claim if result is some(found) {
    is_half_end(line, found.end)
      and is_half_start(next, found.start)
      and found.may_compose == may_compose(next[found.start..])
  }

  claim every end in 0..=line.size {
    every start in 0..=next.size {
      if is_half_end(line, end) and is_half_start(next, start) {
        result is some(found) and found.end == end and found.start == start
      }
    }
  }

  end = try half_end(line)
  start = try half_start(next)
  Break { end, start, may_compose: may_compose(next[start..]) }
}

// A second half that begins with one of these may compose with the first. They're the vowels and
// finals among Korean's jamo, and two vowels of Kirat Rai.
fn may_compose(half: Str) -> Bool {
  half.chars.first() is some(first)
    and first is '\u{1161}'..='\u{1175}' | '\u{11a8}'..='\u{11c2}' | '\u{16d67}' | '\u{16d68}'
}

fn is_hyphen(char: Char) -> Bool { char is '-' | '\u{2010}' | '¬' }

fn is_letter_or_mark(char: Char) -> Bool {
  unicode.is_letter(char)
    or unicode.category(char) is :nonspacing_mark | :spacing_mark | :enclosing_mark
}

// Returns the offset of the hyphen, if the line ends with the first half of a word.
fn half_end(line: Str) -> Size? {
  claim if result is some(end) { is_half_end(line, end) }
  claim every at in 0..=line.size {
    if is_half_end(line, at) { result == at }
  }

  size = trimmed_size(line)
  prove every at in 0..=line.size {
    if is_half_end(line, at) {
      line[..size].chars.remaining().last() is some(last)
        and is_hyphen(last)
        and at == size - last.utf8_size()
    }
  } by {
    code_points.cuts(line, at, size)
    code_points.cuts(line, size, at)
  }

  hyphen = try char_before(line, size)
  end = size - hyphen.utf8_size()
  if is_hyphen(hyphen) and is_letter_or_mark(try char_before(line, end)) { end } else { none }
}

// Returns the offset of the first letter, if only white space is before it.
fn half_start(line: Str) -> Size? {
  claim if result is some(start) { is_half_start(line, start) }
  claim every at in 0..=line.size {
    if is_half_start(line, at) { result == at }
  }

  start = indent_size(line)
  prove every at in 0..=line.size {
    if is_half_start(line, at) { at == start }
  } by {
    code_points.cuts(line, at, start)
    code_points.cuts(line, start, at)
  }

  if unicode.is_letter(try line[start..].chars.first()) { start } else { none }
}

// Returns the size of the white space that the line begins with.
fn indent_size(line: Str) -> Size {
  claim line.is_boundary(result) and are_spaces(line[..result].chars.remaining())
  claim not (line[result..].chars.remaining().first() is some(first) and first.is_space())

  var size = 0
  while line[size..].chars.first() is some(char) and char.is_space() {
    proof code_points.cuts(line, size, size + char.utf8_size())
    size += char.utf8_size()
  }

  size
}

// Returns the size of the line without the white space at its end.
fn trimmed_size(line: Str) -> Size {
  claim line.is_boundary(result) and are_spaces(line[result..].chars.remaining())
  claim not (line[..result].chars.remaining().last() is some(last) and last.is_space())

  var size = line.size
  while char_before(line, size) is some(char) and char.is_space() { size -= char.utf8_size() }
  size
}
