// Tells the places that are inside a word from those where a word can begin or end.
import unicode
import ./code_points { char_before }

// Letters, marks and numbers, and the two joiners. A superscript digit is a footnote's number.
fn is_word_char(char: Char) -> Bool {
  match unicode.category(char) {
    :uppercase_letter | :lowercase_letter | :titlecase_letter => true
    :modifier_letter | :other_letter => true
    :nonspacing_mark | :spacing_mark | :enclosing_mark => true
    :decimal_number | :letter_number => true
    :other_number => char is not '⁰' | '¹' | '²' | '³' | '⁴'..='⁹'
    else => char is '\u{200c}' | '\u{200d}'
  }
}

// The code points on both sides of this offset are parts of a word.
pub spec fn is_inside_word(text: Str, at: Int) -> Bool {
  opaque
  text.is_boundary(at)
    and text[..at].chars.remaining().last() is some(before)
    and text[at..].chars.remaining().first() is some(after)
    and is_word_char(before)
    and is_word_char(after)
}

pub fn is_edge(text: Str, at: Size) -> Bool {
  require text.is_boundary(at)
  claim result == not is_inside_word(text, at)

  before = char_before(text, at) else return true
  after = text[at..].chars.first() else return true
  not (is_word_char(before) and is_word_char(after))
}

// Returns the punctuation that a word begins with, the rest, and the punctuation that it ends with.
pub fn split_punctuation(word: Str) -> (Str, Str, Str) {
  (before, rest) = unicode.split_prefix_where(word, is_punctuation)
  (bare, after) = unicode.split_suffix_where(rest, is_punctuation)
  (before, bare, after)
}

fn is_punctuation(char: Char) -> Bool {
  match unicode.category(char) {
    :connector_punctuation | :dash_punctuation | :other_punctuation => true
    :open_punctuation | :close_punctuation | :initial_punctuation | :final_punctuation => true
    else => false
  }
}
