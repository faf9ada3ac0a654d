// Reads phrases, as the user types them and as a list has them.
import unicode
import ./raw_text
import ./search_key { Case, KeyText, SearchKey }

// A phrase that's been through `raw_text.prepare`, with single spaces between its words.
pub type Phrase = Text where it.size > 0

// Returns none if what the user typed is blank.
pub fn parse(typed: Str) -> Phrase? { Phrase.of(unicode.words(raw_text.prepare(typed)).join(" ")) }

// Two phrases that differ only in their invisible characters are the same, or are both blank.
pub proof fn invisible_is_ignored(one: Str, other: Str) {
  require raw_text.visible_codes(one) == raw_text.visible_codes(other)
  claim parse(one) == parse(other)

  raw_text.invisible_is_ignored(one, other)
}

// Reads a phrase from each line that isn't blank.
pub fn parse_list(contents: Str) -> List<Phrase> {
  raw_text.split_lines(contents).filter_map(line => parse(line))
}

pub spec fn phrase_key(phrase: Str, case: Case) -> [u8] {
  search_key.key_of(phrase.chars.remaining(), case)
}

// Returns the phrase as it's compared with a text, or with a table's words.
pub fn key_text(phrase: Phrase, case: Case) -> KeyText {
  claim result == phrase_key(phrase, case)

  SearchKey(phrase, case).text
}
