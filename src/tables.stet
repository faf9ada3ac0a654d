// Tables of spellings, whose lines look like "the: ye, þe". This reads them, and looks up the words
// of a phrase in them.
import ./mixes { Word }
import ./phrases { Phrase, key_text, phrase_key }
import ./raw_text
import ./search_key { Case, KeyText }
import ./word_edges

// A line of a table: a word, and other ways to spell it.
pub data Entry { word: Phrase, spellings: List<Phrase> }

pub table Fault  | message: LogLine {
  no_colon       | "there's no colon after the word"
  blank_word     | "the word is blank"
  space_in_word  | "the word has a space in it"
  blank_spelling | "a spelling is blank"
}

// `number` counts from 1.
pub data BadLine { number: Int, fault: Fault }

pub fn BadLine.message(self, table_name: Str) -> LogLine {
  "{table_name}: line {@number}: {@fault.message}"
}

pub data BadTable { lines: List<BadLine> }

// Reads an entry from each line that isn't blank, or else fails with all of the bad lines.
pub fn parse(contents: Str) -> List<Entry> {
  var entries = List<Entry>(), bad_lines = List<BadLine>()
  for index, line in raw_text.split_lines(contents) {
    if phrases.parse(line) is none { continue }
    entries.push(parse_line(line)) catch fault {
      bad_lines.push(BadLine { number: index + 1, fault })
    }
  }

  if not bad_lines.is_empty() { fail BadTable { lines: bad_lines } }
  entries
}

fn parse_line(line: Str) -> Entry {
  (before, some(after)) = line.cut(':') else fail Fault.no_colon
  word = phrases.parse(before) else fail Fault.blank_word
  if word.has(' ') { fail Fault.space_in_word }

  spellings = after.split(',').map(typed => phrases.parse(typed) else fail Fault.blank_spelling)
  Entry { word, spellings }
}

// The spellings on every line for this word. No other line counts, so they never chain.
spec fn listed_for(word: [u8], entries: [Entry], case: Case) -> [[u8]] {
  entries
    .filter(entry => phrase_key(entry.word, case) == word)
    .flat_map(entry => entry.spellings.map(spelling => phrase_key(spelling, case)))
}

// A word is also looked up without the punctuation at its ends, which is then put back.
spec fn spellings_of(word: Str, entries: [Entry], case: Case) -> [[u8]] {
  (before, bare, after) = word_edges.split_punctuation(word)
  whole = listed_for(word, entries, case)
  if bare.size == word.size { return whole }
  whole + listed_for(bare, entries, case).map(spelling => before.bytes + spelling + after.bytes)
}

spec fn has_just(keys: Set<KeyText>, listed: [[u8]]) -> Bool {
  every key in keys { listed.has(key) } and every spelling in listed {
    any key in keys { key == spelling }
  }
}

// A phrase's words are what stands between its spaces, and each has just its own spellings.
pub spec fn are_words_of(words: [Word], key: [u8], entries: [Entry], case: Case) -> Bool {
  parts = key.parts(' ')
  words.size == parts.size and every at, word in words {
    word.typed == parts[at] and has_just(word.spellings, spellings_of(word.typed, entries, case))
  }
}

// What the tables list for each word.
pub type Spellings {
  by_word: Map<Text, Set<KeyText>>,
  pub readonly entries: ProofOnly<List<Entry>>,
  pub readonly case: ProofOnly<Case>,
}
  claim lists_just(@by_word, @entries, @case)

spec fn lists_just(by_word: Map<Text, Set<KeyText>>, entries: [Entry], case: Case) -> Bool {
  every word: Text {
    has_just(by_word.get(word) else Set(), listed_for(word, entries, case))
  }
}

pub fn Spellings.new(entries: [Entry], case: Case) -> Spellings {
  claim result.entries == entries and result.case == case

  var by_word = Map<Text, Set<KeyText>>()
  for at, entry in entries {
    invariant lists_just(by_word, entries[..at], case)

    word = key_text(entry.word, case)
    keys = key_texts(entry.spellings, case)
    prove every other: Text {
      listed_for(other, entries[..at + 1], case)
        == listed_for(other, entries[..at], case) + if other == word { keys } else { [] }
    }

    by_word.get_or_insert(word, Set()).extend(keys)
  }

  Spellings { by_word, entries: proof_only(entries), case: proof_only(case) }
}

fn key_texts(spellings: [Phrase], case: Case) -> List<KeyText> {
  claim result == spellings.map(spelling => phrase_key(spelling, case))

  spellings.map(spelling => key_text(spelling, case))
}

pub fn Spellings.words_of(self, key: KeyText) -> List<Word> {
  claim are_words_of(result, key, @entries, @case)

  key.split(' ').map(typed => @word_of(typed))
}

fn Spellings.word_of(self, typed: KeyText) -> Word {
  claim result.typed == typed and has_just(result.spellings, spellings_of(typed, @entries, @case))

  var spellings = @by_word.get(typed) else Set()
  (before, bare, after) = word_edges.split_punctuation(typed)
  if bare.size != typed.size and @by_word.get(bare) is some(listed) {
    spellings.extend(listed.map(spelling => "{before}{spelling}{after}"))
  }

  Word { typed, spellings }
}

pub proof fn no_table_no_spellings(words: [Word], key: [u8], entries: [Entry], case: Case) {
  require entries.size == 0, are_words_of(words, key, entries, case)
  claim every word in words { word.spellings.size == 0 }
}
