// Reads a table of spellings, whose lines look like "the: ye, þe".
import ./phrases { Entry }
import ./raw_text

pub table Fault  | message: LogLine {
  no_colon       | "there's no colon after the word"
  blank_word     | "the word is blank"
  space_in_word  | "the word has a space in it"
  blank_spelling | "a spelling is blank"
}

// `number` counts from 1.
pub data BadLine { number: Int, fault: Fault }

pub fn BadLine.message(self, table_name: Str) -> LogLine {
  "{table_name}: line {@number}: {@fault.message}"
}

pub data BadTable { lines: List<BadLine> }

// Reads an entry from each line that isn't blank, or else fails with all of the bad lines.
pub fn parse(contents: Str) -> List<Entry> {
  var entries = List<Entry>(), bad_lines = List<BadLine>()
  for index, line in raw_text.split_lines(contents) {
    if phrases.parse(line) is none { continue }
    entries.push(parse_line(line)) catch fault {
      bad_lines.push(BadLine { number: index + 1, fault })
    }
  }

  if not bad_lines.is_empty() { fail BadTable { lines: bad_lines } }
  entries
}

fn parse_line(line: Str) -> Entry {
  (before, some(after)) = line.cut(':') else fail Fault.no_colon
  word = phrases.parse(before) else fail Fault.blank_word
  if word.has(' ') { fail Fault.space_in_word }

  spellings = after.split(',').map(typed => phrases.parse(typed) else fail Fault.blank_spelling)
  Entry { word, spellings }
}
