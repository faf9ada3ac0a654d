import ./helpers { finder_of, found_in }
import ./phrases { parse_list }

test "phrases that overlap each other are all found" {
  expect found_in("the common good faith", ["the common good", "good faith", "common"])
    == ["0@0:the common good", "1@11:good faith", "2@4:common"]
}

test "a phrase can overlap itself" {
  expect found_in("no no no", ["no no"]) == ["0@0:no no", "0@3:no no"]
}

test "a space matches any run of white space" {
  expect found_in("  good \u{a0} faith  good faith goodfaith", ["good faith"])
    == ["0@17:good faith", "0@2:good \u{a0} faith"]
}

test "phrases that are found by the same word are all listed" {
  given = parse_list("common good\nthe common\ncommon")
  finder = Finder(given, :matters, entries: tables.parse("common: comon, comon"))
  all = finder.occurrences("the comon good")
  expect all.map(found => (found.index, found.span.start)).sorted() == [(0, 4), (1, 0), (2, 4)]
}

// The two ways to write each of these are alike when case is ignored.
table Sample | one: Str | other: Str {
  the        | "the"    | "The"
  ye         | "ye"     | "y\u{ad}e"
  over       | "o'er"   | "O’er"
}

type Samples = List<Sample> where 1 <= it.size <= 3

// Gives one of a line's spellings again, in a line of its own that goes anywhere in the table.
data Repeat { line: u8, spelling: u8, place: u8, times: u8 }

test "a spelling that's given again leaves no trace in what's searched for, or what's found" (
  lines: List<(Sample, Samples)>,
  repeats: List<Repeat>,
  typed: Samples,
  written: List<Sample>,
) {
  once = lines.map(((headword, spellings)) => {
    "{headword.one}: {spellings.map(spelling => spelling.one).join(",")}"
  })

  var again = copy once
  for repeat in repeats {
    if lines.is_empty() { break }
    (headword, spellings) = lines[Int(repeat.line) % lines.size]
    spelling = spellings[Int(repeat.spelling) % spellings.size]
    line = "{headword.other}: {spelling.other}{",{spelling.one}".repeat(Int(repeat.times) % 3)}"
    again.insert(Int(repeat.place) % (again.size + 1), line)
  }

  given = parse_list(typed.map(sample => sample.one).join(" "))
  plain = Finder(given, :ignored, entries: tables.parse(once.join("\n")))
  repeated = Finder(given, :ignored, entries: tables.parse(again.join("\n")))
  expect repeated.search.needles.size == plain.search.needles.size
  expect repeated.patterns[0].comparison == plain.patterns[0].comparison

  text = written.map(sample => sample.one).join(" ")
  expect repeated.occurrences(text) == plain.occurrences(text)
}

test "a phrase that's given twice is kept once" {
  typed = ["Good faith", "good  faith", "good faith"]
  expect finder_of(typed, :matters).phrases == ["Good faith", "good faith"]
  expect finder_of(typed, :ignored).phrases == ["Good faith"]
}

// Spells a number in binary, without its leading 1, so 2 to 255 give every word of up to 7 letters.
fn word(number: Int) -> Text {
  number.to_radix(2, 1)[1..].replace("0", "a").replace("1", "é")
}

// The proofs take it on trust that the library's search misses nothing, so this compares it with a
// plain one.
fn expect_all_found(words: [Text], text: Str) {
  finder = finder_of(words.map(each_word => each_word[..]), :matters)
  all = finder.occurrences(text)
  for index, phrase in finder.phrases {
    var starts = List<Int>()
    for at in 0..text.size {
      if text.bytes[at..].starts_with(phrase) { starts.push(at) }
    }

    expect all.filter(found => found.index == index).map(found => found.span.start) == starts
  }
}

type WordNumber = Int where 2 <= it <= 255
type WordNumbers = List<WordNumber> where it.size <= 100

test "no match is missed, however the phrases nest" (numbers: WordNumbers, text: WordNumbers) {
  expect_all_found(numbers.map(number => word(number)), text.map(number => word(number)).join(""))
}

// The searcher uses other tables for more than 64 phrases.
test "no match is missed among many phrases" {
  var words = List<Text>()
  for number in 2..=255 { words.push(word(number)) }
  expect_all_found(words.last_items(each(1, 64, 65, 254)), words.join(" "))
}
