// Compares the whole program with a slow model that's written from the spec. The model works on
// lists of symbols, so it needs no byte offsets, no Unicode tables and none of the program's code.
import server/scenarios { CommandResult, run_command, write_file }
import ./main

// The three forms of s differ only in case, and the long one is a byte longer than the others. The
// underline is a mark that no letter composes with. The invisible symbols are shown as nothing,
// while `no_width` is a character that can't be seen either, but is kept.
table Symbol      | written: Str     | shown: Str | small: Str | columns: Int {
  s               | "s"              | "s"        | "s"        | 1
  space           | " "              | " "        | " "        | 1
  capital_s       | "S"              | "S"        | "s"        | 1
  line_feed       | "\n"             | " "        | " "        | 1
  long_s          | "ſ"              | "ſ"        | "s"        | 1
  wide            | "善"             | "善"       | "善"       | 2
  crlf            | "\r\n"           | " "        | " "        | 1
  accented        | "E\u{301}"       | "É"        | "é"        | 1
  composed        | "é"              | "é"        | "é"        | 1
  tab             | "\t"             | " "        | " "        | 1
  lone_cr         | "\r"             | " "        | " "        | 1
  line_separator  | "\u{2028}"       | " "        | " "        | 1
  no_break_space  | "\u{a0}"         | "\u{a0}"   | "\u{a0}"   | 1
  no_width        | "\u{2061}"       | "\u{2061}" | "\u{2061}" | 0
  escape          | "\u{1b}"         | "\u{fffd}" | "\u{fffd}" | 1
  underline       | "\u{332}"        | "\u{332}"  | "\u{332}"  | 0
  hyphen          | "-"              | "-"        | "-"        | 1
  apostrophe      | "'"              | "'"        | "'"        | 1
  curly           | "’"              | "’"        | "’"        | 1
  footnote        | "¹"              | "¹"        | "¹"        | 1
  byte_order_mark | "\u{feff}"       | ""         | ""         | 0
  right_to_left   | "\u{202e}"       | ""         | ""         | 0
  parted_accent   | "E\u{ad}\u{301}" | "É"        | "é"        | 1
}

data File { name: Text, contents: List<Symbol> }

data TableLine { word: List<Symbol>, spellings: List<List<Symbol>> }

// `typed` has the phrases for -p, and `list` is the file for -f.
data Request {
  files: List<File>,
  typed: List<List<Symbol>>,
  list: List<Symbol>,
  width: Int,
  ignores_case: Bool,
  needs_whole_words: Bool = false,
  joins_hyphens: Bool = false,
  has_tally: Bool = false,
  tables: List<List<TableLine>> = [],
}

type Respelling { before: List<Symbol> = [], spelling: List<Symbol>, after: List<Symbol> = [] }

type Row { place: Text, before: List<Symbol>, rest: Text, form: Text }

fn Symbol.is_blank(self) -> Bool { @shown == " " or self is :no_break_space }
fn Symbol.is_invisible(self) -> Bool { @shown == "" }
fn Symbol.ends_line(self) -> Bool { self is :line_feed | :crlf | :lone_cr }

fn Symbol.is_punctuation(self) -> Bool { self is :hyphen | :apostrophe | :curly }

fn Symbol.is_in_words(self) -> Bool {
  not (@is_blank()
    or @is_invisible()
    or @is_punctuation()
    or self is :no_width | :escape | :footnote)
}

fn Symbol.is_letter(self) -> Bool { @is_in_words() and self is not :underline }

fn Symbol.searched(self, ignores_case: Bool) -> Str {
  if self is :curly { "'" } else if ignores_case { @small } else { @shown }
}

fn written(symbols: [Symbol]) -> Text { symbols.map(symbol => symbol.written).join("") }
fn show(symbols: [Symbol]) -> Text { symbols.map(symbol => symbol.shown).join("") }
fn columns(symbols: [Symbol]) -> Int { symbols.sum(symbol => symbol.columns) }

// A file's text has neither its invisible symbols nor the break that ends its last line.
fn text_of(contents: [Symbol]) -> List<Symbol> {
  var text = List<Symbol>()
  for at, symbol in contents {
    if symbol.is_invisible() { continue }
    if symbol is :line_feed and contents.get(at - 1) == Symbol.lone_cr { continue }
    text.push(symbol)
  }

  if text.last() is some(last) and last.ends_line() { _ = text.pop() }
  text
}

// Returns where the word goes on, if it's broken by a hyphen at this position.
fn resumption(text: [Symbol], at: Int) -> Int? {
  if text[at] is not :hyphen or at == 0 { return none }
  if not (text[at - 1].is_letter() or text[at - 1] is :underline) { return none }

  next = at + 1 + try text[at + 1..].find_where(symbol => not symbol.is_blank())
  line_breaks = text[at..next].count(symbol => symbol.ends_line())
  if line_breaks == 1 and text[next].is_letter() { next } else { none }
}

// Returns the symbols that are searched and shown, and the number of each one's line.
fn Request.read(self, file: File) -> (List<Symbol>, List<Int>) {
  text = text_of(file.contents)
  var kept = List<Symbol>(), numbers = List<Int>(), at = 0
  while at < text.size {
    if @joins_hyphens and resumption(text, at) is some(next) { at = next }
    kept.push(text[at])
    numbers.push(text[..at].count(symbol => symbol.ends_line()) + 1)
    at += 1
  }

  (kept, numbers)
}

// A mark belongs to whatever is before it, unless that's `no_width`.
fn is_inside_character(text: [Symbol], at: Int) -> Bool {
  0 < at < text.size and text[at] is :underline and text[at - 1] is not :no_width
}

fn is_inside_word(text: [Symbol], at: Int) -> Bool {
  0 < at < text.size and text[at - 1].is_in_words() and text[at].is_in_words()
}

// Leaves one space between the words, none around them, and nothing invisible.
fn phrase_of(typed: [Symbol]) -> List<Symbol> {
  visible = typed.filter(symbol => not symbol.is_invisible())
  var phrase = List<Symbol>()
  for at, symbol in visible {
    if symbol.is_blank() { continue }
    if not phrase.is_empty() and visible[at - 1].is_blank() { phrase.push(:space) }
    phrase.push(symbol)
  }

  phrase
}

fn Request.are_alike(self, one: [Symbol], other: [Symbol]) -> Bool {
  match_end(one, 0, other, @ignores_case) == one.size
}

// Returns the phrases in the order given, without blanks or repeats.
fn Request.phrases(self) -> List<List<Symbol>> {
  var given = copy @typed
  given.push([])
  for symbol in text_of(@list) {
    if symbol.ends_line() { given.push([]) } else { given[given.size - 1].push(symbol) }
  }

  var phrases = List<List<Symbol>>()
  for typed in given {
    phrase = phrase_of(typed)
    is_repeat = phrases.any(earlier => @are_alike(phrase, earlier))
    if not phrase.is_empty() and not is_repeat { phrases.push(phrase) }
  }

  phrases
}

// Returns where the phrase ends, if it occurs at `start`.
fn match_end(text: [Symbol], start: Int, phrase: [Symbol], ignores_case: Bool) -> Int? {
  var at = start
  for wanted in phrase {
    symbol = try text.get(at)
    if wanted.is_blank() {
      if not symbol.is_blank() { return none }
      while at < text.size and text[at].is_blank() { at += 1 }
    } else {
      if symbol.searched(ignores_case) != wanted.searched(ignores_case) { return none }
      at += 1
    }
  }

  at
}

fn Request.listed_for(self, word: [Symbol]) -> List<List<Symbol>> {
  lines = @tables.flat_map(lines => lines).filter(line => @are_alike(phrase_of(line.word), word))
  lines.flat_map(line => line.spellings.map(spelling => phrase_of(spelling)))
}

// Returns each spelling, with the punctuation that goes before and after it.
fn Request.spellings_of(self, word: [Symbol]) -> List<Respelling> {
  whole = @listed_for(word).map(spelling => Respelling { spelling })
  start = word.find_where(symbol => not symbol.is_punctuation()) else return whole
  last = word.find_last_where(symbol => not symbol.is_punctuation()) else return whole
  if start == 0 and last == word.size - 1 { return whole }
  whole + @listed_for(word[start..=last]).map(spelling => {
    Respelling { before: copy word[..start], spelling, after: copy word[last + 1..] }
  })
}

// Tries every mix in turn, and returns where each one that occurs at `start` ends.
fn Request.mix_ends(self, text: [Symbol], start: Int, phrase: [Symbol]) -> List<Int> {
  space = phrase.find(:space) else phrase.size
  var ends = List<Int>()
  if match_end(text, start, phrase[..space], @ignores_case) is some(end) { ends.push(end) }
  for other in @spellings_of(phrase[..space]) {
    first = match_end(text, start, other.before, @ignores_case) else continue
    last = match_end(text, first, other.spelling, @ignores_case) else continue
    end = match_end(text, last, other.after, @ignores_case) else continue
    if not is_inside_word(text, first) and not is_inside_word(text, last) { ends.push(end) }
  }

  if space == phrase.size { return ends }
  next_starts = ends.filter_map(end => match_end(text, end, [:space], @ignores_case))
  next_starts.flat_map(next => @mix_ends(text, next, phrase[space + 1..]))
}

// Returns the start and end of each match that doesn't lie within another.
fn Request.matches(self, text: [Symbol], phrase: [Symbol]) -> List<(Int, Int)> {
  var all = List<(Int, Int)>()
  for start in 0..text.size {
    for end in @mix_ends(text, start, phrase) {
      cuts_word = is_inside_word(text, start) or is_inside_word(text, end)
      if not (@needs_whole_words and cuts_word) { all.push_unique((start, end)) }
    }
  }

  all.filter(inner => all.count(outer => outer.0 <= inner.0 and inner.1 <= outer.1) == 1)
}

fn Request.rows_in(self, file: File, phrase: [Symbol]) -> List<Row> {
  (text, line_numbers) = @read(file)
  var rows = List<Row>()
  for (position, last_position) in @matches(text, phrase) {
    var start = position, end = last_position
    while is_inside_character(text, start) { start -= 1 }
    while is_inside_character(text, end) { end += 1 }

    var first = 0, last = text.size
    while columns(text[first..start]) > @width or is_inside_character(text, first) { first += 1 }
    while columns(text[end..last]) > @width or is_inside_character(text, last) { last -= 1 }
    rows.push(Row {
      place: "{file.name}:{line_numbers[position]}",
      before: copy text[first..start],
      rest: "[{show(text[start..end])}]{show(text[end..last])}",
      form: form_of(text[start..end]),
    })
  }

  rows
}

fn form_of(bracketed: [Symbol]) -> Text {
  var form = ""
  for symbol in bracketed {
    if not symbol.is_blank() {
      form.add(symbol.shown)
    } else if not form.ends_with(" ") {
      form.add(" ")
    }
  }

  form
}

fn tally_lines(forms: [Text]) -> Text {
  var lines = ""
  for times in reverse 1..=forms.size {
    for at, form in forms {
      if forms.find(form) == at and forms.count(other => other == form) == times {
        lines.add("  = {form} ({times.with_commas()})\n")
      }
    }
  }

  lines
}

fn Request.group(self, phrase: [Symbol]) -> Text {
  rows = @files.flat_map(file => @rows_in(file, phrase))
  noun = if rows.size == 1 { "occurrence" } else { "occurrences" }
  var lines = "{show(phrase)} ({rows.size.with_commas()} {noun})\n"
  if @has_tally { lines.add(tally_lines(rows.map(row => row.form))) }

  place_columns = rows.map(row => row.place.size).max() else 0
  before_columns = rows.map(row => columns(row.before)).max() else 0
  for row in rows {
    padding = " ".repeat(before_columns - columns(row.before))
    lines.add("  {row.place.pad_end(place_columns)}  {padding}{show(row.before)}{row.rest}\n")
  }

  lines
}

fn Request.arguments(self) -> Text {
  var arguments = "-w {@width}{if @ignores_case { " -i" } else { "" }}"
  if @needs_whole_words { arguments.add(" --whole-words") }
  if @joins_hyphens { arguments.add(" --join-hyphens") }
  if @has_tally { arguments.add(" --tally") }
  if not @list.is_empty() { arguments.add(" -f list") }
  for number in 0..@tables.size { arguments.add(" -s table{number}") }
  for typed in @typed {
    // A value that starts with a dash has to be joined to its option.
    option = if typed.first() == Symbol.hyphen { "--phrase=" } else { "-p " }
    arguments.add(" {option}\"{written(typed)}\"")
  }

  for file in @files { arguments.add(" {file.name}") }
  arguments
}

fn TableLine.text(self) -> Text {
  "{written(@word)}:{@spellings.map(spelling => written(spelling)).join(",")}\n"
}

fn expect_model_output(request: Request) {
  phrases = request.phrases()
  scenarios.run(main.main, autostart: false, () => {
    write_file("list", written(request.list))
    for file in request.files { write_file(file.name, written(file.contents)) }
    for number, lines in request.tables {
      write_file("table{number}", lines.map(line => line.text()).join(""))
    }

    outcome = run_command(request.arguments())
    if phrases.is_empty() or request.typed.any(typed => phrase_of(typed).is_empty()) {
      expect outcome.exit_code == 2 and outcome.stdout == ""
    } else {
      groups = phrases.map(phrase => request.group(phrase))
      expect outcome == CommandResult { stdout: groups.join("\n") }
    }
  })
}

// Each run spells everything with s, a space and three symbols that it draws, so that phrases often
// match and overlap.
type Letter = Int where 0 <= it < 5
type Spelling = List<Letter> where it.size <= 3
type SmallWidth = Int where 0 <= it <= 6

table Ending | symbol: Symbol {
  line_feed  | :line_feed
  crlf       | :crlf
  lone_cr    | :lone_cr
}

test "the whole output matches the model" (
  drawn: [Symbol; 3],
  first_file: List<Letter>,
  second_file: List<Letter>,
  typed: List<Spelling>,
  listed: List<(Spelling, Ending)>,
  width: SmallWidth,
  ignores_case: Bool,
  needs_whole_words: Bool,
  has_tally: Bool,
) with scenarios {
  alphabet = [Symbol.s, drawn[0], drawn[1], drawn[2], :space]
  files = [("z", first_file), ("a", second_file)].map(((name, letters)) => {
    File { name, contents: letters.map(letter => alphabet[letter]) }
  })

  // One blank -p would have the whole run refused, so only the list gets those.
  phrases = typed.map(letters => letters.map(letter => alphabet[letter]))
  expect_model_output(Request {
    files,
    typed: phrases.filter(phrase => not phrase_of(phrase).is_empty()),
    list: listed.flat_map(((letters, ending)) => {
      letters.map(letter => alphabet[letter]) + [ending.symbol]
    }),
    width,
    ignores_case,
    needs_whole_words,
    has_tally,
  })
}

// Phrases and tables are made of a few short words, so that matches often overlap and nest.
type WordNumber = Int where 0 <= it < 5
type Words = List<WordNumber> where 1 <= it.size <= 3
type Spellings = List<Words> where 1 <= it.size <= 3
type Phrases = List<Words> where 1 <= it.size <= 4
type TableLines = List<(WordNumber, Spellings)> where it.size <= 6
type Gap = Int where 0 <= it < 6

// A mix of one phrase, to put in the file. It picks how to spell each word, and what follows it.
data Mix { phrase: u8, picks: [(u8, Gap); 3] }

test "the output with tables of spellings matches the model" (
  drawn: [Symbol; 3],
  mixes: List<Mix>,
  typed: Phrases,
  drawn_tables: [TableLines; 2],
  ignores_case: Bool,
  needs_whole_words: Bool,
) with scenarios {
  // These make only good lines. tables.tests and spellings.tests have the bad ones.
  letters = drawn.map(symbol => {
    if symbol.is_blank() or symbol.is_invisible() { Symbol.escape } else { symbol }
  })

  words: List<List<Symbol>> = [[:s], [:capital_s], [letters[0]], [:s, letters[0]], [letters[1], :s]]
  gaps: List<List<Symbol>> = [[:space], [:space], [:space], [:crlf, :tab], [], [drawn[2]]]
  tables = drawn_tables.map(lines => lines.map(((number, spellings)) => TableLine {
    word: words[number],
    spellings: spellings.map(numbers => spelled(words, numbers)),
  }))

  var request = Request {
    files: [],
    typed: typed.map(numbers => spelled(words, numbers)),
    list: [],
    width: 2,
    ignores_case,
    needs_whole_words,
    has_tally: true,
    tables,
  }

  var contents = List<Symbol>()
  for mix in mixes {
    for at, number in typed[Int(mix.phrase) % typed.size] {
      (pick, gap) = mix.picks[at]
      choices = [words[number]] + request.spellings_of(words[number])
        .map(other => { other.before + other.spelling + other.after })
      contents.append(choices[Int(pick) % choices.size] + gaps[gap])
    }
  }

  request.files.push(File { name: "a", contents })
  expect_model_output(request)
}

fn spelled(words: [List<Symbol>], numbers: Words) -> List<Symbol> {
  numbers.flat_map(number => words[number] + [Symbol.space])
}

// A word with up to two symbols on each side, which are mostly punctuation.
type Side = List<Letter> where it.size <= 2
data Punctuated { before: Side, middle: Letter, after: Side }
type PunctuatedLines = List<(Punctuated, Punctuated)> where it.size <= 3
type PunctuatedPhrase = List<Punctuated> where 1 <= it.size <= 2

fn Punctuated.symbols(self, middle: [Symbol]) -> List<Symbol> {
  sides = [Symbol.hyphen, :apostrophe, :curly, :footnote, :s]
  @before.map(at => sides[at]) + middle + @after.map(at => sides[at])
}

test "the output for words with punctuation matches the model" (
  phrase: PunctuatedPhrase,
  lines: PunctuatedLines,
  others: List<Punctuated>,
  ignores_case: Bool,
  needs_whole_words: Bool,
) with scenarios {
  middles: List<List<Symbol>> = [[:s], [:capital_s], [:wide], [:s, :hyphen, :s], [:apostrophe]]
  drawn_lines = lines.map(((word, spelling)) => TableLine {
    word: word.symbols(middles[word.middle]),
    spellings: [spelling.symbols(middles[spelling.middle])],
  })

  // The file has the phrase with each middle in each of its words, and then other words.
  var contents = List<Symbol>()
  for first in middles {
    for second in middles {
      for at, word in phrase {
        contents.append(word.symbols(if at == 0 { first } else { second }) + [Symbol.space])
      }
    }
  }

  for word in others { contents.append(word.symbols(middles[word.middle])) }
  expect_model_output(Request {
    files: [File { name: "a", contents }],
    typed: [phrase.flat_map(word => word.symbols(middles[word.middle]) + [Symbol.space])],
    list: [],
    width: 1,
    ignores_case,
    needs_whole_words,
    tables: [[TableLine { word: [:s], spellings: [[:wide], [:apostrophe]] }], drawn_lines],
  })
}

// A line is drawn in parts, so that it often ends with a broken word or with something close to
// one.
data Line { start: Spelling, has_hyphen: Bool, end: Letter?, ending: Ending }

test "the output for files with broken words matches the model" (
  drawn: [Symbol; 3],
  lines: List<Line>,
  width: SmallWidth,
  ignores_case: Bool,
  needs_whole_words: Bool,
  joins_hyphens: Bool,
) with scenarios {
  alphabet = [Symbol.s, drawn[0], drawn[1], drawn[2], :space]
  var contents = List<Symbol>()
  for line in lines {
    contents.append(line.start.map(letter => alphabet[letter]))
    if line.has_hyphen { contents.push(:hyphen) }
    if line.end is some(letter) { contents.push(alphabet[letter]) }
    contents.push(line.ending.symbol)
  }

  // The file is its own list, whose lines aren't joined.
  expect_model_output(Request {
    files: [File { name: "a", contents }],
    typed: [[:s], [:s, :s], [:hyphen]],
    list: contents,
    width,
    ignores_case,
    needs_whole_words,
    joins_hyphens,
    has_tally: true,
    tables: [[TableLine { word: [:s, :s], spellings: [[:s, :hyphen, :s], [:s, :s, :s]] }]],
  })
}

test "every pair of symbols in or around a broken word matches the model" with scenarios {
  word: List<Symbol> = [:s, :hyphen, :line_feed, :s]
  first = each(Symbol.all)
  var files = List<File>()
  for second in Symbol.all {
    for later in 0..=word.size {
      for earlier in 0..=later {
        contents = word[..earlier] + [first] + word[earlier..later] + [second] + word[later..]
        files.push(File { name: "{second.name}-{earlier}-{later}", contents })
      }
    }
  }

  expect_model_output(Request {
    files,
    typed: [[:s]],
    list: [],
    width: 6,
    ignores_case: true,
    joins_hyphens: true,
  })
}

// Drawn files seldom have a rare pair at their very start or end, so this tries them all.
test "every file of up to three symbols matches the model" with scenarios {
  set_time_limit(120s)
  first = each(Symbol.all)
  var files: List<File> = [File { name: "one", contents: [first] }]
  for second in Symbol.all {
    files.push(File { name: second.name, contents: [first, second] })
    for third in Symbol.all {
      files.push(File { name: "{second.name}-{third.name}", contents: [first, second, third] })
    }
  }

  // The list begins with the same symbol, and then has each one on a line.
  list = [first] + Symbol.all.flat_map(symbol => [symbol, Symbol.line_feed])
  typed: List<List<Symbol>> = [[:s], [:s, :s], [:s, :space, :s], [:wide, :tab, :capital_s]]
  expect_model_output(Request { files, typed, list, width: 1, ignores_case: each(false, true) })
}

test "a phrase of one symbol is refused only if it's blank" with scenarios {
  symbol = each(Symbol.all)
  files: List<File> = [File { name: "a", contents: copy Symbol.all }]
  expect_model_output(Request { files, typed: [[symbol]], list: [], width: 2, ignores_case: false })
}
