// Compares the whole program with a slow model that's written from the spec. The model works on
// lists of symbols, so it needs no byte offsets, no Unicode tables and none of the program's code.
import server/scenarios { CommandResult, run_command, write_file }
import ./main

// There are only a few letters, so that phrases often match and overlap. The three forms of s
// differ only in case, and the long one is a byte longer than the others.
table Symbol | written: Str | shown: Str | small: Str | columns: Int {
  s          | "s"          | "s"        | "s"        | 1
  space      | " "          | " "        | " "        | 1
  capital_s  | "S"          | "S"        | "s"        | 1
  line_feed  | "\n"         | " "        | " "        | 1
  long_s     | "ſ"          | "ſ"        | "s"        | 1
  wide       | "善"         | "善"       | "善"       | 2
  crlf       | "\r\n"       | " "        | " "        | 1
  accented   | "E\u{301}"   | "É"        | "é"        | 1
  tab        | "\t"         | " "        | " "        | 1
}

table Wanted | text: Str {
  s          | "s"
  ss         | "ss"
  s_s        | "s s"
  s_wide     | "s善"
  wide_s     | "善 S"
  accented   | "é"
}

type SmallWidth = Int where 0 <= it <= 6
type Row { place: Text, before: List<Symbol>, rest: Text }

fn Symbol.is_blank(self) -> Bool { @shown == " " }
fn Symbol.ends_line(self) -> Bool { self is :line_feed | :crlf }
fn show(symbols: [Symbol]) -> Text { symbols.map(symbol => symbol.shown).join("") }
fn columns(symbols: [Symbol]) -> Int { symbols.sum(symbol => symbol.columns) }

// Returns where the phrase ends, if it occurs at `start`.
fn match_end(text: [Symbol], start: Int, phrase: Str, ignores_case: Bool) -> Int? {
  var at = start
  for char in phrase.chars {
    symbol = try text.get(at)
    is_same = if ignores_case {
      symbol.small == "{char.lower_ascii()}"
    } else {
      symbol.shown == "{char}"
    }

    if not is_same { return none }
    at += 1
    while char == ' ' and at < text.size and text[at].is_blank() { at += 1 }
  }

  at
}

fn rows_in(name: Str, file: [Symbol], phrase: Str, width: Int, ignores_case: Bool) -> List<Row> {
  // The line break that ends the last line isn't context.
  text = if file.last() is some(last) and last.ends_line() { file[..file.size - 1] } else { file }
  var rows = List<Row>()
  for start in 0..text.size {
    end = match_end(text, start, phrase, ignores_case) else continue
    var first = 0, last = text.size
    while columns(text[first..start]) > width { first += 1 }
    while columns(text[end..last]) > width { last -= 1 }
    rows.push(Row {
      place: "{name}:{text[..start].count(symbol => symbol.ends_line()) + 1}",
      before: copy text[first..start],
      rest: "[{show(text[start..end])}]{show(text[end..last])}",
    })
  }

  rows
}

fn group(phrase: Str, rows: [Row]) -> Text {
  var lines = "{phrase} ({rows.size} occurrence{if rows.size == 1 { "" } else { "s" }})\n"
  place_columns = rows.map(row => row.place.size).max() else 0
  before_columns = rows.map(row => columns(row.before)).max() else 0
  for row in rows {
    padding = " ".repeat(before_columns - columns(row.before))
    lines.add("  {row.place.pad_end(place_columns)}  {padding}{show(row.before)}{row.rest}\n")
  }

  lines
}

test "the whole output matches the model" (
  first_file: List<Symbol>,
  second_file: List<Symbol>,
  first_phrase: Wanted,
  more_phrases: List<Wanted>,
  width: SmallWidth,
  ignores_case: Bool,
) with scenarios {
  var arguments = "z a -w {width}{if ignores_case { " -i" } else { "" }}"
  var listed = Set<Wanted>(), groups = List<Text>()
  for wanted in [first_phrase] + more_phrases {
    arguments.add(" -p '{wanted.text}'")
    if listed.has(wanted) { continue }

    listed.add(wanted)
    rows = rows_in("z", first_file, wanted.text, width, ignores_case)
      + rows_in("a", second_file, wanted.text, width, ignores_case)
    groups.push(group(wanted.text, rows))
  }

  scenarios.run(main.main, autostart: false, () => {
    write_file("z", first_file.map(symbol => symbol.written).join(""))
    write_file("a", second_file.map(symbol => symbol.written).join(""))
    expect run_command(arguments) == CommandResult { stdout: groups.join("\n") }
  })
}
