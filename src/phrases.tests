fn finder_of(typed: [Str], case: Case) -> Finder {
  Finder(typed.map(each_typed => parse(each_typed) else panic("a blank phrase")), case)
}

// Returns each occurrence as "INDEX@START:TEXT".
fn found_in(text: Str, typed: [Str], case: Case = :matters) -> List<Text> {
  var found = List<Text>()
  finder_of(typed, case).each_occurrence(text, (index, span) => {
    found.push("{index}@{span.start}:{text[span.start..span.end]}")
  })

  found.sorted()
}

expect parse("  good \t\n faith\u{a0}") == "good faith"
expect parse("cafe\u{301}") == "caf\u{e9}"
expect parse(each("", " ", "\n\u{3000}")) is none
expect parse_list("\u{feff}good faith\r\n\r\n  \nSir\rMadam") == ["good faith", "Sir", "Madam"]

test "phrases that overlap each other are all found" {
  expect found_in("the common good faith", ["the common good", "good faith", "common"])
    == ["0@0:the common good", "1@11:good faith", "2@4:common"]
}

test "a phrase can overlap itself" {
  expect found_in("no no no", ["no no"]) == ["0@0:no no", "0@3:no no"]
}

test "a space matches any run of white space" {
  expect found_in("  good \u{a0} faith  good faith goodfaith", ["good faith"])
    == ["0@17:good faith", "0@2:good \u{a0} faith"]
}

test "case is ignored in any alphabet, but only on request" {
  expect found_in("ÉTÉ été", ["été"], :matters) == ["0@6:été"]
  expect found_in("ÉTÉ été", ["été"], :ignored) == ["0@0:ÉTÉ", "0@6:été"]
  expect found_in("ΛΟΓΟΣ", ["λογος"], :ignored) == ["0@0:ΛΟΓΟΣ"]
}

test "positions are right where folding changes a letter's size" {
  // The long s folds from two bytes to one, and Ⱥ from two to three.
  expect found_in("ſoſ Ⱥ Ⱥ sos", ["sos", "ⱥ ⱥ"], :ignored) == ["0@0:ſoſ", "0@12:sos", "1@6:Ⱥ Ⱥ"]
}

test "a phrase that's given twice is kept once" {
  typed = ["Good faith", "good  faith", "good faith"]
  expect finder_of(typed, :matters).phrases == ["Good faith", "good faith"]
  expect finder_of(typed, :ignored).phrases == ["Good faith"]
}
