import unicode
import ./helpers { all_code_points, respelled_in }

// Returns each entry as "WORD=SPELLING|SPELLING".
fn entries_in(contents: Str) -> List<Text> {
  parse(contents).map(entry => "{entry.word}={entry.spellings.join("|")}")
}

expect entries_in(each("", "\n", " \t\r\n\u{200b}\u{a0}\n")).is_empty()
expect entries_in("the: ye, þe\r\n\nthe:y\rsir,: syr") == ["the=ye|þe", "the=y", "sir,=syr"]

test "the first colon ends the word" {
  expect entries_in("Majesty: Ma:tie, :") == ["Majesty=Ma:tie|:"]
}

test "the word and each spelling are read as a phrase is" {
  expect entries_in("\u{feff} cafe\u{ad}\u{301}\u{a0}: caf \t e\u{301} ,\u{1b}[2J")
    == ["café=caf é|\u{fffd}[2J"]
}

table Example    | line: Str             | fault: Fault {
  only_word      | "the"                 | :no_colon
  only_commas    | "the, ye"             | :no_colon
  only_colon     | ":"                   | :blank_word
  unseen_word    | " \u{ad}: ye"         | :blank_word
  two_words      | "my self: myself"     | :space_in_word
  no_break_space | "my\u{a0}self:myself" | :space_in_word
  no_spelling    | "the:"                | :blank_spelling
  first_comma    | "the: ,ye"            | :blank_spelling
  last_comma     | "the: ye,"            | :blank_spelling
  unseen         | "the: ye,\u{200b},þe" | :blank_spelling
}

test "each bad line is reported with its number, counting blank lines" {
  (first, second) = (each(Example.all), each(Example.all))
  _ = parse("{first.line}\r\n\r\ngood: goode\r{second.line}") catch refused {
    expect refused.lines
      == [BadLine { number: 1, fault: first.fault }, BadLine { number: 4, fault: second.fault }]
    return
  }

  panic("the table wasn't refused")
}

test "each word of a phrase gets the spellings on all of its lines" {
  listed = Spellings(parse("the: ye\nye: yee\nTHE: þe, ye\nlord: lorde"), :ignored)
  words = listed.words_of("the good lord,")
  expect words.map(word => "{word.typed}={word.spellings.keys().join("|")}")
    == ["the=ye|þe", "good=", "lord,=lorde,"]
}

test "lines for a word add up, but work one way and don't chain" {
  contents = "the: ye\nye: yee\nthe: þe"
  expect respelled_in("the ye yee þe", "the", contents) == ["0:the", "4:ye", "11:þe"]
  expect respelled_in("the ye yee þe", "ye", contents) == ["4:ye", "7:yee"]
}

test "a word is looked up with and without punctuation, and with its case unless that's ignored" {
  expect respelled_in("syr, syr", "sir,", "sir: syr") == ["0:syr,"]
  expect respelled_in("syr, syr.,", "sir.,", "sir.: syr").is_empty()
  expect respelled_in("syr, syr", "sir,", "sir,: syr") == ["0:syr", "5:syr"]
  expect respelled_in("Ye ye", "The", "the: ye").is_empty()
  expect respelled_in("Ye ye", "Sır", "SIR: YE", :ignored) == ["0:Ye", "3:ye"]
}

test "all of Unicode's P is taken off a word's ends, and nothing else" {
  listed = Spellings(parse("x: y"), :matters)
  for char in all_code_points() {
    spellings = listed.word_of("{char}x{char}{char}").spellings.keys()
    is_punctuation = unicode.category(char).label.starts_with("P")
    expect spellings == if is_punctuation { ["{char}y{char}{char}"] } else { [] }
  }
}
