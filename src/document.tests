fn joined(contents: Str) -> Document { Document("letter", contents, joins_hyphens: true) }

test "each kind of line break is one space, and starts a new line" {
  line_break = each("\n", "\r\n", "\r")
  letter = Document("letter", "a{line_break}é{line_break}{line_break}c")
  expect letter.text == "a é  c"
  expect [0, 1, 2, 4, 5, 6].map(offset => letter.line_at(offset)) == [1, 1, 2, 2, 3, 4]
}

test "the break that ends the last line isn't shown" {
  line_break = each("\n", "\r\n", "\r")
  expect Document("letter", "a{line_break}").text == "a"
  expect Document("letter", "a{line_break}{line_break}").text == "a "
}

test "a form feed or a line separator is a space, but doesn't count as a line" {
  letter = Document("letter", "a\u{c}b\u{2028}c")
  expect letter.text == "a b c"
  expect letter.line_at(4) == 1
}

test "a byte-order mark isn't part of the text" {
  expect Document("letter", "\u{feff}Sir").text == "Sir"
}

test "a line break is a space even after a soft hyphen" {
  expect Document("letter", "com\u{ad}\nmon", joins_hyphens: each(false, true)).text == "com mon"
}

test "invisible characters don't keep a broken word apart, unless they make a blank line" {
  expect joined("com\u{ad}-\u{200b} \u{200f}\n\u{feff} \u{200e}mon").text == "common"
  expect joined("com-\r\u{200b}\nmon").text == "com-  mon"
}

test "a line separator or a form feed doesn't break a word" {
  expect joined("a-\u{2028}b-\u{c}c-\u{85}d").text == "a- b- c- d"
}

test "the two ways to encode what's before a hyphen are read alike" {
  expect joined("{each("é", "e\u{301}")}-\nx").text == "éx"
  expect joined("{each("≠", "=\u{338}")}-\nx").text == "≠- x"
}

test "a syllable is composed across breaks, and is on the line where it starts" {
  letter = joined("\u{1112}-\n\u{1161}-\n \u{11ab}글-\n\u{1161}")
  expect letter.text == "한글\u{1161}"
  expect [0, 3, 6].map(offset => letter.line_at(offset)) == [1, 3, 4]
}

test "composing across a break can change the letters further on" {
  expect joined("\u{16d67}-\n\u{16d68}\u{16d68}").text == "\u{16d68}\u{16d68}\u{16d67}"
}

test "a line of invisible characters counts as a line, but not after the last break" {
  letter = Document("letter", "a\r\u{200b}\nb\n\u{200b}")
  expect letter.text == "a  b"
  expect letter.line_at(3) == 3
}

test "a file's name keeps its invisible characters, or shows them as U+FFFD" {
  expect Document("a\u{ad}\u{200b}\u{200f}", "").name == "a\u{ad}\u{200b}\u{fffd}"
}

test "an accent is composed with its letter" {
  expect Document("letter", "cafe\u{301}").text == "caf\u{e9}"
}

test "an empty file has no text" { expect Document("letter", "").text == "" }

test "nothing in a file or its name is unsafe to print" (
  name: Text,
  contents: Text,
  joins_hyphens: Bool,
) {
  letter = Document(name, contents, joins_hyphens)
  for char in "{letter.name}{letter.text}".chars { expect not char.is_unsafe_to_print() }
}
