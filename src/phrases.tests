expect parse("  good \t\n faith\u{a0}") == "good faith"
expect parse("cafe\u{301}") == "caf\u{e9}"
expect parse(each("", " ", "\n\u{3000}")) is none
expect parse_list("\u{feff}good faith\r\n\r\n  \nSir\rMadam") == ["good faith", "Sir", "Madam"]

table ListPiece   | text: Str {
  letter          | "a"
  space           | " "
  line_feed       | "\n"
  lone_cr         | "\r"
  byte_order_mark | "\u{feff}"
}

test "a list means the same on its own, after another, or a line at a time" (
  first_pieces: List<ListPiece>,
  second_pieces: List<ListPiece>,
) {
  first = first_pieces.map(piece => piece.text).join("")
  second = second_pieces.map(piece => piece.text).join("")
  expect parse_list("{first}\n{second}") == parse_list(first) + parse_list(second)
  expect first.split_in(ascii_set("\r\n")).filter_map(line => parse(line)) == parse_list(first)
}
