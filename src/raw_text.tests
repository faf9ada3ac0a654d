import ./helpers { all_code_points, invisible }

test split_lines {
  ""               => []
  "a\nb\r\nc\rd"   => ["a", "b", "c", "d"]
  "a\n\n"          => ["a", ""]
  "a\n\u{200b}"    => ["a"]
  "a\r\u{200b}\nb" => ["a", "\u{200b}", "b"]
}

expect prepare("cafe\u{ad}\u{301}\t\u{1b}") == "caf\u{e9} \u{fffd}"

test "the invisible characters are left out, and no others" {
  var left_out = ""
  for char in all_code_points() {
    if prepare("{char}").is_empty() { left_out.push_char(char) }
  }

  expect left_out == invisible
}
