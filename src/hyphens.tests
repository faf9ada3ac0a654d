import ./helpers { all_code_points }

test break_between {
  "the com- ", "  mon good" => Break { end: 7, start: 2, may_compose: false }
  "the com", "mon good"     => none
  "the com-", ""            => none
}

test half_end {
  "com-"          => 3
  "a com\u{2010}" => 5
  "com¬ \u{a0}"   => 3
  "ọ\u{300}-"     => 5
  ""              => none
  " "             => none
  "-"             => none
  "com"           => none
  "com- mon"      => none
  "12-"           => none
  "far -"         => none
  "far--"         => none
  "far\u{200d}-"  => none
}

test half_start {
  "mon"         => 0
  " \u{3000}善" => 4
  ""            => none
  " "           => none
  "1640"        => none
  "-mon"        => none
  "'tis"        => none
  " \u{300}a"   => none
}

test "each part of a broken word may be just the code points that README.md gives" {
  var hyphens = ""
  for char in all_code_points() {
    class = unicode.category(char).label.bytes[0]
    if half_end("a{char}") is not none { hyphens.push_char(char) }
    expect (half_end("{char}-") is not none) == (class is 'L' | 'M')
    expect (half_start("{char}") is not none) == (class == 'L')
    expect (half_end("a-{char}") == 1) == char.is_space()
    expect (half_start("{char}a") == char.utf8_size()) == char.is_space()
  }

  expect hyphens == "-¬\u{2010}"
}

test "no other letter composes with what's before it, and none changes the size of that" {
  chars = all_code_points()
  var later_parts = Set<Char>()
  for char in chars {
    parts = unicode.nfd("{char}").char_list()
    for part in parts[1..].filter(later => unicode.is_letter(later)) {
      later_parts.add(part)
      expect char.utf8_size() == parts[0].utf8_size()
    }
  }

  for char in chars.filter(letter => unicode.is_letter(letter)) {
    expect may_compose("{char}") == later_parts.has(unicode.nfd("{char}").char_list()[0])
  }
}
