import ./helpers { all_code_points }

test split_punctuation {
  "lord"       => ("", "lord", "")
  "(“king's,”" => ("(“", "king's", ",”")
  "$5%"        => ("", "$5", "%")
  "&"          => ("&", "", "")
}

test is_edge {
  "", 0              => true
  "king", 0          => true
  "king", 4          => true
  "kings", 4         => false
  "king's", 4        => true
  "king2", 4         => false
  "a_b", 1           => true
  "ọ\u{300}", 3      => false
  "king\u{200c}s", 4 => false
  "公共", 3          => false
}

test "a word is made of Unicode's L, M and N and the joiners, except for the superscript digits" {
  footnotes = "⁰¹²³⁴⁵⁶⁷⁸⁹".char_list()
  for char in all_code_points() {
    is_listed = unicode.category(char).label.bytes[0] is 'L' | 'M' | 'N' and not footnotes.has(char)
    expect is_word_char(char) == (is_listed or Int(char) == 0x200c or Int(char) == 0x200d)
  }
}
