import server/scenarios
import ./helpers { all_code_points, printed, run_with }

test split_punctuation {
  "lord"       => ("", "lord", "")
  "(“king's,”" => ("(“", "king's", ",”")
  "$5%"        => ("", "$5", "%")
  "&"          => ("&", "", "")
}

test is_edge {
  "", 0              => true
  "king", 0          => true
  "king", 4          => true
  "kings", 4         => false
  "king's", 4        => true
  "king2", 4         => false
  "a_b", 1           => true
  "ọ\u{300}", 3      => false
  "king\u{200c}s", 4 => false
  "公共", 3          => false
}

test "a word is made of Unicode's L, M and N and the joiners, except for the superscript digits" {
  footnotes = "⁰¹²³⁴⁵⁶⁷⁸⁹".char_list()
  for char in all_code_points() {
    is_listed = unicode.category(char).label.bytes[0] is 'L' | 'M' | 'N' and not footnotes.has(char)
    expect is_word_char(char) == (is_listed or Int(char) == 0x200c or Int(char) == 0x200d)
  }
}

test "a whole word may touch punctuation, but no letter, mark, number or joiner" with scenarios {
  files: List<(Str, [u8])> = [
    (
      "a.txt",
      "king's kings\nasking king2\nex-king\nking\u{ad}dom king\u{200c}s\nọkọ\u{300} ọkọ\nsir,and\n",
    ),
  ]
  expect run_with(files, "-w 3 --whole-words --tally -p king -p ọkọ -p sir, a.txt") == printed([
    "king (2 occurrences)",
    "  = king (2)",
    "  a.txt:1     [king]'s ",
    "  a.txt:3  ex-[king] ki",
    "",
    "ọkọ (1 occurrence)",
    "  = ọkọ (1)",
    "  a.txt:5  kọ\u{300} [ọkọ] si",
    "",
    "sir, (1 occurrence)",
    "  = sir, (1)",
    "  a.txt:6  kọ [sir,]and",
  ])
}

test "a whole word may touch a footnote's number, but no other number or superscript"
    with scenarios {
  text = "good faith¹ and\n²⁰good faith⁴⁹\ngood faith1\ngood faithᵉ\ngood faith₂\ngood faith½\n"
    + "good² faith\n"
  expect run_with([("a.txt", text)], "--whole-words -w 0 -p 'good faith' a.txt")
    == printed(["good faith (2 occurrences)", "  a.txt:1  [good faith]", "  a.txt:2  [good faith]"])
}
