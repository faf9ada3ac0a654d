import server/scenarios
import ./helpers { finder_of, printed, run_with }

fn lines_of(typed: [Str], files: [(Str, Str)], width: Width) -> List<Text> {
  var concordance = Concordance(finder_of(typed, :matters)), lines = List<Text>()
  for (name, contents) in files { concordance.add(Document(name, contents)) }
  concordance.each_line(Layout { width }, line => lines.push(line))
  lines
}

test "occurrences are in order of phrase, file and position" {
  files = [("z", "one two\none"), ("a", "two one")]
  expect lines_of(["two", "three", "one"], files, 0) == [
    "two (2 occurrences)",
    "  z:1  [two]",
    "  a:1  [two]",
    "",
    "three (0 occurrences)",
    "",
    "one (3 occurrences)",
    "  z:1  [one]",
    "  z:2  [one]",
    "  a:1  [one]",
  ]
}

test "a phrase that's wrapped is listed at the line where it starts" {
  expect lines_of(["good faith"], [("a", "Sir,\r\nin good\r\nfaith,\r\nyours")], 6)
    == ["good faith (1 occurrence)", "  a:2  r, in [good faith], your"]
}

test "the phrases line up, whatever is before them" {
  files = [("a", "x one x"), ("手紙", "\n\n\n\n\n\n\n\n\n公共善x")]
  expect lines_of(["x"], files, 5) == [
    "x (3 occurrences)",
    "  a:1           [x] one ",
    "  a:1       one [x]",
    "  手紙:10   共善[x]",
  ]
}

test "wide characters and marks are measured in columns, in names and in windows" with scenarios {
  files: List<(Str, [u8])> = [("a.txt", "one x q\u{303} two\n"), ("手紙.txt", "公共善x公共善\n")]
  expect run_with(files, "-w 5 -p x -p q a.txt 手紙.txt") == printed([
    "x (2 occurrences)",
    "  a.txt:1     one [x] q\u{303} tw",
    "  手紙.txt:1  共善[x]公共",
    "",
    "q (1 occurrence)",
    "  a.txt:1  ne x [q\u{303}] two",
  ])
}

test "a huge width adds no more padding than is needed" {
  expect lines_of(["x"], [("a", "x, x")], Int.max_value())
    == ["x (2 occurrences)", "  a:1     [x], x", "  a:1  x, [x]"]
}

test "any piece of any text is found, and each line is safe to print" (
  before: Text,
  typed: Text,
  after: Text,
  width: u8,
) {
  // The bars keep the phrase from being blank, or from composing with its neighbors.
  phrase = "|{typed}|"
  lines = lines_of([phrase], [("a", "{before}{phrase}{after}")], width)
  expect lines.size >= 2
  for line in lines {
    expect not line.char_list().any(char => char.is_unsafe_to_print())
  }
}
