import server/scenarios
import ./helpers { printed, run_with }

fn tally_of(rows: [Str]) -> List<Text> {
  count_forms(rows).map(count => "{count.form}={count.times}")
}

expect tally_of([]).is_empty()

test "the most frequent form is first, and ties are in the order of their first rows" {
  expect tally_of(["z", "m", "a", "b", "b", "a", "m", "b"]) == ["b=3", "m=2", "a=2", "z=1"]
}

test "a form keeps its case, but not its spacing" {
  expect tally_of(["a  b", "A b", "a\u{a0}b", "a \u{3000} b"]) == ["a b=3", "A b=1"]
}

expect tally_of(["o’er", "o'er", "o‘er", "o'er"]) == ["o'er=2", "o’er=1", "o‘er=1"]

// The brackets take in a space if the match begins with a mark that sits on it.
expect tally_of([" \u{332}", "\u{332}"]) == [" \u{332}=1", "\u{332}=1"]

test "a tally counts the forms in every file, and keeps their case" with scenarios {
  files: List<(Str, [u8])> = [
    ("ann.txt", "Dear Sir,\nFor the common good faith is needed.\n"),
    ("ben.txt", "Good faith, and the common\ngood.\n"),
    ("cy.txt", "good \t\n faith"),
  ]
  expect run_with(files, "-i --tally -w 0 -p 'ill will' -p 'GOOD FAITH' ben.txt ann.txt cy.txt")
    == printed([
      "ill will (0 occurrences)",
      "",
      "GOOD FAITH (3 occurrences)",
      "  = good faith (2)",
      "  = Good faith (1)",
      "  ben.txt:1  [Good faith]",
      "  ann.txt:2  [good faith]",
      "  cy.txt:1   [good    faith]",
    ])
}

test "a tally has commas for thousands, and all that's in the brackets" with scenarios {
  files: List<(Str, [u8])> = [("a", "q\u{303} " + "q ".repeat(1000))]
  expect run_with(files, "--tally -w 0 -p q a").stdout.lines()[..4]
    == ["q (1,001 occurrences)", "  = q (1,000)", "  = q\u{303} (1)", "  a:1  [q\u{303}]"]
}
