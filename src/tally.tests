fn tally_of(rows: [Str]) -> List<Text> {
  count_forms(rows).map(count => "{count.form}={count.times}")
}

expect tally_of([]).is_empty()

test "the most frequent form is first, and ties are in the order of their first rows" {
  expect tally_of(["z", "m", "a", "b", "b", "a", "m", "b"]) == ["b=3", "m=2", "a=2", "z=1"]
}

test "a form keeps its case, but not its spacing" {
  expect tally_of(["a  b", "A b", "a\u{a0}b", "a \u{3000} b"]) == ["a b=3", "A b=1"]
}

expect tally_of(["o’er", "o'er", "o‘er", "o'er"]) == ["o'er=2", "o’er=1", "o‘er=1"]

// The brackets take in a space if the match begins with a mark that sits on it.
expect tally_of([" \u{332}", "\u{332}"]) == [" \u{332}=1", "\u{332}=1"]
