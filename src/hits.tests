import ./helpers { respelled_in }

test "a spelling isn't found inside a word, but a word as typed still is" {
  text = "bathe goode, eye good, ye goods, ye goodes"
  expect respelled_in(text, "the good", "the: ye\ngood: goode")
    == ["2:the goode", "23:ye good", "33:ye good"]
  expect respelled_in(text, "the good", "the: ye\ngood: goode", needs_whole_words: true).is_empty()
}

test "a match within another isn't listed, but one that only overlaps is" {
  expect respelled_in("a b c", "b", each("b: a b c, a b", "b: a b, a b c")) == ["0:a b c"]
  expect respelled_in("a b c", "b", "b: a b, b c") == ["0:a b", "2:b c"]
}

test "an outer match that isn't whole words doesn't hide one that is" {
  contents = "so: a so b"
  expect respelled_in("a so b so sox", "so so", contents) == ["0:a so b so", "7:so so"]
  expect respelled_in("ab-a x", "b-a x", "b-a: a") == ["1:b-a x"]
  expect respelled_in("ab-a x", "b-a x", "b-a: a", needs_whole_words: true) == ["3:a x"]
}
