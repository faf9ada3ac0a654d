// Reads words such as "the/ye", where the first is as typed and the rest are its spellings.
fn words_of(given: [Str]) -> List<Word> {
  given.map(word => {
    all = word.split('/').map(key => KeyText.of(key) else panic("a blank spelling"))
    Word { typed: all[0], spellings: Set.of(all[1..]) }
  })
}

fn mixes_in(text: Str, given: [Str], begins_at_edge: Bool, ends_at_edge: Bool) -> List<Text> {
  sizes(words_of(given), text, begins_at_edge, ends_at_edge).sorted().map(size => "{text[..size]}")
}

test "each word may be as typed or in any spelling" {
  text = "{each("the", "ye", "þe")} {each("commonwealth", "common wealth")}"
  expect mixes_in(text, ["the/ye/þe", "commonwealth/common wealth"], true, true) == [text]
}

test "a word can't be left out, or joined to the next" {
  expect mixes_in(each("ye", "good", "yegood", "ye-good"), ["the/ye", "good"], true, true)
    .is_empty()
}

test "mixes that end in different places are all found, once each" {
  expect mixes_in("so so so so so", ["so/so so", "so/so so"], true, true)
    == ["so so", "so so so", "so so so so"]
}

test "only the first and last words need an edge, and only if they're respelled" {
  words = ["a/x", "b/y", "c/z"]
  expect mixes_in("a y c", words, false, false) == ["a y c"]
  expect mixes_in("x y c", words, true, false) == ["x y c"]
  expect mixes_in("a y z", words, false, true) == ["a y z"]
  expect mixes_in("x y c", words, false, true).is_empty()
  expect mixes_in("a y z", words, true, false).is_empty()
}

test "one respelled word needs both edges, unless it's also as typed" {
  (begins_at_edge, ends_at_edge) = each((false, false), (false, true), (true, false))
  expect mixes_in("goode", ["good/goode/good"], begins_at_edge, ends_at_edge) == ["good"]
}

test "a clue has a word and its spellings, with a space or else a spelling's edge on each side" {
  expect clues(words_of(["the/ye", "common/comon/commone", "good/goodliness"])) == [
    Clue {
      needles: [Needle { text: "the " }, Needle { text: "ye ", needs_edge_before: true }],
      nearest: 3,
      farthest: 4,
    },
    Clue {
      needles: [
        Needle { text: " common " },
        Needle { text: " comon " },
        Needle { text: " commone " },
      ],
      nearest: 9,
      farthest: 12,
    },
    Clue {
      needles: [Needle { text: " good" }, Needle { text: " goodliness", needs_edge_after: true }],
      nearest: 13,
      farthest: 22,
    },
  ]
}
