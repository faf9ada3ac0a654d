fn ends_of(needles: [Needle], text: Str) -> List<List<Size>> {
  ends = NeedleSearch(needles).ends_in(text, SearchKey(text, :matters))
  needles.map(needle => ends.get(needle) else [])
}

test "needles are found where they overlap, and where one lies within another" {
  expect ends_of([Needle { text: "aa" }, Needle { text: "a" }, Needle { text: "b" }], "aaa")
    == [[2, 3], [1, 2, 3], []]
}

test "a needle is found only where it has the edges that it needs" {
  needles = [
    Needle { text: "ye" },
    Needle { text: "ye", needs_edge_before: true },
    Needle { text: "ye", needs_edge_after: true },
    Needle { text: "ye", needs_edge_before: true, needs_edge_after: true },
  ]
  expect ends_of(needles, "ye yet eye") == [[2, 5, 10], [2, 5], [2, 10], [2]]
}
