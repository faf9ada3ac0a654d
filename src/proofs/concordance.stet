// Lemmas for concordance.stet.
part of concordance

// Picks out the occurrences of one phrase.
spec fn listed_under(index: Int, all: [Found], document_index: Size) -> [Occurrence] {
  claim every occurrence in result {
    occurrence.document_index == document_index
      and any found in all { found.index == index and found.span == occurrence.span }
  }

  claim every found in all {
    found.index != index or result.has(Occurrence { document_index, span: found.span })
  }

  claim if finder.is_in_order(all) { is_in_order(result) }

  last = all.last() else return []
  earlier = listed_under(index, all[..all.size - 1], document_index)
  if last.index == index {
    earlier + [Occurrence { document_index, span: last.span }]
  } else {
    earlier
  }
}

proof fn row_is_safe(place: [u8], gap: [u8], before: [u8], phrase: [u8], after: [u8]) {
  require display.is_safe(place),
    display.is_safe(gap),
    display.is_safe(before),
    display.is_safe(phrase),
    display.is_safe(after)
  claim display.is_safe("  " + place + "  " + gap + before + "[" + phrase + "]" + after)

  // With one case of each lemma to go on, the prover finds the rest.
  display.ascii_is_safe("[")
  display.joined_is_safe("  " + place, "  ")
}
