// Gathers the occurrences in a set of documents, and lays them out under their phrases.
import unicode
import ./document { Document }
import ./excerpts { Excerpt, Width }
import ./phrases { Finder, Found, Span }

// `groups` has one list for each of the finder's phrases.
pub type Concordance {
  pub readonly finder: Finder,
  pub readonly documents: List<Document>,
  groups: List<List<Occurrence>>,
}
  claim @groups.size == @finder.phrases.size

  // Whatever is listed under a phrase is an occurrence of it, in the document that it names.
  claim every index, group in @groups {
    every occurrence in group { is_real(occurrence, index, @finder, @documents) }
  }

  // They're in order of document and then position, and none is listed twice.
  claim every group in @groups { is_in_order(group) }

  // Every occurrence is listed, unless the library's search missed it.
  claim every document_index, source in @documents {
    has_all_in(@groups, @finder, source, document_index)
  }

type Occurrence { document_index: Size, span: Span }

spec fn is_real(occurrence: Occurrence, index: Int, finder: Finder, documents: [Document]) -> Bool {
  documents.get(occurrence.document_index) is some(source)
    and finder.occurs(index, source.text, occurrence.span)
}

spec fn is_before(a: Occurrence, b: Occurrence) -> Bool {
  a.document_index < b.document_index
    or a.document_index == b.document_index and a.span.start < b.span.start
}

spec fn is_in_order(group: [Occurrence]) -> Bool {
  every j in 0..group.size {
    every i in 0..j { is_before(group[i], group[j]) }
  }
}

spec fn has_all_in(
  groups: [[Occurrence]],
  finder: Finder,
  source: Document,
  document_index: Size,
) -> Bool {
  not finder.search_misses_nothing(source.text) or every found: Found {
    if finder.occurs(found.index, source.text, found.span) {
      found.index < groups.size
        and groups[found.index].has(Occurrence { document_index, span: found.span })
    }
  }
}

pub fn Concordance.new(take finder: Finder) -> Concordance {
  claim identical(result.finder, finder) and result.documents.is_empty()

  groups = List.filled(finder.phrases.size, List<Occurrence>())
  Concordance { finder, documents: [], groups }
}

pub fn Concordance.add(edit self, take added: Document) {
  claim identical(@finder, old @finder) and identical(@documents, old @documents + [added])

  document_index = @documents.size
  all = @finder.occurrences(added.text)
  for at, found in all {
    invariant @groups.size == (old @groups).size
    invariant every index, group in @groups {
      group == (old @groups)[index] + listed_under(index, all[..at], document_index)
    }

    @groups[found.index].push(Occurrence { document_index, span: found.span })
  }

  @documents.push(added)
}

// Picks out the occurrences of one phrase.
spec fn listed_under(index: Int, all: [Found], document_index: Size) -> [Occurrence] {
  claim every occurrence in result {
    occurrence.document_index == document_index
      and any found in all { found.index == index and found.span == occurrence.span }
  }

  claim every found in all {
    found.index != index or result.has(Occurrence { document_index, span: found.span })
  }

  claim if phrases.is_in_order(all) { is_in_order(result) }

  last = all.last() else return []
  earlier = listed_under(index, all[..all.size - 1], document_index)
  if last.index == index {
    earlier + [Occurrence { document_index, span: last.span }]
  } else {
    earlier
  }
}

// Passes each line of the output to `write`, without a line ending.
pub fn Concordance.each_line<E>(self, width: Width, write: fn(Str) fails E) {
  for index, group in @groups {
    if index > 0 { write("") }
    write("{@finder.phrases[index]} ({group.size.with_noun("occurrence", "occurrences")})")

    // The padding makes every phrase in the group start in the same column.
    place_columns = @widest_place(group)
    before_columns = @widest_before(group, width)
    for occurrence in group {
      place = unicode.pad_end(@place(occurrence), place_columns)
      excerpt = @excerpt(occurrence, width)
      before = unicode.pad_start(excerpt.before, before_columns)
      write("  {place}  {before}[{excerpt.phrase}]{excerpt.after}")
    }
  }
}

fn Concordance.place(self, occurrence: Occurrence) -> Text {
  source = @documents[occurrence.document_index]
  "{source.name}:{source.line_at(occurrence.span.start)}"
}

fn Concordance.excerpt(self, occurrence: Occurrence, width: Width) -> Excerpt {
  excerpts.around(@documents[occurrence.document_index].text, occurrence.span, width)
}

fn Concordance.widest_place(self, group: [Occurrence]) -> Int {
  var widest = 0
  for occurrence in group {
    widest = max(widest, unicode.display_width(@place(occurrence)))
  }

  widest
}

// Padding to `width` itself would fill the screen with spaces when it's larger than the files.
fn Concordance.widest_before(self, group: [Occurrence], width: Width) -> Int {
  var widest = 0
  for occurrence in group {
    if widest == width { break }
    widest = max(widest, unicode.display_width(@excerpt(occurrence, width).before))
  }

  widest
}
