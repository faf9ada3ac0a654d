// Gathers the occurrences in a set of documents, and lays them out under their phrases.
import unicode
import ./display
import ./document { Document }
import ./excerpts { Excerpt, Width }
import ./finder { Finder, Found }
import ./span { Span }
import ./tally { Count }

part proofs/concordance

// `groups` has one list for each of the finder's phrases.
pub type Concordance {
  pub readonly finder: Finder,
  pub readonly documents: List<Document>,
  groups: List<List<Occurrence>>,
}
  claim @groups.size == @finder.phrases.size

  // Whatever is listed under a phrase is an occurrence of it, in the document that it names.
  claim every index, group in @groups {
    every occurrence in group { is_real(occurrence, index, @finder, @documents) }
  }

  // They're in order of document and then position, and none repeats or lies within another.
  claim every group in @groups { is_in_order(group) }

  // Every occurrence is listed or lies within one that is, unless the library's search missed it.
  claim every document_index, source in @documents {
    has_all_in(@groups, @finder, source, document_index)
  }

type Occurrence { document_index: Size, span: Span }

spec fn is_real(occurrence: Occurrence, index: Int, finder: Finder, documents: [Document]) -> Bool {
  documents.get(occurrence.document_index) is some(source)
    and finder.occurs(index, source.text, occurrence.span)
}

spec fn is_before(a: Occurrence, b: Occurrence) -> Bool {
  a.document_index < b.document_index
    or a.document_index == b.document_index and a.span.is_before(b.span)
}

spec fn is_in_order(group: [Occurrence]) -> Bool {
  every j in 0..group.size {
    every i in 0..j { is_before(group[i], group[j]) }
  }
}

spec fn has_all_in(
  groups: [[Occurrence]],
  finder: Finder,
  source: Document,
  document_index: Size,
) -> Bool {
  opaque
  not finder.search_misses_nothing(source.text) or every found: Found {
    if finder.occurs(found.index, source.text, found.span) {
      found.index < groups.size and any outer in groups[found.index] {
        outer.document_index == document_index and found.span.is_within(outer.span)
      }
    }
  }
}

pub fn Concordance.new(take finder: Finder) -> Concordance {
  claim identical(result.finder, finder) and result.documents.is_empty()

  groups = List.filled(finder.phrases.size, List<Occurrence>())
  Concordance { finder, documents: [], groups }
}

pub fn Concordance.add(edit self, take added: Document) {
  claim identical(@finder, old @finder) and identical(@documents, old @documents + [added])

  document_index = @documents.size
  all = @finder.occurrences(added.text)
  for at, found in all {
    invariant every index, group in @groups {
      group == (old @groups)[index] + listed_under(index, all[..at], document_index)
    }

    @groups[found.index].push(Occurrence { document_index, span: found.span })
  }

  proof {
    prove every index, group in @groups {
      every earlier in (old @groups)[index] { group.has(earlier) }
    }

    prove every earlier_index, source in @documents {
      has_all_in(@groups, @finder, source, earlier_index)
    }

    prove every found in all {
      @groups[found.index].has(Occurrence { document_index, span: found.span })
    }

    prove has_all_in(@groups, @finder, added, document_index)
  }

  @documents.push(added)
}

pub data Layout { width: Width, has_tally: Bool = false }

// The number of lines that the first `count` groups take, with a blank line after each.
spec fn Concordance.lines_before(self, count: Int, layout: Layout) -> Int {
  require 0 <= count <= @groups.size

  @groups[..count].sum(group => @tally_of(group, layout).size + group.size + 2)
}

// Each group has a heading, any tally, and then a row for each occurrence. `number` counts from 0.
spec fn Concordance.is_line(self, number: Int, line: [u8], layout: Layout) -> Bool {
  any index, group in @groups {
    at = number - @lines_before(index, layout)
    counts = @tally_of(group, layout)
    at == -1 and line == ""
      or at == 0 and line == @heading(index)
      or 0 < at <= counts.size and line == tally_line(counts[at - 1])
      or 0 < at - counts.size <= group.size
        and @shows(line, group[at - counts.size - 1], layout.width)
  }
}

// The line begins with the occurrence's file and line number, and ends with its excerpt.
spec fn Concordance.shows(self, line: [u8], occurrence: Occurrence, width: Width) -> Bool {
  opaque
  source = @documents.get(occurrence.document_index) else return false
  number = source.line_at(occurrence.span.start)
  excerpt = excerpts.around(source.text, occurrence.span, width)
  source.is_on_line(occurrence.span.start, number)
    and is_spaced(
      line,
      "  {source.name}:{number}  ",
      "{excerpt.before}[{excerpt.phrase}]{excerpt.after}",
    )
}

// `line` is `left`, then any number of spaces, and then `right`.
spec fn is_spaced(line: [u8], left: [u8], right: [u8]) -> Bool {
  line == left + repeated_byte(' ', max(line.size - left.size - right.size, 0)) + right
}

// Passes each line of the output to `write`, without a line ending.
pub fn Concordance.each_line<E>(self, layout: Layout, write: fn(Str) fails E) {
  claim before emit(line, _) { @is_line(emit.calls.size, line, layout) }
  claim if succeeds {
    emit.calls.size == max(@lines_before(@groups.size, layout) - 1, 0)
  }

  claim before emit(line, _) { display.is_safe(line) }

  for index, group in @groups {
    invariant emit.calls.size == max(@lines_before(index, layout) - 1, 0)

    if index > 0 { emit("", write) }
    emit(@heading(index), write)

    counts = @tally_of(group, layout)
    for at, count in counts {
      invariant emit.calls.size == @lines_before(index, layout) + 1 + at

      emit(tally_line(count), write)
    }

    // The padding makes every phrase in the group start in the same column.
    place_columns = @widest_place(group)
    before_columns = @widest_before(group, layout.width)
    for at, occurrence in group {
      invariant emit.calls.size == @lines_before(index, layout) + 1 + counts.size + at

      emit(@row(occurrence, layout.width, place_columns, before_columns), write)
    }
  }
}

// A claim can't name the calls of `write`, so every line goes through here.
fn emit<E>(line: Str, write: fn(Str) fails E) { write(line) }

fn Concordance.heading(self, index: Int) -> Text {
  claim result.starts_with(
    display.one_line(@finder.phrases[index]) + " (" + decimal_with_commas(@groups[index].size) + " "
  )
  claim display.is_safe(result)

  phrase = display.one_line(@finder.phrases[index])
  count = @groups[index].size.with_noun("occurrence", "occurrences")
  proof { display.ascii_is_safe(" ({count})") }

  "{phrase} ({count})"
}

fn Concordance.tally_of(self, group: [Occurrence], layout: Layout) -> List<Count> {
  claim if layout.has_tally {
    result.sum(count => count.times) == group.size
  } else {
    result.is_empty()
  }

  claim every count in result { display.is_safe(count.form) }

  if not layout.has_tally { return [] }

  // What's in the brackets doesn't depend on the width.
  tally.count_forms(group.map(occurrence => @excerpt(occurrence, 0).phrase))
}

fn tally_line(count: Count) -> Text {
  claim result == "  = " + count.form + " (" + decimal_with_commas(count.times) + ")"
  claim if display.is_safe(count.form) { display.is_safe(result) }

  times = count.times.with_commas()
  proof if display.is_safe(count.form) {
    display.ascii_is_safe("  = ")
    display.ascii_is_safe(" ({times})")
  }

  "  = {count.form} ({times})"
}

fn Concordance.row(
  self,
  occurrence: Occurrence,
  width: Width,
  place_columns: Int,
  before_columns: Int,
) -> Text {
  claim @shows(result, occurrence, width)
  claim display.is_safe(result)

  place = @place(occurrence)
  excerpt = @excerpt(occurrence, width)
  gap = " ".repeat(
    place_columns
      - unicode.display_width(place)
      + before_columns
      - unicode.display_width(excerpt.before)
  )
  proof {
    display.ascii_is_safe(gap)
    row_is_safe(place, gap, excerpt.before, excerpt.phrase, excerpt.after)
  }

  "  {place}  {gap}{excerpt.before}[{excerpt.phrase}]{excerpt.after}"
}

fn Concordance.place(self, occurrence: Occurrence) -> Text {
  claim display.is_safe(result)

  source = @documents[occurrence.document_index]
  number = source.line_at(occurrence.span.start)
  proof { display.ascii_is_safe(":{number}") }

  "{source.name}:{number}"
}

fn Concordance.excerpt(self, occurrence: Occurrence, width: Width) -> Excerpt {
  excerpts.around(@documents[occurrence.document_index].text, occurrence.span, width)
}

fn Concordance.widest_place(self, group: [Occurrence]) -> Int {
  var widest = 0
  for occurrence in group {
    widest = max(widest, unicode.display_width(@place(occurrence)))
  }

  widest
}

// Padding to `width` itself would fill the screen with spaces when it's larger than the files.
fn Concordance.widest_before(self, group: [Occurrence], width: Width) -> Int {
  var widest = 0
  for occurrence in group {
    if widest == width { break }
    widest = max(widest, unicode.display_width(@excerpt(occurrence, width).before))
  }

  widest
}
