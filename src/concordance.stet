// Gathers the occurrences in a set of documents, and lays them out under their phrases.
import unicode
import ./document { Document }
import ./excerpts { Excerpt, Width }
import ./phrases { Finder, Span }

// `groups` has one list for each of the finder's phrases. Documents are only added at the end, so
// each list stays in order of document and then position.
pub type Concordance { finder: Finder, documents: List<Document>, groups: List<List<Occurrence>> }

type Occurrence { document_index: Size, span: Span }

pub fn Concordance.new(take finder: Finder) -> Concordance {
  groups = List.filled(finder.phrases.size, List<Occurrence>())
  Concordance { finder, documents: [], groups }
}

pub fn Concordance.add(edit self, take added: Document) {
  document_index = @documents.size
  for found in @finder.occurrences(added.text) {
    @groups[found.index].push(Occurrence { document_index, span: found.span })
  }

  @documents.push(added)
}

// Passes each line of the output to `write`, without a line ending.
pub fn Concordance.each_line<E>(self, width: Width, write: fn(Str) fails E) {
  for index, group in @groups {
    if index > 0 { write("") }
    write("{@finder.phrases[index]} ({group.size.with_noun("occurrence", "occurrences")})")

    // The padding makes every phrase in the group start in the same column.
    place_columns = @widest_place(group)
    before_columns = @widest_before(group, width)
    for occurrence in group {
      place = unicode.pad_end(@place(occurrence), place_columns)
      excerpt = @excerpt(occurrence, width)
      before = unicode.pad_start(excerpt.before, before_columns)
      write("  {place}  {before}[{excerpt.phrase}]{excerpt.after}")
    }
  }
}

fn Concordance.place(self, occurrence: Occurrence) -> Text {
  source = @documents[occurrence.document_index]
  "{source.name}:{source.line_at(occurrence.span.start)}"
}

fn Concordance.excerpt(self, occurrence: Occurrence, width: Width) -> Excerpt {
  excerpts.around(@documents[occurrence.document_index].text, occurrence.span, width)
}

fn Concordance.widest_place(self, group: [Occurrence]) -> Int {
  var widest = 0
  for occurrence in group {
    widest = max(widest, unicode.display_width(@place(occurrence)))
  }

  widest
}

// Padding to `width` itself would fill the screen with spaces when it's larger than the files.
fn Concordance.widest_before(self, group: [Occurrence], width: Width) -> Int {
  var widest = 0
  for occurrence in group {
    if widest == width { break }
    widest = max(widest, unicode.display_width(@excerpt(occurrence, width).before))
  }

  widest
}
