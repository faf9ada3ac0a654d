// Finds where each of a set of needles ends, in one pass over a text's key. This is the only module
// that uses the search library.
import extra/multi_search
import ./search_key { KeyText, SearchKey }
import ./word_edges

// A piece of text to search for. It may need the edge of a word before it, or after it.
pub data Needle { text: KeyText, needs_edge_before: Bool = false, needs_edge_after: Bool = false }

// The places in a key where each needle ends. A needle that wasn't found isn't in the map.
pub type Ends = Map<Needle, List<Size>>

pub type NeedleSearch { pub readonly needles: List<Needle>, searcher: multi_search.Searcher }

pub type TooManyNeedles {}

pub fn NeedleSearch.new(take needles: List<Needle>) -> NeedleSearch {
  claim if succeeds { result.needles == old needles }

  // The searcher's own `ignore_case` only knows ASCII, so the keys are folded instead.
  texts = needles.map(needle => needle.text.bytes)
  searcher = multi_search.compile(texts, :overlapping, ignore_case: false)
    else fail TooManyNeedles {}
  NeedleSearch { needles, searcher }
}

// `key` is the key of `text`.
pub fn NeedleSearch.ends_in(self, text: Str, key: SearchKey) -> Ends {
  // The library doesn't prove this, and it takes too many steps to try on a longer key.
  tested claim if key.text.size <= 40 { misses_none(result, @needles, text, key) }

  // A needle's number is quicker to look up than the needle is.
  var by_number = Map<Int, List<Size>>()
  @searcher.each_end(key.text.bytes, (end, number) => {
    if @needles[number].has_edges(end, text, key) { by_number.get_or_insert(number, []).push(end) }
  })

  var ends = Ends()
  for number, places in take by_number { ends[@needles[number]] = places }
  ends
}

// `ends` has every place where one of these needles ends.
pub spec fn misses_none(ends: Ends, needles: [Needle], text: Str, key: SearchKey) -> Bool {
  every needle in needles { needle.ends_only_at(ends.get(needle) else [], text, key) }
}

// Wherever the key has this needle with the edges that it needs, it ends at one of these places.
pub spec fn Needle.ends_only_at(self, places: [Size], text: Str, key: SearchKey) -> Bool {
  every at in 0..=key.text.size {
    if appears_at(key.text, @text, at) and @has_edges_spec(at + @text.size, text, key) {
      places.any(end => end == at + @text.size)
    }
  }
}

// If the needle ends at this place in the key, it has the edges that it needs.
pub spec fn Needle.has_edges_spec(self, end: Int, text: Str, key: SearchKey) -> Bool {
  start = end - @text.size
  not (@needs_edge_before and word_edges.is_inside_word(text, key.offset(start)))
    and not (@needs_edge_after and word_edges.is_inside_word(text, key.offset(end)))
}

fn Needle.has_edges(self, end: Int, text: Str, key: SearchKey) -> Bool {
  claim result == @has_edges_spec(end, text, key)

  start = end - @text.size
  (not @needs_edge_before or word_edges.is_edge(text, key.original_offset(start)))
    and (not @needs_edge_after or word_edges.is_edge(text, key.original_offset(end)))
}
