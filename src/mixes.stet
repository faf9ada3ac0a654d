// Matches a phrase whose words may each be spelled in several ways. The mixes are far too many to
// list, so it goes a word at a time. All the text here is that of SearchKeys.
import ./needles { Ends, Needle }
import ./search_key { KeyText, SearchKey }

part proofs/mixes

// One of a phrase's words, and the spellings that the tables give it, however often.
pub data Word { typed: KeyText, spellings: Set<KeyText> }

spec fn is_written_as(word: Word, piece: [u8], may_respell: Bool) -> Bool {
  piece == word.typed or may_respell and any spelling in word.spellings { piece == spelling }
}

// `piece` has each word, as typed or respelled, with a space between them. The flags say whether it
// begins and ends at the edge of a word, as a spelling has to. Next to a space there's always one.
pub spec fn is_mix(words: [Word], piece: [u8], begins_at_edge: Bool, ends_at_edge: Bool) -> Bool {
  last = words.last() else return false
  if words.size == 1 {
    return is_written_as(last, piece, begins_at_edge and ends_at_edge)
  }

  any space in 0..piece.size {
    piece[space] == ' '
      and is_mix(words[..words.size - 1], piece[..space], begins_at_edge, true)
      and is_written_as(last, piece[space + 1..], ends_at_edge)
  }
}

// Nothing but `phrase` is a mix of these words, and it is one wherever it stands.
pub spec fn is_only_mix(phrase: [u8], words: [Word]) -> Bool {
  opaque
  every piece: List<u8> {
    every begins: Bool {
      every ends: Bool { is_mix(words, piece, begins, ends) == (piece == phrase) }
    }
  }
}

pub spec fn are_typed_as(words: [Word], parts: [[u8]]) -> Bool {
  words.size == parts.size and every at, word in words { word.typed == parts[at] }
}

// Returns the size of each mix that `text` begins with.
pub fn sizes(words: [Word], text: [u8], begins_at_edge: Bool, ends_at_edge: Bool) -> List<Size> {
  claim every size in result { size <= text.size }
  claim every size in 0..=text.size {
    result.has(size) == is_mix(words, text[..size], begins_at_edge, ends_at_edge)
  }

  // Mixes that reach the same place go on as one, so the work doesn't multiply with each word.
  var ends = List<Size>()
  for index, word in words {
    invariant every size in 0..=text.size {
      ends.has(size)
        == is_mix(words[..index], text[..size], begins_at_edge, ends_at_edge or index < words.size)
    }

    may_end = ends_at_edge or index < words.size - 1
    var next = List<Size>()
    if index == 0 {
      add_ends(edit next, word, text, 0, begins_at_edge and may_end)
    }

    for at, end in ends {
      invariant every size in 0..=text.size {
        next.has(size)
          == if index == 0 {
            is_written_as(word, text[..size], begins_at_edge and may_end)
          } else {
            any space in ends[..at] {
              space < size
                and text[space] == ' '
                and is_written_as(word, text[space + 1..size], may_end)
            }
          }
      }

      if text.get(end) == ' ' { add_ends(edit next, word, text, end + 1, may_end) }
    }

    // If the first words have no mix here, nor does the phrase.
    if next.is_empty() {
      prove every size in 0..=text.size {
        if is_mix(words, text[..size], begins_at_edge, ends_at_edge) { false }
      } by {
        first_words_mix(words, index + 1, text[..size], begins_at_edge, ends_at_edge)
      }

      return []
    }

    ends = next
  }

  ends
}

// Adds each place where `word` can end, if it's written at `start`.
fn add_ends(edit ends: List<Size>, word: Word, text: [u8], start: Size, may_respell: Bool) {
  require start <= text.size
  claim every end: Size {
    ends.has(end)
      == ((old ends).has(end)
        or start <= end <= text.size and is_written_as(word, text[start..end], may_respell))
  }

  rest = text[start..]
  if rest.starts_with(word.typed) { ends.push_unique(start + word.typed.size) }
  if not may_respell { return }
  for spelling in word.spellings {
    invariant every end: Size {
      ends.has(end)
        == ((old ends).has(end)
          or start <= end <= text.size
            and (text[start..end] == word.typed or any tried in word.spellings {
              not _rest.has(tried) and text[start..end] == tried
            }))
    }

    if rest.starts_with(spelling) { ends.push_unique(start + spelling.size) }
  }
}

// What to search for, to learn where a mix may begin. Each mix has one of the needles, ending from
// `nearest` to `farthest` bytes after its own start.
pub data Clue { needles: List<Needle>, nearest: Size, farthest: Size }

// Returns the places where the clue's needles end, in order.
pub fn Clue.ends_in(self, ends: Ends) -> List<Size> {
  claim result.is_sorted()
  claim every needle in @needles {
    every end in (ends.get(needle) else []) { result.has(end) }
  }

  var all = List<Size>()
  for needle in @needles { all.extend(ends.get(needle) else []) }
  all.sort()
  all
}

// Each of the clue's needles ends only at these places.
pub spec fn Clue.ends_only_at(self, places: [Size], text: Str, key: SearchKey) -> Bool {
  every needle in @needles { needle.ends_only_at(places, text, key) }
}

// The flags are those of `is_mix`.
pub spec fn Clue.is_in(self, piece: [u8], begins_at_edge: Bool, ends_at_edge: Bool) -> Bool {
  any needle in @needles {
    any end in @nearest..=@farthest {
      appears_at(piece, needle.text, end - needle.text.size)
        and (not needle.needs_edge_before or begins_at_edge and end == needle.text.size)
        and (not needle.needs_edge_after or ends_at_edge and end == piece.size)
    }
  }
}

pub spec fn Clue.is_in_every_mix(self, words: [Word]) -> Bool {
  opaque
  every piece: List<u8> {
    every begins: Bool {
      every ends: Bool {
        if is_mix(words, piece, begins, ends) { @is_in(piece, begins, ends) }
      }
    }
  }
}

// Returns the clue for a phrase that can only be written one way.
pub fn whole_clue(phrase: KeyText) -> Clue {
  claim every words: List<Word> {
    if is_only_mix(phrase, words) { result.is_in_every_mix(words) }
  }

  Clue { needles: [Needle { text: phrase }], nearest: phrase.size, farthest: phrase.size }
}

// Returns a clue for each word, in order. Any one of them leads to all of the mixes.
pub fn clues(words: [Word]) -> List<Clue> {
  claim result.size == words.size and every at, clue in result { is_clue_for(clue, words, at) }
  claim every clue in result { clue.is_in_every_mix(words) }

  var all = List<Clue>(), nearest = 0, farthest = 0
  for at, word in words {
    invariant all.size == at and every done, clue in all { is_clue_for(clue, words, done) }
    invariant every clue in all { clue.is_in_every_mix(words) }

    // This is the least that the words so far can take, with their spaces.
    invariant nearest == words[..at].sum(each_word => each_word.shortest()) + spaces_in(words, at)

    // And this is the most.
    invariant farthest == words[..at].sum(each_word => each_word.longest()) + spaces_in(words, at)

    is_last = at == words.size - 1
    space_after = if is_last { 0 } else { 1 }
    nearest += word.shortest() + space_after
    farthest += word.longest() + space_after
    clue = Clue { needles: word.needles(at == 0, is_last), nearest, farthest }
    proof clue_is_in_every_mix(clue, words, at)
    all.push(clue)
  }

  all
}

// Each has the spaces that a mix has beside the word. Where a spelling has no space, it needs the
// edge of a word, so a short one isn't found in every word that has its letters.
fn Word.needles(self, is_first: Bool, is_last: Bool) -> List<Needle> {
  claim @is_covered_by(result, is_first, is_last)

  before = if is_first { "" } else { " " }
  after = if is_last { "" } else { " " }
  [Needle { text: "{before}{@typed}{after}" }] + @spellings.map(spelling => Needle {
    text: "{before}{spelling}{after}",
    needs_edge_before: is_first,
    needs_edge_after: is_last,
  })
}

fn Word.shortest(self) -> Size {
  claim result <= @typed.size and every spelling in @spellings { result <= spelling.size }

  var size = @typed.size
  for spelling in @spellings { size = min(size, spelling.size) }
  size
}

fn Word.longest(self) -> Size {
  claim result >= @typed.size and every spelling in @spellings { result >= spelling.size }

  var size = @typed.size
  for spelling in @spellings { size = max(size, spelling.size) }
  size
}
