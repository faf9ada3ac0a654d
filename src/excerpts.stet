// Cuts an occurrence and its context out of a text. A character here is what a reader sees as one
// (a grapheme), so a letter is never parted from its accents, let alone cut in the middle.
import unicode
import ./display
import ./span { Span }

// A number of columns on the screen.
pub type Width = Int where it >= 0, "can't be negative"

// Three pieces of a text that follow one another. `phrase` begins at the offset `start`.
pub data Excerpt { before: Str, phrase: Str, after: Str, start: Size }

// `end` is `offset` if that's between characters, or else the end of one that begins before it.
spec fn is_character_end(text: Str, offset: Size, end: Int) -> Bool {
  start = unicode.grapheme_start(text, offset)
  if start == offset { return end == offset }
  any last in start..offset {
    text.is_boundary(last) and end == last + unicode.first_grapheme_size(text[last..])
  }
}

// `window` is the start of `text`. It's all of it, or else the next place to cut is too far.
spec fn is_fullest_start(text: Str, window: Str, width: Int) -> Bool {
  any at in 0..=text.size {
    window.size == unicode.grapheme_start(text, at)
      and (at == text.size
        or unicode.display_width(text[..unicode.grapheme_start(text, at + 1)]) > width)
  }
}

// The same, for the end of `text`.
spec fn is_fullest_end(text: Str, window: Str, width: Int) -> Bool {
  any at in 0..=text.size {
    text.size - window.size == unicode.grapheme_start(text, at)
      and (at == 0 or unicode.display_width(text[unicode.grapheme_start(text, at - 1)..]) > width)
  }
}

pub fn around(text: Str, found: Span, width: Width) -> Excerpt {
  require found.start < found.end <= text.size
  claim unicode.display_width(result.before) <= width
  claim unicode.display_width(result.after) <= width

  // The phrase is whole, and its context is the text that's next to it.
  claim result.start <= found.start and found.end <= result.start + result.phrase.size
  claim text.bytes[..result.start].ends_with(result.before)
  claim text.bytes[result.start..].starts_with(result.phrase)
  claim text.bytes[result.start + result.phrase.size..].starts_with(result.after)

  // The phrase has no character that the match didn't touch.
  claim result.start == unicode.grapheme_start(text, found.start)
  claim is_character_end(text, found.end, result.start + result.phrase.size)

  // Each window is cut between characters, and one more wouldn't fit.
  claim is_fullest_end(text[..result.start], result.before, width)
  claim is_fullest_start(text[result.start + result.phrase.size..], result.after, width)

  // It's as safe to show as the text is.
  claim if display.is_safe(text) {
    display.is_safe(result.before)
      and display.is_safe(result.phrase)
      and display.is_safe(result.after)
  }

  // A match can begin or end inside a character, as q does in q̃. It's shown with all of it.
  start = unicode.grapheme_start(text, found.start)
  end = character_end(text, found.end)
  before = last_columns(text[..start], width)
  after = first_columns(text[end..], width)
  proof if display.is_safe(text) {
    display.part_is_safe(text, start - before.size, start)
    display.part_is_safe(text, start, end)
    display.part_is_safe(text, end, end + after.size)
  }

  Excerpt { before, phrase: text[start..end], after, start }
}

// Returns the first offset from `offset` on that isn't inside a character.
fn character_end(text: Str, offset: Size) -> Size {
  require offset <= text.size
  claim offset <= result <= text.size
  claim is_character_end(text, offset, result)

  var end = unicode.grapheme_start(text, offset)
  while end < offset { end += unicode.first_graphemes(text[end..], 1).size }
  end
}

// Returns as much of the start of `text` as fits in `width`.
fn first_columns(text: Str, width: Width) -> Str {
  claim is_fullest_start(text, result, width)

  size =
    largest_that_fits(text.size, width, size => unicode.display_width(head(text, size)) <= width)
  head(text, size)
}

// Returns as much of the end of `text` as fits in `width`.
fn last_columns(text: Str, width: Width) -> Str {
  claim is_fullest_end(text, result, width)

  size =
    largest_that_fits(text.size, width, size => unicode.display_width(tail(text, size)) <= width)
  tail(text, size)
}

// These return about `size` bytes from one end of `text`, rounded to whole characters.
fn head(text: Str, size: Int) -> Str { text[..unicode.grapheme_start(text, size)] }
fn tail(text: Str, size: Int) -> Str { text[unicode.grapheme_start(text, text.size - size)..] }

// Returns the largest size up to `limit` that fits, given that 0 does. The sizes that it tries grow
// from about `guess`, so that the work depends on the size of the window and not of the file.
fn largest_that_fits(limit: Size, guess: Width, fits: fn(Int) -> Bool) -> Size {
  var fitting = 0, too_large = limit + 1
  while too_large - fitting > 1 {
    invariant fitting == 0 or fits(fitting)
    invariant too_large == limit + 1 or not fits(too_large)
    invariant 0 <= fitting < too_large <= limit + 1

    size = min(2 * fitting + min(guess, limit) + 1, (fitting + too_large) / 2)
    if fits(size) { fitting = size } else { too_large = size }
  }

  fitting
}
