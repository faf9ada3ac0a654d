// Returns the excerpt around the first `phrase` in `text`, with the phrase in brackets.
fn cut(text: Str, phrase: Str, width: Width) -> Text {
  start = text.bytes.find_bytes(phrase) else panic("the text has the phrase")
  excerpt = around(text, Span { start, end: start + phrase.size }, width)
  "{excerpt.before}[{excerpt.phrase}]{excerpt.after}"
}

test "each side is trimmed to the width, and the phrase isn't" {
  expect cut("for the common good of all", "common good", 3) == "he [common good] of"
  expect cut("for the common good of all", "common good", 0) == "[common good]"
}

test "a window stops at the ends of the text" {
  expect cut("in good faith", "good", Int.max_value()) == "in [good] faith"
  expect cut("good", "good", 5) == "[good]"
}

test "the width counts columns, and not bytes" { expect cut("éééxééé", "x", 2) == "éé[x]éé" }

test "a window falls short if the next character is too wide" {
  expect cut("公共善x公共善", "x", 1) == "[x]"
  expect cut("公共善x公共善", "x", 5) == "共善[x]公共"
}

test "a letter keeps its marks" {
  expect cut("aq\u{303}xq\u{303}a", "x", 1) == "q\u{303}[x]q\u{303}"
  expect cut("a q\u{303} b", "q", 1) == " [q\u{303}] "
  expect cut("a q\u{303} b", "\u{303}", 1) == " [q\u{303}] "
}

table Character | text: Str                | columns: Int {
  ascii         | "a"                      | 1
  accented      | "é"                      | 1
  marked        | "q\u{303}\u{323}"        | 1
  wide          | "善"                     | 2
  gothic        | "𐌰"                      | 1
  invisible     | "\u{200b}"               | 0
  heart         | "❤\u{fe0f}"              | 2
  family        | "👨\u{200d}👩\u{200d}👧" | 2
  flag          | "🇫🇷"                     | 2
}

// The plain way to trim: take characters one at a time, until the next doesn't fit.
fn nearest(characters: [Character], width: Int) -> List<Str> {
  var kept = List<Str>(), used = 0
  for character in characters {
    used += character.columns
    if used > width { break }
    kept.push(character.text)
  }

  kept
}

type SmallWidth = Int where 0 <= it <= 20

test "a window has all the whole characters that fit" (
  before: List<Character>,
  after: List<Character>,
  width: SmallWidth,
) {
  text = before.map(character => character.text).join("")
    + "x"
    + after.map(character => character.text).join("")
  left = nearest(before.reversed(), width).reversed().join("")
  right = nearest(after, width).join("")
  expect cut(text, "x", width) == "{left}[x]{right}"
}

// Code points that join their neighbors in some orders and not in others.
table Piece      | text: Str {
  letter         | "a"
  digit          | "1"
  mark           | "\u{303}"
  joiner         | "\u{200d}"
  person         | "👩"
  skin_tone      | "\u{1f3fd}"
  heart          | "❤"
  as_emoji       | "\u{fe0f}"
  keycap         | "\u{20e3}"
  half_flag      | "\u{1f1eb}"
  invisible      | "\u{200b}"
  prefix         | "\u{600}"
  consonant      | "क"
  virama         | "\u{94d}"
  vowel_sign     | "\u{93e}"
  hangul_initial | "\u{1100}"
  hangul_vowel   | "\u{1161}"
}

type Picks = List<u8> where it.size <= 40

// The claims take it on trust that `grapheme_start` finds the same characters as reading from the
// start does, and that a longer window is never narrower.
test "an excerpt is what reading one character at a time would give" (
  drawn: [Piece; 4],
  picks: Picks,
  width: SmallWidth,
) {
  pieces = picks.map(pick => drawn[pick % 4].text)
  text = pieces.join("")
  var cuts: List<Int> = [0], start = 0
  for character in unicode.graphemes(text) { cuts.push(cuts[cuts.size - 1] + character.size) }

  for piece in pieces {
    found = Span { start, end: start + piece.size }
    start = found.end

    var first = cuts.count(at => at <= found.start) - 1, last = cuts.count(at => at < found.end)
    (open, close) = (cuts[first], cuts[last])
    while first > 0 and unicode.display_width(text[cuts[first - 1]..open]) <= width { first -= 1 }
    while cuts.get(last + 1) is some(at) and unicode.display_width(text[close..at]) <= width {
      last += 1
    }

    expect around(text, found, width) == Excerpt {
      before: text[cuts[first]..open],
      phrase: text[open..close],
      after: text[close..cuts[last]],
      start: open,
    }
  }
}
