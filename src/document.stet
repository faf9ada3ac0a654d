// A text file, as it's searched and shown.
import ./display
import ./hyphens { Break }
import ./raw_text { prepare, split_lines }

// `text` is the whole file on one line, and `line_starts` has the offset in it where each of the
// file's lines begins. `joins` has the word that's joined at the end of each line, if there's one.
pub type Document {
  pub readonly name: Text,
  pub readonly text: Text,
  pub readonly lines: ProofOnly<List<List<u8>>>,
  joins: ProofOnly<List<Break?>>,
  line_starts: List<Int>,
}
  claim display.is_safe(@name) and display.is_safe(@text)
  claim @line_starts.size == @lines.size and divide(@line_starts, @text.size)

// Each offset in a text of this size is in one line.
spec fn divide(line_starts: [Int], size: Int) -> Bool {
  line_starts.is_sorted()
    and (line_starts.first() else size) == 0
    and every start in line_starts { 0 <= start <= size }
}

// `piece` is all of the line and a space, except for what's taken out where a word is joined.
spec fn is_kept_of(piece: [u8], lines: [[u8]], joins: [Break?], at: Int, count: Int) -> Bool {
  line = lines.get(at) else return false
  after = joins.get(at) else return false
  start = (joins.get(at - 1) else none)?.start else 0
  kept = line.slice(start, after?.end else line.size) else return false
  piece == if after is none and at < count - 1 { kept + " " } else { kept }
}

// The text is what's kept of each line in turn, and nothing else. The file has `count` lines.
spec fn has_only(
  text: [u8],
  line_starts: [Int],
  lines: [[u8]],
  joins: [Break?],
  count: Int,
) -> Bool {
  every at, start in line_starts {
    text.slice(start, line_starts.get(at + 1) else text.size) is some(piece)
      and is_kept_of(piece, lines, joins, at, count)
  }
}

spec fn may_compose(joins: [Break?]) -> Bool {
  joins.any(join => join is some(word) and word.may_compose)
}

pub fn Document.new(name: Str, contents: Str, joins_hyphens: Bool = false) -> Document {
  claim utf8_chars(result.name) == display.shown_codes(name)

  // It has each of the file's lines, in order.
  claim result.lines.size == split_lines(contents).size == result.joins.size
  claim every at, line in split_lines(contents) { result.lines[at] == prepare(line) }

  // Every broken word is joined if that's asked for, and none is otherwise.
  claim every at, line in split_lines(contents) {
    next = split_lines(contents).get(at + 1) else ""
    result.joins[at]
      == if joins_hyphens { hyphens.break_between(prepare(line), prepare(next)) } else { none }
  }

  // Nothing else is taken out. Letters that compose across a break are left to the tests.
  claim joins_hyphens or result.text == result.lines.join(" ")
  claim may_compose(result.joins)
    or has_only(result.text, result.line_starts, result.lines, result.joins, result.lines.size)

  var text = "", line_starts = List<Int>()
  spec var lines: List<List<u8>> = []
  spec var joins: List<Break?> = []
  given = split_lines(contents)
  var line = prepare(given.first() else ""), before: Break? = none
  for index in 0..given.size {
    invariant line_starts.size == index and lines.size == index and joins.size == index
    invariant divide(line_starts, text.size) and display.is_safe(text)
    invariant line == prepare(given.get(index) else "")
      and display.is_safe(line)
      and before == (joins.last() else none)
    invariant every at in 0..index {
      joins[at]
        == join_between(prepare(given[at]), prepare(given.get(at + 1) else ""), joins_hyphens)
    }

    invariant joins_hyphens
      or before is none and text == lines.join(" ") + if 0 < index < given.size { " " } else { "" }
    invariant may_compose(joins) or has_only(text, line_starts, lines, joins, given.size)

    next = prepare(given.get(index + 1) else "")
    after = join_between(line, next, joins_hyphens)

    line_starts.push(text.size)
    kept = line[(before?.start else 0)..(after?.end else line.size)]
    proof display.part_is_safe(line, before?.start else 0, after?.end else line.size)
    if before is some(word) and word.may_compose {
      add_composed(edit text, kept)
    } else {
      text.add(kept)
    }

    if after is none and index + 1 < given.size { text.push(' ') }

    spec lines = lines + [line.bytes]
    spec joins = joins + [after]
    line = next
    before = after
  }

  Document {
    name: display.one_line(name),
    text,
    lines: proof_only(lines),
    joins: proof_only(joins),
    line_starts,
  }
}

fn join_between(line: Str, next: Str, joins_hyphens: Bool) -> Break? {
  if joins_hyphens { hyphens.break_between(line, next) } else { none }
}

// Adds the second half of a word, and composes it with the last letter of the first. What they make
// takes that letter's place and size, so no line's start moves.
fn add_composed(edit text: Text, half: Str) {
  claim text.size >= (old text).size
  claim if display.is_safe(old text) { display.is_safe(text) }

  size = text.size
  last = text.pop() else panic("a broken word has no first half")
  proof if display.is_safe(old text) { display.part_is_safe(old text, 0, text.size) }
  text.add(prepare("{last}{half}"))
  if text.size < size { panic("composing made a letter shorter") }
}

// The space that stands for a line's end counts as part of that line.
pub spec fn Document.is_on_line(self, offset: Int, number: Int) -> Bool {
  1 <= number <= @line_starts.size
    and @line_starts[number - 1] <= offset < (@line_starts.get(number) else @text.size)
}

// Returns the number, from 1, of the line that the byte at `offset` in `text` came from.
pub fn Document.line_at(self, offset: Int) -> Int {
  claim if 0 <= offset < @text.size { @is_on_line(offset, result) }

  @line_starts.partition_point(start => start <= offset)
}
