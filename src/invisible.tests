// Tests that the whole program reads its input as though the invisible characters weren't there.
import server/scenarios { CommandResult, run_command, write_file }
import ./helpers { invisible, printed, run_with, with_files }

test "a soft hyphen doesn't hide a phrase, and takes no width" with scenarios {
  files: List<(Str, [u8])> = [
    ("ann.txt", "Dear Sir,\nFor the com\u{ad}mon go\u{ad}od faith is need\u{ad}ed.\n"),
  ]
  expect run_with(files, "-w 8 -p 'the common good' -p 'good faith' ann.txt") == printed([
    "the common good (1 occurrence)",
    "  ann.txt:2  ir, For [the common good] faith i",
    "",
    "good faith (1 occurrence)",
    "  ann.txt:2   common [good faith] is need",
  ])
}

test "invisible characters don't break a run of spaces, or change line numbers" with scenarios {
  files: List<(Str, [u8])> = [
    (
      "a.txt",
      "in \u{200b}good \u{200b} faith\u{200b}, or\n\u{200b}\nin good\u{2060}\n\u{feff}faith.\n",
    ),
  ]
  expect run_with(files, "-w 4 -p 'good faith' a.txt") == printed([
    "good faith (2 occurrences)",
    "  a.txt:1   in [good  faith], or",
    "  a.txt:3   in [good faith].",
  ])
}

test "direction marks aren't shown, but other control characters are" with scenarios {
  files: List<(Str, [u8])> = [
    ("a.txt", "\u{202e}so \u{2066}good\u{200f} fa\u{200e}ith\u{2069}\u{61c} \u{1b}[2J\u{202c}\n"),
  ]
  expect run_with(files, "-w 6 -p 'good faith' a.txt")
    == printed(["good faith (1 occurrence)", "  a.txt:1  so [good faith] \u{fffd}[2J"])
}

test "invisible characters neither tell phrases apart nor part an accent" with scenarios {
  files: List<(Str, [u8])> = [
    ("list", "\u{200b} \u{ad}\nbonne\u{200b} volonté\n"),
    ("a.txt", "de bonne volonte\u{ad}\u{301}.\n"),
  ]
  expect run_with(files, "-i -p 'Bonne vo\u{ad}lonté' -f list a.txt")
    == printed(["Bonne volonté (1 occurrence)", "  a.txt:1  de [bonne volonté]."])
}

test "the joiners are part of a word's spelling" with scenarios {
  files: List<(Str, [u8])> = [
    ("a.txt", "go\u{200c}od faith\ngo\u{200d}od faith\ngo\u{200b}od faith\n"),
  ]
  expect run_with(files, "-w 0 -p 'good faith' a.txt")
    == printed(["good faith (1 occurrence)", "  a.txt:3  [good faith]"])
}

test "lists that were joined into one may each have a byte-order mark" with scenarios {
  files: List<(Str, [u8])> = [
    ("list", "\u{feff}Sir\r\n\u{feff}needed\r\n"),
    ("ann.txt", "Dear Sir,\nFor the common good faith is needed.\n"),
  ]
  expect run_with(files, "-f list -w 0 ann.txt") == printed([
    "Sir (1 occurrence)",
    "  ann.txt:1  [Sir]",
    "",
    "needed (1 occurrence)",
    "  ann.txt:2  [needed]",
  ])
}

table Piece | text: Str {
  letter    | "e"
  capital   | "E"
  accent    | "\u{301}"
  space     | " "
  line_feed | "\n"
  cr        | "\r"
  joiner    | "\u{200d}"
  escape    | "\u{1b}"
}

// Each number picks one of the invisible characters.
type Marks = List<u8> where it.size <= 2

// A text that has marks before each of its pieces, and at its end.
data Marked { pieces: List<(Marks, Piece)>, last_marks: Marks }

fn spell(marks: Marks) -> Text {
  chars = invisible.char_list()
  marks.map(pick => "{chars[Int(pick) % chars.size]}").join("")
}

fn Marked.text(self, has_marks: Bool) -> Text {
  var text = ""
  for (marks, piece) in @pieces {
    // The middle of a CR LF isn't inside any line.
    if has_marks and not (text.ends_with("\r") and piece is :line_feed) { text.add(spell(marks)) }
    text.add(piece.text)
  }

  if has_marks { text.add(spell(@last_marks)) }
  text
}

type Short = Marked where it.pieces.size <= 3
type SmallWidth = Int where 0 <= it <= 6

test "invisible characters in a file, a phrase or a list never change the concordance" (
  file: Marked,
  typed: Short,
  list: Marked,
  width: SmallWidth,
  ignores_case: Bool,
) with scenarios {
  options = "-w {width}{if ignores_case { " -i" } else { "" }}"
  with_files([], () => {
    var outcomes = List<(CommandResult, CommandResult)>()
    for has_marks in [false, true] {
      write_file("file", file.text(has_marks))
      write_file("list", list.text(has_marks))

      // A blank -p is refused, so it gets a run of its own.
      outcomes.push(
        (
          run_command("{options} -p e -p é -f list file"),
          run_command("{options} -p '{typed.text(has_marks)}' file"),
        )
      )
    }

    expect outcomes[0].0.exit_code == 0
    expect outcomes[1] == outcomes[0]
  })
}
