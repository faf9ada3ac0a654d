// Tests that the whole program reads its input as though the invisible characters weren't there.
import server/scenarios { CommandResult, run_command, write_file }
import ./document
import ./helpers { all_code_points, with_files }

const invisible = "\u{ad}\u{61c}\u{200b}\u{200e}\u{200f}\u{202a}\u{202b}\u{202c}\u{202d}\u{202e}"
  + "\u{2060}\u{2066}\u{2067}\u{2068}\u{2069}\u{feff}"

test "those characters are left out, and no others" {
  var left_out = ""
  for char in all_code_points() {
    if document.prepare("{char}").is_empty() { left_out.push_char(char) }
  }

  expect left_out == invisible
}

table Piece | text: Str {
  letter    | "e"
  capital   | "E"
  accent    | "\u{301}"
  space     | " "
  line_feed | "\n"
  cr        | "\r"
  joiner    | "\u{200d}"
  escape    | "\u{1b}"
}

// Each number picks one of the invisible characters.
type Marks = List<u8> where it.size <= 2

// A text that has marks before each of its pieces, and at its end.
data Marked { pieces: List<(Marks, Piece)>, last_marks: Marks }

fn spell(marks: Marks) -> Text {
  chars = invisible.char_list()
  marks.map(pick => "{chars[Int(pick) % chars.size]}").join("")
}

fn Marked.text(self, has_marks: Bool) -> Text {
  var text = ""
  for (marks, piece) in @pieces {
    // The middle of a CR LF isn't inside any line.
    if has_marks and not (text.ends_with("\r") and piece is :line_feed) { text.add(spell(marks)) }
    text.add(piece.text)
  }

  if has_marks { text.add(spell(@last_marks)) }
  text
}

type Short = Marked where it.pieces.size <= 3
type SmallWidth = Int where 0 <= it <= 6

test "invisible characters in a file, a phrase or a list never change the concordance" (
  file: Marked,
  typed: Short,
  list: Marked,
  width: SmallWidth,
  ignores_case: Bool,
) with scenarios {
  options = "-w {width}{if ignores_case { " -i" } else { "" }}"
  with_files([], () => {
    var outcomes = List<(CommandResult, CommandResult)>()
    for has_marks in [false, true] {
      write_file("file", file.text(has_marks))
      write_file("list", list.text(has_marks))

      // A blank -p is refused, so it gets a run of its own.
      outcomes.push(
        (
          run_command("{options} -p e -p é -f list file"),
          run_command("{options} -p '{typed.text(has_marks)}' file"),
        )
      )
    }

    expect outcomes[0].0.exit_code == 0
    expect outcomes[1] == outcomes[0]
  })
}
