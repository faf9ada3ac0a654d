// Tests that the whole program takes the three apostrophes to be alike.
import server/scenarios { run_command, write_file }
import ./helpers { all_code_points, printed, run_with, with_files }
import ./search_key { Case, SearchKey }

test "any apostrophe finds the others, and rows and tallies show the file's own" with scenarios {
  text = "Keep the king’s peace.\n'tis the king's peace,\n‘tis the king’s peace.\n"
    + "the kings peace, the king`s peace\n"
  arguments = `-w 0 --tally -p "the king's peace" -p "the king’s peace" -p ’tis a.txt`
  expect run_with([("a.txt", text)], arguments) == printed([
    "the king's peace (3 occurrences)",
    "  = the king’s peace (2)",
    "  = the king's peace (1)",
    "  a.txt:1  [the king’s peace]",
    "  a.txt:2  [the king's peace]",
    "  a.txt:3  [the king’s peace]",
    "",
    "’tis (2 occurrences)",
    "  = 'tis (1)",
    "  = ‘tis (1)",
    "  a.txt:2  ['tis]",
    "  a.txt:3  [‘tis]",
  ])
}

test "a table's words and spellings may have any apostrophe" with scenarios {
  files: List<(Str, [u8])> = [
    ("table", "O’er: ov'r\n"),
    ("a.txt", "He’s ov’r the sea’s edge\n"),
    ("b.txt", "O‘er the sea\n"),
  ]
  expect run_with(files, `-i -w 4 -s table -p "o'er the sea" a.txt b.txt`) == printed([
    "o'er the sea (2 occurrences)",
    "  a.txt:1  e’s [ov’r the sea]’s e",
    "  b.txt:1      [O‘er the sea]",
  ])
}

table Apostrophe | text: Str {
  straight       | "'"
  closing        | "’"
  opening        | "‘"
}

// An apostrophe may be a different one in each of two runs.
type Piece = letter | capital | accent | space | apostrophe([Apostrophe; 2])
type Pieces = List<Piece> where it.size <= 3
type Phrases = List<Pieces> where 1 <= it.size <= 3

fn spell(pieces: [Piece], run: Int) -> Text {
  pieces
    .map(piece => match piece {
      :letter => "o"
      :capital => "O"
      :accent => "\u{301}"
      :space => " "
      :apostrophe(both) => both[run].text
    })
    .join("")
}

// Returns what follows the phrase in each heading.
fn counts_in(output: Str) -> List<Text> {
  output.lines().filter(line => line.ends_with(")")).map(line => "{line.cut('(').1 else line}")
}

test "changing apostrophes in a file, a phrase or a table never changes a count" (
  file: List<Piece>,
  phrases: Phrases,
  lines: List<([Apostrophe; 2], Pieces)>,
  ignores_case: Bool,
  needs_whole_words: Bool,
) with scenarios {
  var arguments = "-f list -s table file"
  if ignores_case { arguments.add(" -i") }
  if needs_whole_words { arguments.add(" --whole-words") }

  var counts = List<List<Text>>()
  with_files([], () => {
    for run in 0..2 {
      write_file("file", spell(file, run))
      write_file("list", phrases.map(phrase => "o{spell(phrase, run)}\n").join(""))
      entries = lines.map(((both, spelling)) => "o{both[run].text}: {spell(spelling, run)}O\n")
      write_file("table", entries.join(""))
      counts.push(counts_in(run_command(arguments).stdout))
    }
  })

  expect not counts[0].is_empty() and counts[1] == counts[0]
}

test "no other character is like an apostrophe, and a ligature isn't like its letters" {
  case: Case = each(:matters, :ignored)
  var alike = ""
  for char in all_code_points() {
    if SearchKey("{char}", case).text == "'" { alike.push_char(char) }
  }

  expect alike == "'‘’"
  expect SearchKey("ﬁ", case).text != "fi"
}
