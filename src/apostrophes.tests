// Tests that the whole program takes the three apostrophes to be alike.
import server/scenarios
import ./commands { printed, run_with }

test "any apostrophe finds the others, and rows and tallies show the file's own" with scenarios {
  text = "Keep the king’s peace.\n'tis the king's peace,\n‘tis the king’s peace.\n"
    + "the kings peace, the king`s peace\n"
  arguments = `-w 0 --tally -p "the king's peace" -p "the king’s peace" -p ’tis a.txt`
  expect run_with([("a.txt", text)], arguments) == printed([
    "the king's peace (3 occurrences)",
    "  = the king’s peace (2)",
    "  = the king's peace (1)",
    "  a.txt:1  [the king’s peace]",
    "  a.txt:2  [the king's peace]",
    "  a.txt:3  [the king’s peace]",
    "",
    "’tis (2 occurrences)",
    "  = 'tis (1)",
    "  = ‘tis (1)",
    "  a.txt:2  ['tis]",
    "  a.txt:3  [‘tis]",
  ])
}

test "a table's words and spellings may have any apostrophe" with scenarios {
  files: List<(Str, [u8])> = [
    ("table", "O’er: ov'r\n"),
    ("a.txt", "He’s ov’r the sea’s edge\n"),
    ("b.txt", "O‘er the sea\n"),
  ]
  expect run_with(files, `-i -w 4 -s table -p "o'er the sea" a.txt b.txt`) == printed([
    "o'er the sea (2 occurrences)",
    "  a.txt:1  e’s [ov’r the sea]’s e",
    "  b.txt:1      [O‘er the sea]",
  ])
}
