// Runs the real main on files with broken words, on a simulated machine.
import server/scenarios
import ./helpers { printed, run_with }

test "a broken word is searched, shown and tallied as one" with scenarios {
  files: List<(Str, [u8])> = [
    ("a.txt", "Dear Sir,\nIt is for the com-\nmon good of all.\n"),
    ("b.txt", "Seek the common good.\n"),
  ]
  arguments = "--join-hyphens --tally -w 10 -p 'the common good' a.txt b.txt"
  expect run_with(files, arguments) == printed([
    "the common good (2 occurrences)",
    "  = the common good (2)",
    "  a.txt:2  It is for [the common good] of all.",
    "  b.txt:1       Seek [the common good].",
  ])
}

test "no word is joined without the option" with scenarios {
  files: List<(Str, [u8])> = [
    ("a.txt", "Dear Sir,\nIt is for the com-\nmon good of all.\n"),
    ("b.txt", "Seek the common good.\n"),
  ]
  arguments = "-w 10 -p 'the common good' -p 'for the' a.txt b.txt"
  expect run_with(files, arguments) == printed([
    "the common good (1 occurrence)",
    "  b.txt:1  Seek [the common good].",
    "",
    "for the (1 occurrence)",
    "  a.txt:2  ir, It is [for the] com- mon ",
  ])
}

test "any of the hyphens and line breaks will do, with white space around the break"
    with scenarios {
  files: List<(Str, [u8])> = [
    ("a.txt", "A com- \t\r\n    monwealth\r\n"),
    ("b.txt", "A Com\u{2010}\rmon¬\n\u{c}wealth\n"),
    ("c.txt", "A COMMON-\nWEALTH"),
  ]
  arguments = "--join-hyphens -i -p commonwealth a.txt b.txt c.txt"
  expect run_with(files, arguments) == printed([
    "commonwealth (3 occurrences)",
    "  a.txt:1  A [commonwealth]",
    "  b.txt:1  A [Commonwealth]",
    "  c.txt:1  A [COMMONWEALTH]",
  ])
}

test "every other hyphen stays" with scenarios {
  files: List<(Str, [u8])> = [
    ("a.txt", "So com- mon\n"),
    ("b.txt", "So 12-\nfold\n"),
    ("c.txt", "So far -\nand\n"),
    ("d.txt", "So far--\nand\n"),
    ("e.txt", "So com-\n\nmon\n"),
    ("f.txt", "So mid-\n1640\n"),
    ("g.txt", "So com-\n"),
  ]
  arguments = "--join-hyphens -p So a.txt b.txt c.txt d.txt e.txt f.txt g.txt"
  expect run_with(files, arguments) == printed([
    "So (7 occurrences)",
    "  a.txt:1  [So] com- mon",
    "  b.txt:1  [So] 12- fold",
    "  c.txt:1  [So] far - and",
    "  d.txt:1  [So] far-- and",
    "  e.txt:1  [So] com-  mon",
    "  f.txt:1  [So] mid- 1640",
    "  g.txt:1  [So] com-",
  ])
}

test "what's taken out uses no width, and a mark may be before the hyphen" with scenarios {
  files: List<(Str, [u8])> = [
    ("a.txt", "In good faith for-\n      ever more.\n"),
    ("b.txt", "ọkọ\u{300}-\nwa\n"),
  ]
  arguments = "--join-hyphens -w 8 -p 'good faith' -p ọkọ\u{300}wa a.txt b.txt"
  expect run_with(files, arguments) == printed([
    "good faith (1 occurrence)",
    "  a.txt:1  In [good faith] forever",
    "",
    "ọkọ\u{300}wa (1 occurrence)",
    "  b.txt:1  [ọkọ\u{300}wa]",
  ])
}

test "a joined word is one word for whole words and for spellings" with scenarios {
  files: List<(Str, [u8])> = [
    ("table", "the: ye\nwell-being: wellbeing\n"),
    ("a.txt", "A king and his king-\ndom\n"),
    ("b.txt", "In ye ye-\nar\n"),
    ("c.txt", "Our well-\nbeing\n"),
  ]
  arguments = "--join-hyphens --whole-words -s table -p king -p the -p well-being a.txt b.txt c.txt"
  expect run_with(files, arguments) == printed([
    "king (1 occurrence)",
    "  a.txt:1  A [king] and his kingdom",
    "",
    "the (1 occurrence)",
    "  b.txt:1  In [ye] year",
    "",
    "well-being (1 occurrence)",
    "  c.txt:1  Our [wellbeing]",
  ])
}

test "the lines of lists and tables are never joined" with scenarios {
  files: List<(Str, [u8])> = [
    ("list", "anti-\nwar\n"),
    ("table", "anti-: ante-\nwar: warre\n"),
    ("a.txt", "An ante-room of warre\n"),
  ]
  arguments = "--join-hyphens -f list -s table a.txt"
  expect run_with(files, arguments) == printed([
    "anti- (1 occurrence)",
    "  a.txt:1  An [ante-]room of warre",
    "",
    "war (1 occurrence)",
    "  a.txt:1  An ante-room of [warre]",
  ])
}

test "a row keeps its own line, in a broken word and after it" with scenarios {
  files: List<(Str, [u8])> = [("a", "o com-\n  mo-\nnot o\no")]
  expect run_with(files, "--join-hyphens -w 1 -p o a") == printed([
    "o (6 occurrences)",
    "  a:1   [o] ",
    "  a:1  c[o]m",
    "  a:2  m[o]n",
    "  a:3  n[o]t",
    "  a:3   [o] ",
    "  a:4   [o]",
  ])
}

test "a match in a second half is on that line, but a composed syllable is on its first"
    with scenarios {
  files: List<(Str, [u8])> = [
    ("a.txt", "The common-\n  wealth of\nwealth\n"),
    ("b.txt", "\u{1112}-\n\u{1161}-\n \u{11ab}글\n"),
  ]
  expect run_with(files, "--join-hyphens -w 4 -p wealth -p 한글 a.txt b.txt") == printed([
    "wealth (2 occurrences)",
    "  a.txt:2  mmon[wealth] of ",
    "  a.txt:3   of [wealth]",
    "",
    "한글 (1 occurrence)",
    "  b.txt:1  [한글]",
  ])
}

// The last six are letters that Unicode composes with one another, in Korean and in Kirat Rai.
table Piece | text: Str   | is_letter: Bool {
  small     | "e"         | true
  capital   | "E"         | true
  space     | " "         | false
  hyphen    | "-"         | false
  line_feed | "\n"        | false
  accent    | "\u{301}"   | false
  initial   | "\u{1112}"  | true
  vowel     | "\u{1161}"  | true
  final     | "\u{11ab}"  | true
  kirat_aa  | "\u{16d63}" | true
  kirat_e   | "\u{16d67}" | true
  kirat_ai  | "\u{16d68}" | true
}

// Each number picks from one of the lists in `text`.
data Wrap { hyphen: u8, before: u8, ending: u8, after: u8 }

fn pick(choices: [Str], number: u8) -> Text { choices[Int(number) % choices.size] }

fn Wrap.text(self) -> Text {
  spaces = ["", " ", "\t\u{a0}", "\u{c}\u{200b}\u{2028}"]
  pick(["-", "\u{2010}", "¬"], @hyphen)
    + pick(spaces, @before)
    + pick(["\n", "\r\n", "\r"], @ending)
    + pick(spaces, @after)
}

test "breaking words between their letters changes no count and no tally" (
  pieces: List<(Piece, Wrap?)>,
  ignores_case: Bool,
  needs_whole_words: Bool,
) with scenarios {
  var whole = "", broken = "", list = "e\n"
  for at, (piece, drawn) in pieces {
    if at > 0 and pieces[at - 1].0.is_letter and piece.is_letter and drawn is some(wrap) {
      broken.add(wrap.text())
    }

    whole.add(piece.text)
    broken.add(piece.text)

    // Every run of up to three pieces is a phrase.
    for start in max(at - 2, 0)..=at {
      list.add(pieces[start..at + 1].map(((part, _)) => part.text).join("") + "\n")
    }
  }

  var arguments = "--join-hyphens --tally -s table -f list a"
  if ignores_case { arguments.add(" -i") }
  if needs_whole_words { arguments.add(" --whole-words") }
  counts = [whole, broken].map(text => {
    outcome = run_with([("table", "e: ee, 하"), ("list", list), ("a", text)], arguments)
    expect outcome.exit_code == 0
    outcome.stdout.lines().filter(line => not line.starts_with("  a:")).join("\n")
  })

  expect counts[1] == counts[0]
}
