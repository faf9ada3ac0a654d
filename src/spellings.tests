// Runs the real main with tables of spellings, on a simulated machine.
import server/scenarios
import ./helpers { printed, refused, run_with }

test "every mix of spellings is listed and tallied under its phrase" with scenarios {
  files: List<(Str, [u8])> = [
    ("table", "the: ye, þe\n\ncommon : commone,comon\ngood: goode\nfaith: fayth\n"),
    (
      "ann.txt",
      "Dear Sir,\nFor the common good of all.\nFor ye commone\n  goode fayth is needed.\n",
    ),
    ("ben.txt", "In ye commone goode, and þe comon good.\nMy eye common good.\n"),
  ]
  arguments =
    "-w 6 -s table --tally -p 'the common good' -p 'good faith' -p 'ill will' ann.txt ben.txt"
  expect run_with(files, arguments) == printed([
    "the common good (4 occurrences)",
    "  = ye commone goode (2)",
    "  = the common good (1)",
    "  = þe comon good (1)",
    "  ann.txt:2  , For [the common good] of al",
    "  ann.txt:3  . For [ye commone   goode] fayth",
    "  ben.txt:1     In [ye commone goode], and ",
    "  ben.txt:1  , and [þe comon good]. My e",
    "",
    "good faith (1 occurrence)",
    "  = goode fayth (1)",
    "  ann.txt:4  one   [goode fayth] is ne",
    "",
    "ill will (0 occurrences)",
  ])
}

test "a spelling doesn't chain or match inside a word, and only the outer match is listed"
    with scenarios {
  files: List<(Str, [u8])> = [
    ("table", "good: goode, good\nstate: estate\nthe: ye\nye: yee\n"),
    ("a.txt", "goode goodes\nestate estates\nye yet eye\nyee the\n"),
  ]
  arguments = "-w 4 -s table -p good -p state -p the -p ye a.txt"
  expect run_with(files, arguments) == printed([
    "good (2 occurrences)",
    "  a.txt:1      [goode] goo",
    "  a.txt:1  ode [good]es e",
    "",
    "state (2 occurrences)",
    "  a.txt:2  des [estate] est",
    "  a.txt:2  te e[state]s ye",
    "",
    "the (2 occurrences)",
    "  a.txt:3  tes [ye] yet",
    "  a.txt:4  yee [the]",
    "",
    "ye (4 occurrences)",
    "  a.txt:3  tes [ye] yet",
    "  a.txt:3   ye [ye]t ey",
    "  a.txt:3  et e[ye] yee",
    "  a.txt:4  eye [yee] the",
  ])
}

test "tables add up, and are read as phrases are, whatever their case" with scenarios {
  files: List<(Str, [u8])> = [
    ("one", "\u{feff}THE: ye\r\ncommon\u{ad}wealth: common  wealth\r\n"),
    ("two", "commonwealth: common-wealth\nMajesty: Ma:tie, majeste\u{301}\n"),
    (
      "a.txt",
      "Ye Common\nWealth; the common-wealth; ye commonwealth;\n"
        + "the common-wealth. His Ma:tie, his majesté.\n",
    ),
  ]
  arguments = "-i -w 0 --tally --spellings one -s two -p 'the Commonwealth' -p 'his majesty' a.txt"
  expect run_with(files, arguments) == printed([
    "the Commonwealth (4 occurrences)",
    "  = the common-wealth (2)",
    "  = Ye Common Wealth (1)",
    "  = ye commonwealth (1)",
    "  a.txt:1  [Ye Common Wealth]",
    "  a.txt:2  [the common-wealth]",
    "  a.txt:2  [ye commonwealth]",
    "  a.txt:3  [the common-wealth]",
    "",
    "his majesty (2 occurrences)",
    "  = His Ma:tie (1)",
    "  = his majesté (1)",
    "  a.txt:3  [His Ma:tie]",
    "  a.txt:3  [his majesté]",
  ])
}

test "a spelling may be given again, in any line or table" with scenarios {
  files: List<(Str, [u8])> = [
    ("one", "Majesty: Mty, Mty\nhis: hys\nMajesty: Mty\nMajesty: Majesty, M\n"),
    ("two", "Majesty: Mty\nhis: hys\n"),
    ("a.txt", "hys Mty and his M.\nhis Mtys, his Majesty, hys Mty\n"),
  ]
  expect run_with(files, "-w 0 --tally -s one -s two -p 'his Majesty' a.txt") == printed([
    "his Majesty (4 occurrences)",
    "  = hys Mty (2)",
    "  = his M (1)",
    "  = his Majesty (1)",
    "  a.txt:1  [hys Mty]",
    "  a.txt:1  [his M]",
    "  a.txt:2  [his Majesty]",
    "  a.txt:2  [hys Mty]",
  ])
}

test "whole words are picked before the outer match is" with scenarios {
  files: List<(Str, [u8])> = [
    ("table", "so: soe, so so\nself: selfe\nAnd: et\nand: &\n"),
    ("a.txt", "so soe so\nmy selfe, my selfes, army selfe\n"),
    ("b.txt", "so so so; bread&butter et sand\n"),
  ]
  arguments = "-w 0 --whole-words -s table -p 'so so' -p 'my self' -p and a.txt b.txt"
  expect run_with(files, arguments) == printed([
    "so so (3 occurrences)",
    "  a.txt:1  [so soe]",
    "  a.txt:1  [soe so]",
    "  b.txt:1  [so so so]",
    "",
    "my self (1 occurrence)",
    "  a.txt:2  [my selfe]",
    "",
    "and (1 occurrence)",
    "  b.txt:1  [&]",
  ])
}

test "a spelling may touch a footnote's number, which is still shown" with scenarios {
  files: List<(Str, [u8])> = [
    ("table", "faith: fayth\n"),
    ("a.txt", "In good fayth³ and good fayth3\n"),
  ]
  expect run_with(files, "-w 3 -s table -p 'good faith' a.txt")
    == printed(["good faith (1 occurrence)", "  a.txt:1  In [good fayth]³ a"])
}

test "a word's spellings match with the punctuation at its ends put back" with scenarios {
  files: List<(Str, [u8])> = [
    ("table", "lord: lorde, Ld.\nthe: ye\ngood: goode\nfaith: fayth\n"),
    (
      "a.txt",
      "my lorde, ye king\nmy Ld., the king\nmy lorde ye king\nmy lorde; ye king\n"
        + "“goode fayth,”\ngoode fayth,\n",
    ),
  ]
  expect run_with(files, "-w 0 -s table -p 'my lord, the king' -p '“good faith,”' a.txt")
    == printed([
      "my lord, the king (2 occurrences)",
      "  a.txt:1  [my lorde, ye king]",
      "  a.txt:2  [my Ld., the king]",
      "",
      "“good faith,” (1 occurrence)",
      "  a.txt:5  [“goode fayth,”]",
    ])
}

test "a word is also looked up whole, and keeps the punctuation in its middle" with scenarios {
  files: List<(Str, [u8])> = [
    ("table", "Mr.: Mister\nMr: Mstr\nking: kinge\n&: and\n"),
    (
      "a.txt",
      "Mister Smith\nMstr. Smith\nMstr Smith\nMister. Smith\nkinge's men\nbread and butter\n",
    ),
  ]
  arguments = `-w 0 -s table -p "Mr. Smith" -p "king's men" -p "bread & butter" a.txt`
  expect run_with(files, arguments) == printed([
    "Mr. Smith (2 occurrences)",
    "  a.txt:1  [Mister Smith]",
    "  a.txt:2  [Mstr. Smith]",
    "",
    "king's men (0 occurrences)",
    "",
    "bread & butter (1 occurrence)",
    "  a.txt:6  [bread and butter]",
  ])
}

test "a word's outer punctuation comes off all at once, and may be an apostrophe" with scenarios {
  files: List<(Str, [u8])> = [
    ("table", "Mr.: Mister\nMr: Mstr\ntis: tys\nthe: ye\nye: the\n"),
    ("a.txt", "Mister, Mstr., Mister.,\n'tys ye\n"),
  ]
  expect run_with(files, "-w 0 -s table -p Mr., -p ’tis -p the -p ye a.txt") == printed([
    "Mr., (1 occurrence)",
    "  a.txt:1  [Mstr.,]",
    "",
    "’tis (1 occurrence)",
    "  a.txt:2  ['tys]",
    "",
    "the (1 occurrence)",
    "  a.txt:2  [ye]",
    "",
    "ye (1 occurrence)",
    "  a.txt:2  [ye]",
  ])
}

test "a spelling still needs the edge of a word where it has no punctuation" with scenarios {
  files: List<(Str, [u8])> = [
    ("table", "lord: lorde\n"),
    ("a.txt", "landlorde,\nlandlord,\nlorde,and\nmy(lorde)s\n(lorde\n"),
  ]
  expect run_with(files, "-w 0 -s table -p lord, -p '(lord)' a.txt") == printed([
    "lord, (2 occurrences)",
    "  a.txt:2  [lord,]",
    "  a.txt:3  [lorde,]",
    "",
    "(lord) (1 occurrence)",
    "  a.txt:4  [(lorde)]",
  ])
}

test "a phrase can have twelve words with ten spellings each" with scenarios {
  phrase = "one two three four five six seven eight nine ten eleven twelve"
  lines = phrase.split(' ').map(word => {
    "{word}: {"abcdefghij".char_list().map(letter => "{word}{letter}").join(", ")}\n"
  })

  mix = "onej twoa threeb fourc fived six sevenf eightg nineh teni elevenj twelvea"
  text = "{mix}\n{mix.replace("nineh", "ninek")}\n{phrase}\n"
  expect run_with([("table", lines.join("")), ("a.txt", text)], "-w 0 -s table -p '{phrase}' a.txt")
    == printed(["{phrase} (2 occurrences)", "  a.txt:1  [{mix}]", "  a.txt:3  [{phrase}]"])
}

test "a phrase is found whichever of its words is the rarest in each file" with scenarios {
  files: List<(Str, [u8])> = [
    ("table", "common: comon\nthe: ye\nMajesty: M\n"),
    ("a.txt", "the end, the law, the rest, ye comon good\n"),
    ("b.txt", "comon land, common law, comon law, the common good\nhis Mayor, his M\n"),
  ]
  arguments = "-w 0 -s table -p 'the common good' -p 'common law' -p 'his Majesty' a.txt b.txt"
  expect run_with(files, arguments) == printed([
    "the common good (2 occurrences)",
    "  a.txt:1  [ye comon good]",
    "  b.txt:1  [the common good]",
    "",
    "common law (2 occurrences)",
    "  b.txt:1  [common law]",
    "  b.txt:1  [comon law]",
    "",
    "his Majesty (1 occurrence)",
    "  b.txt:2  [his M]",
  ])
}

test "a table never merges headings" with scenarios {
  expect run_with([("table", "the: ye\nye: the"), ("a", "ye")], "-s table -p the -p ye a")
    == printed(["the (1 occurrence)", "  a:1  [ye]", "", "ye (1 occurrence)", "  a:1  [ye]"])
}

test "each bad line of a table is named, and nothing is printed" with scenarios {
  files: List<(Str, [u8])> = [
    ("table", "good: goode\n\ncommon wealth: commonwealth\nfaith: fayth,\n"),
    ("a.txt", "good faith\n"),
  ]
  expect run_with(files, "-s table -p 'good faith' a.txt") == refused([
    `"table": line 3: the word has a space in it`,
    `"table": line 4: a spelling is blank`,
  ])
}

test "a table with a NUL byte is refused" with scenarios {
  files: List<(Str, [u8])> = [("table", "good: goode\u{0}\n"), ("a.txt", "good faith\n")]
  expect run_with(files, "-s table -p 'good faith' a.txt")
    == refused([`"table": it has a NUL byte, and may be UTF-16`])
}

test "lists are reported first, then tables, and then files" with scenarios {
  files: List<(Str, [u8])> = [("bad", "the\n: ye"), ("good", "a: b"), ("latin1", [0xe9])]
  expect run_with(files, "file -s bad -s gone -s good -s latin1 -f list") == refused([
    `"list": no such file or folder`,
    `"bad": line 1: there's no colon after the word`,
    `"bad": line 2: the word is blank`,
    `"gone": no such file or folder`,
    `"latin1": it isn't UTF-8 text`,
    `"file": no such file or folder`,
  ])
}

test "nothing in a table or its name can garble the terminal" with scenarios {
  name = "t\u{1b}[2J\n\u{202e}\u{9b}"
  arguments = "--tally -s '{name}' -p x a"
  expect run_with([(name, "\u{1b}[2J"), ("a", "x")], arguments)
    == refused([`"t\x1b[2J\x0a\xe2\x80\xae\xc2\x9b": line 1: there's no colon after the word`])
  expect run_with([(name, "x: \u{1b}[2J"), ("a", "\u{1b}[2J")], arguments)
    == printed(["x (1 occurrence)", "  = \u{fffd}[2J (1)", "  a:1  [\u{fffd}[2J]"])
}
