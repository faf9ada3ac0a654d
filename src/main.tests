// These tests run the real main on a simulated machine.
import exec { Script }
import io
import sim
import server/scenarios { CommandResult, run_command, write_file }
import ./helpers { printed, refused, run_with, with_files }

const ann = "Dear Sir,\nFor the common good faith is needed.\n"
const ben = "Good faith, and the common\ngood.\n"

test "the spec's overlapping phrases both appear" with scenarios {
  files: List<(Str, [u8])> = [("ann.txt", ann), ("ben.txt", ben)]
  expect run_with(files, "-p 'the common good' -p 'good faith' -w 8 ann.txt ben.txt") == printed([
    "the common good (2 occurrences)",
    "  ann.txt:2  ir, For [the common good] faith i",
    "  ben.txt:1  th, and [the common good].",
    "",
    "good faith (1 occurrence)",
    "  ann.txt:2   common [good faith] is need",
  ])
}

test "case can be ignored, and the width is 30 by default" with scenarios {
  expect run_with([("ben.txt", ben)], "-i -p 'GOOD FAITH' ben.txt")
    == printed(["GOOD FAITH (1 occurrence)", "  ben.txt:1  [Good faith], and the common good."])
  expect run_with([("long", "x" + "-".repeat(31))], "-p x long")
    == printed(["x (1 occurrence)", "  long:1  [x]{"-".repeat(30)}"])
}

// Unicode has one code point for the small letter here, but needs two for the capital.
test "case is ignored in a letter whose capital has a separate accent" with scenarios {
  typed = each("\u{1e96}alīl Pasha", "H\u{331}alīl Pasha")
  files: List<(Str, [u8])> = [("a", "to H\u{331}alīl Pasha,\nor \u{1e96}alīl pasha.")]
  expect run_with(files, "-i -w 3 -p '{typed}' a") == printed([
    "{typed} (2 occurrences)",
    "  a:1  to [H\u{331}alīl Pasha], o",
    "  a:2  or [\u{1e96}alīl pasha].",
  ])
}

test "the phrases in a list come after those on the command line" with scenarios {
  files: List<(Str, [u8])> = [("list", "needed\n\nDear\n"), ("ann.txt", ann)]
  expect run_with(files, "-f list -p Sir -w 0 ann.txt") == printed([
    "Sir (1 occurrence)",
    "  ann.txt:1  [Sir]",
    "",
    "needed (1 occurrence)",
    "  ann.txt:2  [needed]",
    "",
    "Dear (1 occurrence)",
    "  ann.txt:1  [Dear]",
  ])
}

test "lists that were joined into one may each have a byte-order mark" with scenarios {
  files: List<(Str, [u8])> = [("list", "\u{feff}Sir\r\n\u{feff}needed\r\n"), ("ann.txt", ann)]
  expect run_with(files, "-f list -w 0 ann.txt") == printed([
    "Sir (1 occurrence)",
    "  ann.txt:1  [Sir]",
    "",
    "needed (1 occurrence)",
    "  ann.txt:2  [needed]",
  ])
}

test "a soft hyphen doesn't hide a phrase, and takes no width" with scenarios {
  files: List<(Str, [u8])> = [
    ("ann.txt", "Dear Sir,\nFor the com\u{ad}mon go\u{ad}od faith is need\u{ad}ed.\n"),
  ]
  expect run_with(files, "-w 8 -p 'the common good' -p 'good faith' ann.txt") == printed([
    "the common good (1 occurrence)",
    "  ann.txt:2  ir, For [the common good] faith i",
    "",
    "good faith (1 occurrence)",
    "  ann.txt:2   common [good faith] is need",
  ])
}

test "invisible characters don't break a run of spaces, or change line numbers" with scenarios {
  files: List<(Str, [u8])> = [
    (
      "a.txt",
      "in \u{200b}good \u{200b} faith\u{200b}, or\n\u{200b}\nin good\u{2060}\n\u{feff}faith.\n",
    ),
  ]
  expect run_with(files, "-w 4 -p 'good faith' a.txt") == printed([
    "good faith (2 occurrences)",
    "  a.txt:1   in [good  faith], or",
    "  a.txt:3   in [good faith].",
  ])
}

test "direction marks aren't shown, but other control characters are" with scenarios {
  files: List<(Str, [u8])> = [
    ("a.txt", "\u{202e}so \u{2066}good\u{200f} fa\u{200e}ith\u{2069}\u{61c} \u{1b}[2J\u{202c}\n"),
  ]
  expect run_with(files, "-w 6 -p 'good faith' a.txt")
    == printed(["good faith (1 occurrence)", "  a.txt:1  so [good faith] \u{fffd}[2J"])
}

test "invisible characters neither tell phrases apart nor part an accent" with scenarios {
  files: List<(Str, [u8])> = [
    ("list", "\u{200b} \u{ad}\nbonne\u{200b} volonté\n"),
    ("a.txt", "de bonne volonte\u{ad}\u{301}.\n"),
  ]
  expect run_with(files, "-i -p 'Bonne vo\u{ad}lonté' -f list a.txt")
    == printed(["Bonne volonté (1 occurrence)", "  a.txt:1  de [bonne volonté]."])
}

test "the joiners are part of a word's spelling" with scenarios {
  files: List<(Str, [u8])> = [
    ("a.txt", "go\u{200c}od faith\ngo\u{200d}od faith\ngo\u{200b}od faith\n"),
  ]
  expect run_with(files, "-w 0 -p 'good faith' a.txt")
    == printed(["good faith (1 occurrence)", "  a.txt:3  [good faith]"])
}

test "a whole word may touch punctuation, but no letter, mark, number or joiner" with scenarios {
  files: List<(Str, [u8])> = [
    (
      "a.txt",
      "king's kings\nasking king2\nex-king\nking\u{ad}dom king\u{200c}s\nọkọ\u{300} ọkọ\nsir,and\n",
    ),
  ]
  expect run_with(files, "-w 3 --whole-words --tally -p king -p ọkọ -p sir, a.txt") == printed([
    "king (2 occurrences)",
    "  = king (2)",
    "  a.txt:1     [king]'s ",
    "  a.txt:3  ex-[king] ki",
    "",
    "ọkọ (1 occurrence)",
    "  = ọkọ (1)",
    "  a.txt:5  kọ\u{300} [ọkọ] si",
    "",
    "sir, (1 occurrence)",
    "  = sir, (1)",
    "  a.txt:6  kọ [sir,]and",
  ])
}

test "a whole word may touch a footnote's number, but no other number or superscript"
    with scenarios {
  text = "good faith¹ and\n²⁰good faith⁴⁹\ngood faith1\ngood faithᵉ\ngood faith₂\ngood faith½\n"
    + "good² faith\n"
  expect run_with([("a.txt", text)], "--whole-words -w 0 -p 'good faith' a.txt")
    == printed(["good faith (2 occurrences)", "  a.txt:1  [good faith]", "  a.txt:2  [good faith]"])
}

test "a tally counts the forms in every file, and keeps their case" with scenarios {
  files: List<(Str, [u8])> = [("cy.txt", "good \t\n faith"), ("ann.txt", ann), ("ben.txt", ben)]
  expect run_with(files, "-i --tally -w 0 -p 'ill will' -p 'GOOD FAITH' ben.txt ann.txt cy.txt")
    == printed([
      "ill will (0 occurrences)",
      "",
      "GOOD FAITH (3 occurrences)",
      "  = good faith (2)",
      "  = Good faith (1)",
      "  ben.txt:1  [Good faith]",
      "  ann.txt:2  [good faith]",
      "  cy.txt:1   [good    faith]",
    ])
}

test "a tally has commas for thousands, and all that's in the brackets" with scenarios {
  files: List<(Str, [u8])> = [("a", "q\u{303} " + "q ".repeat(1000))]
  expect run_with(files, "--tally -w 0 -p q a").stdout.lines()[..4]
    == ["q (1,001 occurrences)", "  = q (1,000)", "  = q\u{303} (1)", "  a:1  [q\u{303}]"]
}

test "a list of phrases that's missing or blank is refused" with scenarios {
  expect run_with([("ann.txt", ann)], "-p Sir -f list ann.txt")
    == refused([`"list": no such file or folder`])

  outcome = run_with([("list", " \n"), ("ann.txt", ann)], "-f list ann.txt")
  expect outcome.exit_code == 2 and outcome.stderr.contains("give at least one phrase")
}

test "a file that's named twice is searched once" with scenarios {
  expect run_with([("ann.txt", ann)], "-p Sir -w 0 ann.txt ./ann.txt ann.txt")
    == printed(["Sir (1 occurrence)", "  ann.txt:1  [Sir]"])
}

test "every file that can't be read is named, and nothing is printed" with scenarios {
  files: List<(Str, [u8])> = [("latin1.txt", ['c', 'a', 'f', 0xe9]), ("ann.txt", ann)]
  expect run_with(files, "-p good gone.txt ann.txt latin1.txt")
    == refused([`"gone.txt": no such file or folder`, `"latin1.txt": it isn't UTF-8 text`])
}

// ASCII text in UTF-16, with no byte-order mark.
fn utf16(text: Str, is_big_endian: Bool) -> List<u8> {
  text.bytes.flat_map(byte => if is_big_endian { [0, byte] } else { [byte, 0] })
}

test "a file or a list in UTF-16 is refused, even with no byte-order mark" with scenarios {
  (arguments, name) =
    each(("-p 'good faith' ann.txt ben.txt", "ben.txt"), ("-f list ann.txt", "list"))
  files: List<(Str, [u8])> = [
    ("ben.txt", utf16("I write in good faith.\r\n", is_big_endian: false)),
    ("list", utf16("good faith\r\n", is_big_endian: true)),
    ("ann.txt", ann),
  ]
  expect run_with(files, arguments) == refused(["\"{name}\": it has a NUL byte, and may be UTF-16"])
}

table Fault | inserted: List<u8> | message: Str {
  nul       | [0]                | "it has a NUL byte, and may be UTF-16"
  latin1    | [0xe9]             | "it isn't UTF-8 text"
  both      | [0xff, 0xfe, 0]    | "it has a NUL byte, and may be UTF-16"
}

// Each of the four inputs may get a fault, at any offset.
test "every list and file that isn't text is named, and nothing is printed" (
  faults: [(Fault, u16)?; 4],
) with scenarios {
  text = "good faith\r\n".repeat(1000).into_bytes()
  with_files([], () => {
    var messages = List<Text>()
    for index, name in ["list1", "list2", "file1", "file2"] {
      if faults[index] is some((fault, offset)) {
        at = min(Int(offset), text.size)
        write_file(name, concat([text[..at], fault.inserted, text[at..]]))
        messages.push("\"{name}\": {fault.message}")
      } else {
        write_file(name, "good")
      }
    }

    expect run_command("-f list1 -f list2 file1 file2")
      == if messages.is_empty() {
        printed(["good (2 occurrences)", "  file1:1  [good]", "  file2:1  [good]"])
      } else {
        refused(messages.map(message => message[..]))
      }
  })
}

test "a folder, or a file that she may not read, stops the concordance too" with scenarios {
  with_files([("ann.txt", ann), ("ben.txt", ben)], () => {
    write_file("box/cy.txt", "good")
    scenarios.main_host().edit_disk((edit disk) => disk.denied = ["ben.txt"])
    expect run_command("-p good box ben.txt ann.txt")
      == refused([`"box": it's a folder`, `"ben.txt": access is denied`])
  })
}

test "a copy of a file is another file" with scenarios {
  expect run_with([("a", "x"), ("box/a", "x")], "-p x a box/a")
    == printed(["x (2 occurrences)", "  a:1      [x]", "  box/a:1  [x]"])
}

// Saves two files, and leaves `second` with the inode that `first` had, as a real disk may.
fn save_both(first: Str, second: Str) {
  scenarios.main_host().run_function(() => {
    io.rename("./{first}", "./{second}") catch e { panic("{e}") }
  })

  for name in [first, second] { write_file(name, "x in {name}") }
}

test "every file is listed, whenever another program saves some of them" with scenarios {
  (first, second) = (each("a", "b", "c"), each("a", "b", "c"))
  operation = each(1..=25)
  with_files([], () => {
    for name in ["a", "b", "c"] { write_file(name, "x in {name}") }
    (outcome, saved) = sim.pause_at_file_operation(
      operation,
      1m,
      () => run_command("-p x a b c"),
      _ => save_both(first, second),
    )

    if operation == 25 { expect saved is none }  // So no moment was left out.
    expect outcome
      == printed(["x (3 occurrences)", "  a:1  [x] in a", "  b:1  [x] in b", "  c:1  [x] in c"])
  })
}

test "a file's name can't garble the terminal, in a row or in a message" with scenarios {
  name = "a\u{1b}[2J\n\u{202e}"
  arguments = "-p x '{name}'"
  expect run_with([], arguments) == refused([`"a\x1b[2J\x0a\xe2\x80\xae": no such file or folder`])
  expect run_with([(name, "x\u{0}\u{1b}[2J")], arguments)
    == refused([`"a\x1b[2J\x0a\xe2\x80\xae": it has a NUL byte, and may be UTF-16`])
  expect run_with([(name, "x")], arguments)
    == printed(["x (1 occurrence)", "  a\u{fffd}[2J \u{fffd}:1  [x]"])
}

table Mistake | arguments: Str                         | message: Str {
  no_phrase   | "ann.txt"                              | "give at least one phrase"
  no_file     | "-p good"                              | "too few arguments"
  blank       | "-p ' ' ann.txt"                       | "a phrase can't be blank"
  invisible   | "-p '\u{ad} \u{200b}\u{200f}' ann.txt" | "a phrase can't be blank"
  negative    | "-p a -w -1 ann.txt"                   | "can't be negative"
  no_number   | "-p a -w x ann.txt"                    | "has to be an integer"
}

test "a mistake on the command line exits with 2" with scenarios {
  mistake = each(Mistake.all)
  outcome = run_with([("ann.txt", ann)], mistake.arguments)
  expect outcome.exit_code == 2 and outcome.stdout == ""
  expect outcome.stderr.contains(mistake.message)
}

// The simulated terminal has 80 columns and 24 rows.
fn run_on_terminal(arguments: Str) -> CommandResult {
  run_command("PAGER=my-pager {arguments}", has_terminal: true)
}

test "output that fits on the screen isn't paged" with scenarios {
  with_files([("a", "x\n".repeat(22))], () => {
    expect run_on_terminal("-p x -w 0 a").stdout.lines().size == 23
    expect Exec.calls.is_empty()
  })
}

test "longer output goes to the user's pager, all of it" with scenarios {
  count = each(23, 6000)
  with_files([("a", "x\n".repeat(count))], () => {
    plain = run_command("PAGER=my-pager -p x -w 0 a")
    expect plain.stdout.lines().size == count + 1 and Exec.calls.is_empty()

    Exec.register("sh", Script { steps: [:read_to_end] })
    expect run_on_terminal("-p x -w 0 a") == CommandResult {}
    expect Exec.calls.size == 1 and Exec.calls[0][2].ends_with("exec my-pager")
    expect Exec.stdin_of(0) == plain.stdout
  })
}

test "a tally counts toward the length" with scenarios {
  with_files([("a", "x\n".repeat(22))], () => {
    Exec.register("sh", Script { steps: [:read_to_end] })
    expect run_on_terminal("--tally -p x -w 0 a") == CommandResult {}
    expect Exec.stdin_of(0) == run_command("--tally -p x -w 0 a").stdout
  })
}

test "lines that wrap count toward the length" with scenarios {
  with_files([("a", "{"-".repeat(50)}x{"-".repeat(50)}\n".repeat(12))], () => {
    Exec.register("sh", Script { steps: [:read_to_end] })
    expect run_on_terminal("-p x -w 50 a") == CommandResult {}
    expect Exec.calls.size == 1
  })
}

test "a wide character that won't fit at the end of a row starts the next" with scenarios {
  with_files([("a", "{"善".repeat(37)}-x{"-".repeat(75)}\n".repeat(9))], () => {
    // Each of the 9 lines has 160 columns, but a 善 falls on the 80th, so it takes 3 rows.
    Exec.register("sh", Script { steps: [:read_to_end] })
    expect run_on_terminal("-p x -w 75 a") == CommandResult {}
    expect Exec.calls.size == 1
  })
}

test "quitting the pager early is fine, but a pager that fails is reported" with scenarios {
  code = each(0, 127)
  with_files([("a", "x\n".repeat(6000))], () => {
    Exec.register("sh", Script { code })
    expect run_on_terminal("-p x -w 0 a")
      == if code == 0 { CommandResult {} } else { refused(["the pager exited with 127"]) }
  })
}
