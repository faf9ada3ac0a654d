// Runs the real main on a simulated machine, to test its command line and how it reads its inputs.
import io
import sim
import server/scenarios { CommandResult, run_command, write_file }
import ./helpers { printed, refused, run_with, with_files }

const ann = "Dear Sir,\nFor the common good faith is needed.\n"
const ben = "Good faith, and the common\ngood.\n"

test "the spec's overlapping phrases both appear" with scenarios {
  files: List<(Str, [u8])> = [("ann.txt", ann), ("ben.txt", ben)]
  expect run_with(files, "-p 'the common good' -p 'good faith' -w 8 ann.txt ben.txt") == printed([
    "the common good (2 occurrences)",
    "  ann.txt:2  ir, For [the common good] faith i",
    "  ben.txt:1  th, and [the common good].",
    "",
    "good faith (1 occurrence)",
    "  ann.txt:2   common [good faith] is need",
  ])
}

test "case can be ignored, and the width is 30 by default" with scenarios {
  expect run_with([("ben.txt", ben)], "-i -p 'GOOD FAITH' ben.txt")
    == printed(["GOOD FAITH (1 occurrence)", "  ben.txt:1  [Good faith], and the common good."])
  expect run_with([("long", "x" + "-".repeat(31))], "-p x long")
    == printed(["x (1 occurrence)", "  long:1  [x]{"-".repeat(30)}"])
}

test "the phrases in a list come after those on the command line" with scenarios {
  files: List<(Str, [u8])> = [("list", "needed\n\nDear\n"), ("ann.txt", ann)]
  expect run_with(files, "-f list -p Sir -w 0 ann.txt") == printed([
    "Sir (1 occurrence)",
    "  ann.txt:1  [Sir]",
    "",
    "needed (1 occurrence)",
    "  ann.txt:2  [needed]",
    "",
    "Dear (1 occurrence)",
    "  ann.txt:1  [Dear]",
  ])
}

test "a list of phrases that's missing or blank is refused" with scenarios {
  expect run_with([("ann.txt", ann)], "-p Sir -f list ann.txt")
    == refused([`"list": no such file or folder`])

  outcome = run_with([("list", " \n"), ("ann.txt", ann)], "-f list ann.txt")
  expect outcome.exit_code == 2 and outcome.stderr.contains("give at least one phrase")
}

test "a list that has only invisible characters gives no phrase, and nothing more is read"
    with scenarios {
  files: List<(Str, [u8])> = [("list", " \n\u{200b}\n"), ("a.txt", "good faith\n")]
  outcome = run_with(files, each("-f list a.txt", "-f list -s gone gone.txt"))
  expect outcome.exit_code == 2 and outcome.stdout == ""
  expect outcome.stderr.contains("give at least one phrase") and not outcome.stderr.contains("gone")
}

test "if the only list is missing, the tables and files are still tried" with scenarios {
  files: List<(Str, [u8])> = [("table", "the ye\n"), ("a.txt", "good faith\n")]
  expect run_with(files, "-f gone.list -s table a.txt gone.txt") == refused([
    `"gone.list": no such file or folder`,
    `"table": line 1: there's no colon after the word`,
    `"gone.txt": no such file or folder`,
  ])
}

test "a file that's named twice is searched once" with scenarios {
  expect run_with([("ann.txt", ann)], "-p Sir -w 0 ann.txt ./ann.txt ann.txt")
    == printed(["Sir (1 occurrence)", "  ann.txt:1  [Sir]"])
}

test "a phrase and a file that are each given twice keep their first places" with scenarios {
  files: List<(Str, [u8])> = [
    ("list", "yes\n\nno  no\n"),
    ("b.txt", "Oh no no\rno.\r"),
    ("a.txt", "no no, yes\n"),
  ]
  expect run_with(files, "-w 3 -f list -p 'no no' b.txt a.txt ./b.txt") == printed([
    "no no (3 occurrences)",
    "  b.txt:1  Oh [no no] no",
    "  b.txt:1  no [no no].",
    "  a.txt:1     [no no], y",
    "",
    "yes (1 occurrence)",
    "  a.txt:1  o, [yes]",
  ])
}

test "every file that can't be read is named, and nothing is printed" with scenarios {
  files: List<(Str, [u8])> = [("latin1.txt", ['c', 'a', 'f', 0xe9]), ("ann.txt", ann)]
  expect run_with(files, "-p good gone.txt ann.txt latin1.txt")
    == refused([`"gone.txt": no such file or folder`, `"latin1.txt": it isn't UTF-8 text`])
}

// ASCII text in UTF-16, with no byte-order mark.
fn utf16(text: Str, is_big_endian: Bool) -> List<u8> {
  text.bytes.flat_map(byte => if is_big_endian { [0, byte] } else { [byte, 0] })
}

test "a file or a list in UTF-16 is refused, even with no byte-order mark" with scenarios {
  (arguments, name) =
    each(("-p 'good faith' ann.txt ben.txt", "ben.txt"), ("-f list ann.txt", "list"))
  files: List<(Str, [u8])> = [
    ("ben.txt", utf16("I write in good faith.\r\n", is_big_endian: false)),
    ("list", utf16("good faith\r\n", is_big_endian: true)),
    ("ann.txt", ann),
  ]
  expect run_with(files, arguments) == refused(["\"{name}\": it has a NUL byte, and may be UTF-16"])
}

table Fault | inserted: List<u8> | message: Str {
  nul       | [0]                | "it has a NUL byte, and may be UTF-16"
  latin1    | [0xe9]             | "it isn't UTF-8 text"
  both      | [0xff, 0xfe, 0]    | "it has a NUL byte, and may be UTF-16"
}

// Each of the four inputs may get a fault, at any offset.
test "every list and file that isn't text is named, and nothing is printed" (
  faults: [(Fault, u16)?; 4],
) with scenarios {
  text = "good faith\r\n".repeat(1000).into_bytes()
  with_files([], () => {
    var messages = List<Text>()
    for index, name in ["list1", "list2", "file1", "file2"] {
      if faults[index] is some((fault, offset)) {
        at = min(Int(offset), text.size)
        write_file(name, concat([text[..at], fault.inserted, text[at..]]))
        messages.push("\"{name}\": {fault.message}")
      } else {
        write_file(name, "good")
      }
    }

    expect run_command("-f list1 -f list2 file1 file2")
      == if messages.is_empty() {
        printed(["good (2 occurrences)", "  file1:1  [good]", "  file2:1  [good]"])
      } else {
        refused(messages.map(message => message[..]))
      }
  })
}

test "a folder, or a file that she may not read, stops the concordance too" with scenarios {
  with_files([("ann.txt", ann), ("ben.txt", ben)], () => {
    write_file("box/cy.txt", "good")
    scenarios.main_host().edit_disk((edit disk) => disk.denied = ["ben.txt"])
    expect run_command("-p good box ben.txt ann.txt")
      == refused([`"box": it's a folder`, `"ben.txt": access is denied`])
  })
}

test "a copy of a file is another file" with scenarios {
  expect run_with([("a", "x"), ("box/a", "x")], "-p x a box/a")
    == printed(["x (2 occurrences)", "  a:1      [x]", "  box/a:1  [x]"])
}

// Saves two files, and leaves `second` with the inode that `first` had, as a real disk may.
fn save_both(first: Str, second: Str) {
  scenarios.main_host().run_function(() => {
    io.rename("./{first}", "./{second}") catch e { panic("{e}") }
  })

  for name in [first, second] { write_file(name, "x in {name}") }
}

test "every file is listed, whenever another program saves some of them" with scenarios {
  (first, second) = (each("a", "b", "c"), each("a", "b", "c"))
  operation = each(1..=25)
  with_files([], () => {
    for name in ["a", "b", "c"] { write_file(name, "x in {name}") }
    (outcome, saved) = sim.pause_at_file_operation(
      operation,
      1m,
      () => run_command("-p x a b c"),
      _ => save_both(first, second),
    )

    if operation == 25 { expect saved is none }  // So no moment was left out.
    expect outcome
      == printed(["x (3 occurrences)", "  a:1  [x] in a", "  b:1  [x] in b", "  c:1  [x] in c"])
  })
}

test "a file's name can't garble the terminal, in a row or in a message" with scenarios {
  name = "a\u{1b}[2J\n\u{202e}"
  arguments = "-p x '{name}'"
  expect run_with([], arguments) == refused([`"a\x1b[2J\x0a\xe2\x80\xae": no such file or folder`])
  expect run_with([(name, "x\u{0}\u{1b}[2J")], arguments)
    == refused([`"a\x1b[2J\x0a\xe2\x80\xae": it has a NUL byte, and may be UTF-16`])
  expect run_with([(name, "x")], arguments)
    == printed(["x (1 occurrence)", "  a\u{fffd}[2J \u{fffd}:1  [x]"])
}

table Mistake | arguments: Str                         | message: Str {
  no_phrase   | "ann.txt"                              | "give at least one phrase"
  no_file     | "-p good"                              | "too few arguments"
  blank       | "-p ' ' ann.txt"                       | "a phrase can't be blank"
  invisible   | "-p '\u{ad} \u{200b}\u{200f}' ann.txt" | "a phrase can't be blank"
  negative    | "-p a -w -1 ann.txt"                   | "can't be negative"
  no_number   | "-p a -w x ann.txt"                    | "has to be an integer"
}

test "a mistake on the command line exits with 2" with scenarios {
  mistake = each(Mistake.all)
  outcome = run_with([("ann.txt", ann)], mistake.arguments)
  expect outcome.exit_code == 2 and outcome.stdout == ""
  expect outcome.stderr.contains(mistake.message)
}
