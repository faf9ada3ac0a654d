import cli
import io
import system
import ./concordance { Concordance, Layout }
import ./document { Document }
import ./excerpts { Width }
import ./finder { Finder }
import ./input
import ./output
import ./phrases { Phrase }
import ./search_key { Case }
import ./tables { BadTable, Entry }

// Lists every occurrence of each phrase in UTF-8 text files, in the middle of its context.
data Options {
  files: Files,
  phrases: List<Text>,           // a phrase to find
  phrase_files: List<cli.File>,  // a list of phrases, with one on each line
  tables: List<cli.File>,        // a table of spellings, with lines such as "the: ye, þe"
  width: Width = 30,             // columns of context on each side
  ignore_case: Bool,             // treat capital and small letters alike
  whole_words: Bool,             // let no match begin or end inside a word
  join_hyphens: Bool,            // join words that are broken at the end of a line
  tally: Bool,                   // show how often each form of a phrase was found
}

type Files = List<cli.File> where it.size > 0

// The files that have been tried, by the device and inode that each had at the time.
type Seen = Map<(Int, Int), cli.File>

Options is cli.Cli {
  files as "FILE",
  phrases as "-p --phrase PHRASE",
  phrase_files as "-f --phrase-file LIST",
  tables as "-s --spellings TABLE",
  width as "-w --width N",
  ignore_case as "-i --ignore-case",
  whole_words as "--whole-words",
  join_hyphens as "--join-hyphens",
  tally as "--tally"
}

fn main() -> u8 {
  // What's shown is the concordance that all the files on the command line were added to.
  claim before output.show(shown, layout) {
    any cli.read<Options>(_, _, _, _, _) returned given {
      layout == Layout { width: given.width, has_tally: given.tally }
        and any add_files(filled, files, joins_hyphens) returned true {
          identical(files, given.files)
            and joins_hyphens == given.join_hyphens
            and identical(filled, shown)
        }
    }
  }

  // Nothing is shown unless every list and table was read too, and nothing that was read had a NUL
  // byte.
  claim before output.show(_, _) {
    any cli.read<Options>(_, _, _, _, _) returned given {
      any add_lists(_, lists) returned true { identical(lists, given.phrase_files) }
        and any add_tables(_, named) returned true { identical(named, given.tables) }
    }
  }

  claim before output.show(_, _) {
    every io.read(_, _) returned bytes { not bytes.has(0) }
  }

  // There's no other way to read one. Paging only looks for the pager's program.
  claim never uses files except [input.read, io.stat, io.is_same_file, output.page]

  options = cli.read<Options>("concordance") catch e { return cli.report(e) }
  (finder, is_complete) = make_finder(options) catch e { return cli.report(e) }

  // The files are tried even if a list or a table was refused, so that one run names all that need
  // mending.
  var gathered = Concordance(finder)
  has_files = add_files(edit gathered, options.files, options.join_hyphens)
  if not (is_complete and has_files) { return 1 }

  layout = Layout { width: options.width, has_tally: options.tally }
  output.show(gathered, layout) catch e { return io.report(1, "concordance: {e}") }

  0
}

// Also returns whether every list and table could be used. If not, the finder lacks something.
fn make_finder(options: Options) -> (Finder, Bool) {
  var given = options.phrases.map(typed => phrase_argument(typed))
  has_lists = add_lists(edit given, options.phrase_files)
  if has_lists and given.is_empty() {
    fail cli.invalid("concordance", "give at least one phrase, with --phrase or --phrase-file")
  }

  var entries = List<Entry>()
  has_tables = add_tables(edit entries, options.tables)

  case: Case = if options.ignore_case { :ignored } else { :matters }
  finder = Finder(given, case, options.whole_words, entries) catch _ {
    fail cli.invalid("concordance", "the phrases are too many to search for at once")
  }

  (finder, has_lists and has_tables)
}

// Reports each list that can't be read, and returns false if there was one.
fn add_lists(edit given: List<Phrase>, lists: [cli.File]) -> Bool {
  claim result == input.read never failed
  claim if result {
    every io.read(_, _) returned bytes { not bytes.has(0) }
  }

  // Each list is tried once, in order.
  claim input.read.calls.size == lists.size
  claim before input.read(path) {
    input.read.calls.size < lists.size and path == lists[input.read.calls.size].path()
  }

  var has_all = true
  for list in lists {
    given.append(phrases.parse_list(input.read(list.path()))) catch e {
      Log.line("concordance: {e}")
      has_all = false
    }
  }

  has_all
}

// Reports each table that can't be read and each bad line, and returns false if there was one.
fn add_tables(edit entries: List<Entry>, named: [cli.File]) -> Bool {
  claim result == (input.read never failed and tables.parse never failed)
  claim if result {
    every io.read(_, _) returned bytes { not bytes.has(0) }
  }

  // Each table is tried once, in order.
  claim input.read.calls.size == named.size
  claim before input.read(path) {
    input.read.calls.size < named.size and path == named[input.read.calls.size].path()
  }

  var has_all = true
  for file in named {
    entries.append(tables.parse(input.read(file.path()))) catch e {
      match e {
        BadTable(refused) => for line in refused.lines {
          Log.line("concordance: {line.message(file.path().display())}")
        }
        else => Log.line("concordance: {e}")
      }

      has_all = false
    }
  }

  has_all
}

fn phrase_argument(typed: Str) -> Phrase {
  text = system.raw_name_bytes(typed).into_text()
    else fail cli.invalid("concordance", "a phrase isn't UTF-8")
  phrases.parse(text) else fail cli.invalid("concordance", "a phrase can't be blank")
}

// Each file in `seen` is one of the first `count` in `files`.
spec fn are_among(seen: Seen, files: [cli.File], count: Int) -> Bool {
  every _, other in seen {
    any at, file in files { at < count and identical(file, other) }
  }
}

// Reports each file that can't be read, and returns false if there was one.
fn add_files(edit gathered: Concordance, files: [cli.File], joins_hyphens: Bool) -> Bool {
  claim result == add_file never failed
  claim if result {
    every io.read(_, _) returned bytes { not bytes.has(0) }
  }

  claim if result {
    gathered.documents.size == old gathered.documents.size + input.read.calls.size
  }

  // Each file is tried once, in order.
  claim add_file.calls.size == files.size
  claim before add_file(_, _, file, joins) {
    add_file.calls.size < files.size
      and identical(file, files[add_file.calls.size])
      and joins == joins_hyphens
  }

  // A file can only be skipped in favor of one that came before it.
  claim before add_file(_, earlier, _, _) { are_among(earlier, files, add_file.calls.size) }

  var seen = Seen(), has_all = true
  for file in files {
    add_file(edit gathered, edit seen, file, joins_hyphens) catch e {
      Log.line("concordance: {e}")
      has_all = false
    }
  }

  has_all
}

// Skips a file that's already in `seen`, under any name, so that nothing is counted twice.
fn add_file(edit gathered: Concordance, edit seen: Seen, file: cli.File, joins_hyphens: Bool) {
  // The file is read unless an earlier name leads to it now, and no other file is marked as seen.
  claim if succeeds {
    input.read returned _ or any io.is_same_file(first, second) returned true {
      second == file.path() and any _, earlier in old seen { first == earlier.path() }
    }
  }

  claim every key, other in seen {
    identical(other, file) or identical((old seen).get(key), some(other))
  }

  // What's read is added under the file's name, and nothing else changes.
  claim every input.read(path) returned contents {
    path == file.path()
      and identical(
        gathered.documents,
        old gathered.documents + [Document(file.text(), contents, joins_hyphens)],
      )
  }

  claim input.read returned _ or identical(gathered, old gathered)

  stat = io.stat(file.path()) else fail io.error(file.path(), :missing)
  identity = (stat.device, stat.inode)

  // If the earlier file has been replaced since, its inode may have gone to a different one.
  if seen.get(identity) is some(earlier) and io.is_same_file(earlier.path(), file.path()) { return }

  seen[identity] = file
  gathered.add(Document(file.text(), input.read(file.path()), joins_hyphens))
}
