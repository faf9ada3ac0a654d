import cli
import io
import system
import ./concordance { Concordance, Layout }
import ./document { Document }
import ./excerpts { Width }
import ./finder { Finder }
import ./input
import ./output
import ./phrases { Phrase }
import ./search_key { Case }
import ./tables { BadTable, Entry }

const program = "concordance"

// Lists every occurrence of each phrase in UTF-8 text files, in the middle of its context.
data Options {
  files: Files,
  phrases: List<Text>,           // a phrase to find
  phrase_files: List<cli.File>,  // a list of phrases, with one on each line
  tables: List<cli.File>,        // a table of spellings, with lines such as "the: ye, þe"
  width: Width = 30,             // columns of context on each side
  ignore_case: Bool,             // treat capital and small letters alike
  whole_words: Bool,             // let no match begin or end inside a word
  join_hyphens: Bool,            // join words that are broken at the end of a line
  tally: Bool,                   // show how often each form of a phrase was found
}

type Files = List<cli.File> where it.size > 0

// The files that have been tried, by the device and inode that each had at the time.
type Seen = Map<(Int, Int), cli.File>

Options is cli.Cli {
  files as "FILE",
  phrases as "-p --phrase PHRASE",
  phrase_files as "-f --phrase-file LIST",
  tables as "-s --spellings TABLE",
  width as "-w --width N",
  ignore_case as "-i --ignore-case",
  whole_words as "--whole-words",
  join_hyphens as "--join-hyphens",
  tally as "--tally"
}

// What to search for: the phrases, and the lines of the tables.
type Query { phrases: List<Phrase>, entries: List<Entry> = [] }

// The two kinds of file that add to a Query.
type Kind = phrase_list | spelling_table

// Whether any list, table or file has been refused so far. Each is reported at once, and the rest
// are still tried, so that one run names all that need mending.
type Refusals { has_any: Bool = false }

fn main() -> u8 {
  // What's shown is the concordance that all the files on the command line were added to.
  claim before output.show(shown, layout) {
    any cli.read<Options>(_, _, _, _, _) returned given {
      layout == Layout { width: given.width, has_tally: given.tally }
        and any gather(asked) returned some(gathered) {
          identical(asked, given) and identical(gathered, shown)
        }
    }
  }

  // Nothing is shown if anything that was read had a NUL byte.
  claim before output.show(_, _) {
    every io.read(_, _) returned bytes { not bytes.has(0) }
  }

  // There's no other way to read one. Paging only looks for the pager's program.
  claim never uses files except [input.read, io.stat, io.is_same_file, output.page]

  options = cli.read<Options>(program) catch e { return cli.report(e) }
  gathered = (gather(options) catch e { return cli.report(e) }) else return 1

  layout = Layout { width: options.width, has_tally: options.tally }
  output.show(gathered, layout) catch e {
    complain("{e}")
    return 1
  }

  0
}

// Reads the phrases, the tables and the files, in that order. Returns none if any was refused, and
// fails for a mistake on the command line.
fn gather(options: Options) -> Concordance? {
  // A concordance has all the files on the command line.
  claim if succeeds and result is some(gathered) {
    any add_files(filled, files, joins_hyphens, _) returned _ {
      identical(files, options.files)
        and joins_hyphens == options.join_hyphens
        and identical(filled, gathered)
    }
  }

  // There's a concordance just if nothing was refused.
  claim if succeeds {
    (result is not none)
      == (input.read never failed and tables.parse never failed and add_file never failed)
  }

  // Then every list and table was read too, and nothing that was read had a NUL byte.
  claim if succeeds and result is not none {
    any add_to_query(_, kind, lists, _) returned _ {
      kind is :phrase_list and identical(lists, options.phrase_files)
    }
      and any add_to_query(_, kind, named, _) returned _ {
        kind is :spelling_table and identical(named, options.tables)
      }
      and every io.read(_, _) returned bytes { not bytes.has(0) }
  }

  var refusals = Refusals {}
  var query = Query { phrases: options.phrases.map(typed => phrase_argument(typed)) }
  add_to_query(edit query, :phrase_list, options.phrase_files, edit refusals)

  // If a list was refused, the phrases may be in that one.
  if query.phrases.is_empty() and not refusals.has_any {
    fail cli.invalid(program, "give at least one phrase, with --phrase or --phrase-file")
  }

  add_to_query(edit query, :spelling_table, options.tables, edit refusals)
  var gathered = Concordance(make_finder(query, options))
  add_files(edit gathered, options.files, options.join_hyphens, edit refusals)
  if refusals.has_any { none } else { gathered }
}

// Adds what's in each list or table that isn't refused.
fn add_to_query(edit query: Query, kind: Kind, files: [cli.File], edit refusals: Refusals) {
  claim refusals.has_any == (old refusals.has_any or input.read failed _ or tables.parse failed _)
  claim if not refusals.has_any {
    every io.read(_, _) returned bytes { not bytes.has(0) }
  }

  // Each file is tried once, in order.
  claim input.read.calls.size == files.size
  claim before input.read(path) {
    input.read.calls.size < files.size and path == files[input.read.calls.size].path()
  }

  for file in files {
    query.add(kind, input.read(file.path())) catch e {
      match e {
        BadTable(refused) => for line in refused.lines {
          complain(line.message(file.path().display()))
        }
        else => complain("{e}")
      }

      refusals.has_any = true
    }
  }
}

fn Query.add(edit self, kind: Kind, contents: Str) {
  match kind {
    :phrase_list => @phrases.append(phrases.parse_list(contents))
    :spelling_table => @entries.append(tables.parse(contents))
  }
}

// This takes the query so that the tables' lines are freed before any file is searched.
fn make_finder(take query: Query, options: Options) -> Finder {
  case: Case = if options.ignore_case { :ignored } else { :matters }
  Finder(query.phrases, case, options.whole_words, query.entries) catch _ {
    fail cli.invalid(program, "the phrases are too many to search for at once")
  }
}

fn phrase_argument(typed: Str) -> Phrase {
  text =
    system.raw_name_bytes(typed).into_text() else fail cli.invalid(program, "a phrase isn't UTF-8")
  phrases.parse(text) else fail cli.invalid(program, "a phrase can't be blank")
}

// Each file in `seen` is one of the first `count` in `files`.
spec fn are_among(seen: Seen, files: [cli.File], count: Int) -> Bool {
  every _, other in seen {
    any at, file in files { at < count and identical(file, other) }
  }
}

// Searches each file that isn't refused.
fn add_files(
  edit gathered: Concordance,
  files: [cli.File],
  joins_hyphens: Bool,
  edit refusals: Refusals,
) {
  claim refusals.has_any == (old refusals.has_any or add_file failed _)
  claim if not refusals.has_any {
    every io.read(_, _) returned bytes { not bytes.has(0) }
  }

  claim add_file failed _ or input.read never failed
  claim if add_file never failed {
    gathered.documents.size == old gathered.documents.size + input.read.calls.size
  }

  // Each file is tried once, in order.
  claim add_file.calls.size == files.size
  claim before add_file(_, _, file, joins) {
    add_file.calls.size < files.size
      and identical(file, files[add_file.calls.size])
      and joins == joins_hyphens
  }

  // A file can only be skipped in favor of one that came before it.
  claim before add_file(_, earlier, _, _) { are_among(earlier, files, add_file.calls.size) }

  var seen = Seen()
  for file in files {
    add_file(edit gathered, edit seen, file, joins_hyphens) catch e {
      complain("{e}")
      refusals.has_any = true
    }
  }
}

// Skips a file that's already in `seen`, under any name, so that nothing is counted twice.
fn add_file(edit gathered: Concordance, edit seen: Seen, file: cli.File, joins_hyphens: Bool) {
  // The file is read unless an earlier name leads to it now, and no other file is marked as seen.
  claim if succeeds {
    input.read returned _ or any io.is_same_file(first, second) returned true {
      second == file.path() and any _, earlier in old seen { first == earlier.path() }
    }
  }

  claim every key, other in seen {
    identical(other, file) or identical((old seen).get(key), some(other))
  }

  // What's read is added under the file's name, and nothing else changes.
  claim every input.read(path) returned contents {
    path == file.path()
      and identical(
        gathered.documents,
        old gathered.documents + [Document(file.text(), contents, joins_hyphens)],
      )
  }

  claim input.read returned _ or identical(gathered, old gathered)

  stat = io.stat(file.path()) else fail io.error(file.path(), :missing)
  identity = (stat.device, stat.inode)

  // If the earlier file has been replaced since, its inode may have gone to a different one.
  if seen.get(identity) is some(earlier) and io.is_same_file(earlier.path(), file.path()) { return }

  seen[identity] = file
  gathered.add(Document(file.text(), input.read(file.path()), joins_hyphens))
}

fn complain(message: LogLine) { Log.line("concordance: {message}") }
