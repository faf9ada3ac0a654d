// Helpers that the tests share. There are no tests here.
import server/scenarios { CommandResult, run_command }
import ./finder { Finder }
import ./main
import ./phrases
import ./search_key { Case }
import ./tables

// Runs the real main once, on a simulated machine that has these files.
pub fn run_with(files: [(Str, [u8])], arguments: Str) -> CommandResult {
  var outcome = CommandResult {}
  with_files(files, () => outcome = run_command(arguments))
  outcome
}

// This is for a test that runs several commands on one machine, or sets up more than its files.
pub fn with_files(files: [(Str, [u8])], scene: fn()) {
  scenarios.run(main.main, autostart: false, files: files, scene)
}

// The result of a run that prints these lines.
pub fn printed(lines: [Str]) -> CommandResult { CommandResult { stdout: lines.join("\n") + "\n" } }

// The result of a run that fails with these messages, and prints no concordance.
pub fn refused(messages: [Str]) -> CommandResult {
  CommandResult { exit_code: 1, stderr: messages.map(text => "concordance: {text}\n").join("") }
}

pub fn finder_of(typed: [Str], case: Case) -> Finder {
  Finder(typed.map(each_typed => phrases.parse(each_typed) else panic("a blank phrase")), case)
}

// Returns each occurrence as "INDEX@START:TEXT".
pub fn found_in(text: Str, typed: [Str], case: Case = :matters) -> List<Text> {
  all = finder_of(typed, case).occurrences(text)
  all
    .map(found => "{found.index}@{found.span.start}:{text[found.span.start..found.span.end]}")
    .sorted()
}

// Returns each occurrence of one phrase as "START:TEXT".
pub fn respelled_in(
  text: Str,
  typed: Str,
  contents: Str,
  case: Case = :matters,
  needs_whole_words: Bool = false,
) -> List<Text> {
  phrase = phrases.parse(typed) else panic("a blank phrase")
  all = Finder([phrase], case, needs_whole_words, tables.parse(contents)).occurrences(text)
  all.map(found => "{found.span.start}:{text[found.span.start..found.span.end]}")
}

// Returns them in order, without the surrogates, which no text can have.
pub fn all_code_points() -> List<Char> {
  List.filled_by(0x110000, code => code).filter_map(code => Char.of(u32(code)))
}

// The invisible characters that README.md lists.
pub const invisible =
  "\u{ad}\u{61c}\u{200b}\u{200e}\u{200f}\u{202a}\u{202b}\u{202c}\u{202d}\u{202e}"
    + "\u{2060}\u{2066}\u{2067}\u{2068}\u{2069}\u{feff}"
