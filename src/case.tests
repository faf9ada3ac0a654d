// Tests which letters are alike when case is ignored.
import server/scenarios
import ./helpers { printed, run_with }

test "case is ignored one letter for one, and every I is alike" with scenarios {
  text = "SINIR, sinir\nMAẞE, Masse\nſucceſs, Success\n"
  expect run_with([("a.txt", text)], "-i -w 0 -p sınır -p maße -p success a.txt") == printed([
    "sınır (2 occurrences)",
    "  a.txt:1  [SINIR]",
    "  a.txt:1  [sinir]",
    "",
    "maße (1 occurrence)",
    "  a.txt:2  [MAẞE]",
    "",
    "success (2 occurrences)",
    "  a.txt:3  [ſucceſs]",
    "  a.txt:3  [Success]",
  ])
}

// Unicode has one code point for the small letter here, but needs two for the capital.
test "case is ignored in a letter whose capital has a separate accent" with scenarios {
  typed = each("\u{1e96}alīl Pasha", "H\u{331}alīl Pasha")
  files: List<(Str, [u8])> = [("a", "to H\u{331}alīl Pasha,\nor \u{1e96}alīl pasha.")]
  expect run_with(files, "-i -w 3 -p '{typed}' a") == printed([
    "{typed} (2 occurrences)",
    "  a:1  to [H\u{331}alīl Pasha], o",
    "  a:2  or [\u{1e96}alīl pasha].",
  ])
}
