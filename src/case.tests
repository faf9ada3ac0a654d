// Tests which letters are alike when case is ignored.
import unicode
import server/scenarios
import ./helpers { all_code_points, found_in, printed, run_with }
import ./raw_text

test "case is ignored one letter for one, and every I is alike" with scenarios {
  text = "SINIR, sinir\nMAẞE, Masse\nſucceſs, Success\n"
  expect run_with([("a.txt", text)], "-i -w 0 -p sınır -p maße -p success a.txt") == printed([
    "sınır (2 occurrences)",
    "  a.txt:1  [SINIR]",
    "  a.txt:1  [sinir]",
    "",
    "maße (1 occurrence)",
    "  a.txt:2  [MAẞE]",
    "",
    "success (2 occurrences)",
    "  a.txt:3  [ſucceſs]",
    "  a.txt:3  [Success]",
  ])
}

// Unicode has one code point for the small letter here, but needs two for the capital.
test "case is ignored in a letter whose capital has a separate accent" with scenarios {
  typed = each("\u{1e96}alīl Pasha", "H\u{331}alīl Pasha")
  files: List<(Str, [u8])> = [("a", "to H\u{331}alīl Pasha,\nor \u{1e96}alīl pasha.")]
  expect run_with(files, "-i -w 3 -p '{typed}' a") == printed([
    "{typed} (2 occurrences)",
    "  a:1  to [H\u{331}alīl Pasha], o",
    "  a:2  or [\u{1e96}alīl pasha].",
  ])
}

test "case is ignored in any alphabet, but only on request" {
  expect found_in("ÉTÉ été", ["été"], :matters) == ["0@6:été"]
  expect found_in("ÉTÉ été", ["été"], :ignored) == ["0@0:ÉTÉ", "0@6:été"]
  expect found_in("ΛΟΓΟΣ", ["λογος"], :ignored) == ["0@0:ΛΟΓΟΣ"]
}

test "Turkish capitals match their small letters" {
  expect found_in("İyi niyet", ["iyi niyet"], :ignored) == ["0@0:İyi niyet"]
  expect found_in("Işık IŞIK", ["ışık"], :ignored) == ["0@0:Işık", "0@7:IŞIK"]
  expect found_in("İyi Işık", ["iyi", "ışık"], :matters).is_empty()
}

fn letters_with_case() -> List<Char> {
  all_code_points().filter(char => unicode.is_upper(char) or unicode.is_lower(char))
}

fn expect_same_but_for_case(typed: Str, written: Str) {
  text = raw_text.prepare(written)
  expect found_in(text, [typed], :ignored) == ["0@0:{text}"]
}

test "every letter matches its capital and its small form" {
  for letter in letters_with_case() {
    for other in [unicode.upper_char(letter), unicode.lower_char(letter)] {
      if other != letter { expect_same_but_for_case("{letter}", "{other}") }
    }
  }
}

test "every accented letter matches its other case, however that's encoded" {
  for letter in letters_with_case() {
    parts = unicode.nfd("{letter}")
    base = parts.char_list()[0]
    accents = parts[base.utf8_size()..]
    if accents.is_empty() { continue }

    for other in [unicode.upper_char(base), unicode.lower_char(base)] {
      expect_same_but_for_case("{letter}", "{other}{accents}")
    }
  }
}

test "ignoring case doesn't ignore an accent that only one case composes with" {
  expect found_in("h H\u{331} \u{1e96} H", ["h", "\u{1e96}"], :ignored)
    == ["0@0:h", "0@10:H", "1@2:H\u{331}", "1@6:\u{1e96}"]
}

test "positions are right where folding changes a letter's size" {
  // The long s folds from two bytes to one, and Ⱥ from two to three.
  expect found_in("ſoſ Ⱥ Ⱥ sos", ["sos", "ⱥ ⱥ"], :ignored) == ["0@0:ſoſ", "0@12:sos", "1@6:Ⱥ Ⱥ"]
}
