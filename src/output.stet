// Shows a concordance, in the user's pager if it's too long for their screen.
import io
import unicode
import user
import ./concordance { Concordance, Layout }

// The pager is sent each piece at once, so a line at a time would be slow.
const piece_bytes = 65_536

pub fn show(gathered: Concordance, layout: Layout) {
  if is_too_long_for_terminal(gathered, layout) {
    page(gathered, layout)
  } else {
    io.with_stdout(add => gathered.each_line(layout, line => add("{line}\n")))
  }
}

// This prints as usual if the user has turned the pager off.
fn page(gathered: Concordance, layout: Layout) {
  user.any_pager(add => {
    var piece = ""
    gathered.each_line(layout, line => {
      piece.add("{line}\n")
      if piece.size >= piece_bytes {
        add(piece)
        piece.clear()
      }
    })

    add(piece)
  })
}

// Only some pagers leave short output alone, so that's decided here. A terminal that doesn't know
// its size gets the pager.
fn is_too_long_for_terminal(gathered: Concordance, layout: Layout) -> Bool {
  if not Terminal.is_terminal(:output) { return false }
  :ok(columns, rows) = Terminal.size(:output) else return true
  columns <= 0 or not fits(gathered, layout, columns, rows)
}

type ScreenFull {}

// Counts the rows that long lines wrap onto, and leaves one for the shell's prompt.
fn fits(gathered: Concordance, layout: Layout, columns: Int, rows: Int) -> Bool {
  var used = 0
  gathered.each_line(layout, line => {
    used += rows_taken(line, columns)
    if used >= rows { fail ScreenFull {} }
  }) catch ScreenFull(_) {
    return false
  }

  true
}

// A wide character that won't fit at the end of a row goes whole onto the next.
fn rows_taken(line: Str, columns: Int) -> Int {
  var rows = 1, filled = 0
  for character in unicode.graphemes(line) {
    width = unicode.display_width(character)
    if filled + width > columns { (rows, filled) = (rows + 1, 0) }
    filled += width
  }

  rows
}

test rows_taken {
  "", 3       => 1
  "abc", 3    => 1
  "abcd", 3   => 2
  "a善a善", 3 => 2
  "善善善", 3 => 3
}
