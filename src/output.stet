// Shows a concordance, in the user's pager if it's too long for their screen.
import io
import unicode
import user
import ./concordance { Concordance }
import ./excerpts { Width }

// The pager is sent each piece at once, so a line at a time would be slow.
const piece_bytes = 65_536

pub fn show(gathered: Concordance, width: Width) {
  if is_too_long_for_terminal(gathered, width) {
    page(gathered, width)
  } else {
    io.with_stdout(add => gathered.each_line(width, line => add("{line}\n")))
  }
}

// This prints as usual if the user has turned the pager off.
fn page(gathered: Concordance, width: Width) {
  user.any_pager(add => {
    var piece = ""
    gathered.each_line(width, line => {
      piece.add("{line}\n")
      if piece.size >= piece_bytes {
        add(piece)
        piece.clear()
      }
    })

    add(piece)
  })
}

// Only some pagers leave short output alone, so that's decided here. A terminal that doesn't know
// its size gets the pager.
fn is_too_long_for_terminal(gathered: Concordance, width: Width) -> Bool {
  if not Terminal.is_terminal(:output) { return false }
  :ok(columns, rows) = Terminal.size(:output) else return true
  columns <= 0 or not fits(gathered, width, columns, rows)
}

type ScreenFull {}

// Counts the rows that long lines wrap onto, and leaves one for the shell's prompt.
fn fits(gathered: Concordance, width: Width, columns: Int, rows: Int) -> Bool {
  require columns > 0

  var used = 0
  gathered.each_line(width, line => {
    used += max(unicode.display_width(line).ceil_div(columns), 1)
    if used >= rows { fail ScreenFull {} }
  }) catch ScreenFull(_) {
    return false
  }

  true
}
