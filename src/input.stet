// Reads a file to search, a list of phrases or a table, and refuses one that isn't text.
import io

// UTF-16 with no byte-order mark can be valid UTF-8, but each ASCII character has a NUL byte.
pub type HasNul { name: Text }

HasNul is Shown {
  fn text(self) -> LogLine { "{@name}: it has a NUL byte, and may be UTF-16" }
}

pub fn read(path: Path) -> Text {
  claim if succeeds {
    any io.read(from, _) returned bytes { from == path and bytes == result.bytes }
      and every io.read(_, _) returned bytes { not bytes.has(0) }
  }

  // This comes first since it's the more helpful message for UTF-16, which may have both faults.
  bytes = io.read(path)
  if bytes.has(0) { fail HasNul { name: path.display() } }
  bytes.into_text() else fail io.error(path, :not_utf8)
}
