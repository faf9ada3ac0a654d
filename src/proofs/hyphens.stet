// Lemmas for hyphens.stet.
part of hyphens

// What two cuts in a line do to its characters.
proof fn cuts(line: Str, first: Int, second: Int) {
  claim if first < second and line.is_boundary(first) and line.is_boundary(second) {
    between = line[first..second].chars.remaining()
    between.size > 0
      and (between.size > 1 or second == first + between[0].utf8_size())
      and line[..second].chars.remaining() == line[..first].chars.remaining() + between
      and line[first..].chars.remaining() == between + line[second..].chars.remaining()
  }

  if first < second and line.is_boundary(first) and line.is_boundary(second) {
    search_key.cut_by_bytes(line[..second], first)
    search_key.cut_by_bytes(line[first..], second - first)
  }
}
