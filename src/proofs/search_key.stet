// Lemmas for search_key.stet.
part of search_key

proof fn later_anchors_are_skipped(anchors: [Anchor], passed: Int, in_key: Int) {
  require 0 <= passed <= anchors.size
  require every at in passed..anchors.size { anchors[at].in_key > in_key }
  claim follow(anchors, in_key) == follow(anchors[..passed], in_key)

  if passed < anchors.size {
    later_anchors_are_skipped(anchors[..anchors.size - 1], passed, in_key)
  }
}

// What follows a cut always adds to the key, so no two cuts are at the same place in it.
proof fn key_grows_after_cut(chars: [Char], count: Int, case: Case) {
  require can_cut(chars, count), count < chars.size
  claim key_of(chars[..count], case).size < key_of(chars, case).size

  if count < chars.size - 1 { key_grows_after_cut(chars[..chars.size - 1], count, case) }
}

proof fn one_more_leads_back(
  before: [Anchor],
  after: [Anchor],
  done: [Char],
  char: Char,
  case: Case,
) {
  spec chars = done + [char]
  spec size = key_of(chars, case).size

  require lead_back(before, done, case)
  require every anchor in before { anchor.in_key <= key_of(done, case).size }
  require if size - key_of(done, case).size == char.utf8_size() {
    after == before
  } else {
    after.size == before.size + 1
      and after[..before.size] == before
      and after[before.size].in_key == size
      and after[before.size].in_original == size_in_bytes(chars)
  }

  claim lead_back(after, chars, case)

  prove follow(before, key_of(done, case).size) == size_in_bytes(done) by {
    prove can_cut(done, done.size)
  }

  prove follow(after, size) == size_in_bytes(chars)
  prove every count in 0..=done.size {
    if can_cut(chars, count) {
      follow(after, key_of(chars[..count], case).size) == size_in_bytes(chars[..count])
    }
  } by {
    key_grows_after_cut(chars, count, case)
    prove can_cut(done, count)
    prove chars[..count] == done[..count]
  }
}
