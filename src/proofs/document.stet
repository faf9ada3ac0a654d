// Lemmas for document.stet.
part of document

// Two lines that differ only in their invisible characters are searched and shown alike.
pub proof fn invisible_is_ignored(one: Str, other: Str) {
  require visible_codes(one) == visible_codes(other)
  claim prepare(one) == prepare(other)

  utf8_back(without_invisible(one), without_invisible(other))
}
