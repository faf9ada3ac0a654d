test char_before {
  "", 0         => none
  "aé", 0       => none
  "aé", 1       => 'a'
  "aé", 3       => 'é'
  "q\u{303}", 3 => '\u{303}'
}
