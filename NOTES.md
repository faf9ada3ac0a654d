# Notes

## Open questions about the spec
None.

## Rules that must always hold
1. Every occurrence of every phrase is found, in every mix of its spellings, and nothing else. Each
   is listed once, even where it overlaps another, unless it lies within another of the same phrase.
   Then only the outer one is listed.
2. Occurrences come in order of phrase and then position, each with its own file and line.
3. The context on each side is the text that's really there, with its broken words joined if I asked
   for that, and is never wider than I asked.
4. No character is ever cut in two, and the phrase itself is never trimmed.
5. Each occurrence takes one line: line breaks are shown as spaces, and nothing in a file, a table
   or their names can garble my terminal.
6. I never get a concordance that silently leaves out one of my files.
7. Putting any of the invisible characters that README.md lists inside a line of a file or inside a
   phrase never changes the concordance.
8. I never get a concordance if one of my files, lists or tables has a NUL byte.
9. A table never loses an occurrence: each match that's listed without it lies within one that's
   listed with it, under the same phrase.
10. The counts in a tally add up to its heading's.
11. With `--join-hyphens`, breaking a word between two of its letters, as README.md describes, never
    changes a heading's count or a tally.
12. `--join-hyphens` takes out nothing but those hyphens, their line breaks and the white space
    around those breaks. Without it, no word is joined.
13. Changing one of the three apostrophes to another, in a file, a phrase or a table, never changes
    a heading's count.
14. Giving a table's line or spelling again never changes the concordance, and costs no more than
    reading it.

## Other rules
- The width counts columns on the screen. So `é` takes 1 and `善` takes 2, whatever their size in
  bytes.
- Without `--whole-words`, a phrase needn't be whole words, so "good faith" is also listed in "good
  faithful". In a mix, each word goes by its own rule, so with `good: goode` it's also listed in
  "goode faithful".
- A space in a phrase matches any run of white space, even a line break or a blank line. But a break
  is a space unless `--join-hyphens` takes it out, so 公共善 isn't found if it's wrapped.
- Whether a word is broken is decided once the invisible characters are left out and the accents are
  composed. So a soft hyphen never joins two lines, and no invisible character keeps them apart.
- The white space around a broken word's line break may be of any kind, such as a no-break space or
  a form feed. A line that has only white space and invisible characters is blank.
- Joining changes no line's number. A match that starts in the second half of a broken word is on
  that half's line.
- Letters that Unicode composes, such as the jamo of a Korean syllable, are composed across a break
  that's taken out. The result is on the line where it starts.
- Phrases are listed in the order in which they were given, and so are the files under each phrase.
- An occurrence's line is the one where it starts. LF, CR LF and CR each end a line, and each is
  shown as one space, unless it's taken out of a broken word. The break that ends the last line
  isn't shown, even if invisible characters follow it. Any other line that has only those still
  counts, even between a CR and an LF.
- Tabs, form feeds and Unicode's line separators are shown as spaces, but don't count as lines.
  Other control characters are shown as U+FFFD, and are searched as that too.
- A file's name keeps its invisible characters, except that a row shows its direction marks and
  controls as U+FFFD.
- Files and phrases are put in Unicode's composed form (NFC), so the two encodings of `é` match
  each other, even if an invisible character stood between the letter and its accent.
- Accents matter, but a match may stop before an accent that Unicode doesn't compose with its
  letter. So "cafe" isn't listed in "café", but Yoruba "ọkọ" is listed in "ọkọ̀".
- Ignoring case works in every alphabet, one letter for one: `ſ` matches `s`, but `ß` doesn't match
  `ss`. `H̱` matches `ẖ`, though Unicode has a composed form of only the small letter. Such a letter
  with a further accent, as in `J̣̌` and `ǰ̣`, may not match its other case.
- When case is ignored, `I`, `İ`, `i` and Turkish `ı` are all alike, so "sınır" is also listed in
  "sinir".
- A character is what a reader sees as one, such as a letter with its marks. If a match begins or
  ends inside one, the brackets take in all of it, so two matches in one character look the same.
  Whether a match is inside a word or within another goes by the match, and not by its brackets. A
  window may end in the middle of a word.
- White space around a phrase is ignored. A phrase with only white space and invisible characters is
  blank. A blank `--phrase` is refused, and a blank line in a list is skipped.
- Phrases that would match the same text without any table are listed once, as the first was typed.
  A file that's named twice, by any path, is searched once, under the first name.
- A table's lines end and are numbered as a file's are, blank ones included. Nothing can be quoted,
  so a word can't have a colon, and a spelling can't have a comma. A comma at the end of a line
  leaves a blank spelling.
- A word's outer punctuation comes off all at once, so "Mr.," is looked up as "Mr.," and as "Mr",
  but not as "Mr.". An apostrophe at either end is punctuation, so `tis: tys` lets "’tis" find
  "’tys".
- A phrase that never occurs still gets its heading, with 0 occurrences.
- If any file, list or table can't be read, isn't UTF-8 or has a NUL byte, each such one is named,
  and no concordance is printed. One that has both faults gets the message about the NUL. Lists come
  first, then tables, then files.
- Each bad line of a table gets one message, with its number and its first fault. That stops the
  concordance even if no phrase has the line's word.
- Output is long if it wouldn't fit on the terminal along with a prompt, counting lines that wrap.
  Output to a file or a pipe is never paged.
