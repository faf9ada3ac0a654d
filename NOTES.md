# Notes

## Rules that must always hold
1. Every occurrence of every phrase is found, in every mix of its spellings, and nothing else. Each
   is listed once, even where it overlaps another, unless it lies within another of the same phrase.
   Then only the outer one is listed. So a table never loses an occurrence: each match that's listed
   without it lies within one that's listed with it.
2. Occurrences come in order of phrase, file and position, each with its own file and line. Phrases
   and files are in the order in which I gave them.
3. The context on each side is the text that's really there, with its broken words joined if I asked
   for that, and is never wider than I asked. No character is ever cut in two, and the phrase itself
   is never trimmed.
4. Each occurrence takes one line: line breaks are shown as spaces, and nothing in a file, a table
   or their names can garble my terminal.
5. I never get a concordance that silently leaves out one of my files, or any concordance if one of
   my files, lists or tables has a NUL byte.
6. The counts in a tally add up to its heading's.
7. `--join-hyphens` takes out nothing but the hyphens of broken words, their line breaks and the
   white space around those breaks. With it, breaking a word between two of its letters, as
   README.md describes, never changes a heading's count or a tally.
8. Putting any of the invisible characters that README.md lists inside a line of a file or inside a
   phrase never changes the concordance.
9. Changing one of the three apostrophes to another, in a file, a phrase or a table, never changes a
   heading's count.
10. Giving a table's line or spelling again never changes the concordance, and costs no more than
    reading it.

## Other rules

### Phrases and matching
- White space around a phrase is ignored. A phrase with only white space and invisible characters is
  blank. A blank `--phrase` is refused, and a blank line in a list is skipped.
- Phrases that would match the same text without any table are listed once, as the first was typed.
  A phrase that never occurs still gets its heading, with 0 occurrences.
- A space in a phrase matches any run of white space, even a line break or a blank line. But a break
  is a space unless `--join-hyphens` takes it out, so 公共善 isn't found if it's wrapped.
- Files and phrases are put in Unicode's composed form (NFC), so the two encodings of `é` match
  each other, even if an invisible character stood between the letter and its accent.
- Accents matter, so "cafe" isn't listed in "café". But Yoruba "ọkọ" is listed in "ọkọ̀", whose last
  accent Unicode doesn't compose with its letter.
- Ignoring case works in every alphabet, one letter for one: `ſ` matches `s`, but `ß` doesn't match
  `ss`. `H̱` matches `ẖ`, though Unicode has a composed form of only the small letter. Such a letter
  with a further accent, as in `J̣̌` and `ǰ̣`, may not match its other case.
- When case is ignored, `I`, `İ`, `i` and Turkish `ı` are all alike, so "sınır" is also listed in
  "sinir".

### Tables
- A table's lines end and are numbered as a file's are, blank ones included. Nothing can be quoted,
  so a word can't have a colon, and a spelling can't have a comma. A comma at the end of a line
  leaves a blank spelling.
- Each bad line gets one message, with its number and its first fault. That stops the concordance
  even if no phrase has the line's word.
- A word's outer punctuation comes off all at once, so "Mr.," is looked up as "Mr.," and as "Mr",
  but not as "Mr.". An apostrophe at either end is punctuation, so `tis: tys` lets "’tis" find
  "’tys".
- In a mix, each word goes by its own rule about the edges of words. So with `good: goode`, "good
  faith" is listed in "goode faithful".

### Lines and broken words
- A line break is shown as one space, even if it's a CR LF. The break that ends the last line isn't
  shown, even if invisible characters follow it. Any other line that has only those still counts,
  even between a CR and an LF.
- Whether a word is broken is decided once the invisible characters are left out and the accents are
  composed. So a soft hyphen never joins two lines, and no invisible character keeps them apart.
- The white space around a broken word's line break may be of any kind, such as a no-break space or
  a form feed. A line that has only white space and invisible characters is blank.
- A match that starts in the second half of a broken word is on that half's line. Letters that
  Unicode composes, such as the jamo of a Korean syllable, are composed across the break, and the
  result is on the line where it starts.

### Rows
- The width counts columns on the screen. So `é` takes 1 and `善` takes 2, whatever their size in
  bytes. A window may end in the middle of a word.
- A character is what a reader sees as one, such as a letter with its marks. If a match begins or
  ends inside one, the brackets take in all of it, so two matches in one character look the same.
  Whether a match is inside a word or within another goes by the match, and not by its brackets.
- Tabs, form feeds and Unicode's line separators are shown as spaces, but don't count as lines.
  Other control characters are shown as U+FFFD.
- A file's name keeps its invisible characters, except that a row shows its direction marks and
  controls as U+FFFD.

### Files and output
- A file that's named twice, by any path, is searched once, under the first name.
- Every input that's refused is named: lists first, then tables, then files. One that isn't UTF-8
  and also has a NUL byte gets the message about the NUL.
- Output is long if it wouldn't fit on the terminal along with a prompt, counting lines that wrap.
  Output to a file or a pipe is never paged.
