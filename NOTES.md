# Notes

## Open questions about the spec
- **What does the width count?** The spec doesn't say. It counts columns on the screen, since that
  is what lines the phrases up. So `é` takes 1 and `善` takes 2, whatever their size in bytes.
- **Must a phrase be whole words?** The spec asks for every occurrence, so it needn't be: "good
  faith" is also listed in "good faithful". That also suits languages written without spaces.
- **Does a phrase go on over a line break?** It does, since letters are wrapped wherever the line
  ends. A space in a phrase matches any run of white space, even a blank line. But a break is always
  a space, so 公共善 isn't found if it's wrapped, nor is a word that's hyphenated at a line's end.
- **What is the "order of phrase"?** It's taken to be the order in which the phrases were given,
  and not alphabetical order. Within a phrase, the files are also in the order given.
- **Is Turkish `ı` the same letter as `i`, when case is ignored?** Yes, since `I` is the capital of
  both, and an extra row is easier to notice than a missing one. So `I`, `İ`, `i` and `ı` are all
  alike, and "sınır" is also listed in "sinir".
- **May a match stop before its last letter's accent?** It may if Unicode has no composed form of
  that letter. So "cafe" isn't listed in "café", but Yoruba "ọkọ" is listed in "ọkọ̀", which is
  another word. Refusing that would also lose a Hindi or Arabic stem before its vowel sign.
- **Should a search skip invisible characters?** It doesn't. A soft hyphen, a zero-width space or a
  direction mark inside "good faith" keeps it from being listed, with no warning.
- **Should a file with NUL bytes be refused?** It isn't, if it's valid UTF-8. So English saved as
  UTF-16 without a byte-order mark is read without complaint, and no phrase is found in it.

## Rules that must always hold
1. Every occurrence of every phrase is listed once, even where it overlaps another, and nothing
   else is listed.
2. Occurrences come in order of phrase and then position, each with its own file and line.
3. The context on each side is the text that's really there, and is never wider than I asked.
4. No character is ever cut in two, and the phrase itself is never trimmed.
5. Each occurrence takes one line: line breaks are shown as spaces, and nothing in a file can
   garble my terminal.
6. I never get a concordance that silently leaves out one of my files.

## Other rules
- An occurrence's line is the one where it starts. LF, CR LF and CR each end a line, and each is
  shown as one space. The break that ends the last line isn't shown, nor is a byte-order mark that
  starts the file.
- Tabs, form feeds and Unicode's line separators are shown as spaces, but don't count as lines.
  Other control characters and direction marks are shown as U+FFFD, and are searched as that too.
- Files and phrases are put in Unicode's composed form (NFC), so the two encodings of `é` match
  each other. Accents and punctuation matter, except as the question on accents says.
- Ignoring case works in every alphabet, one letter for one: `ſ` matches `s`, but `ß` doesn't match
  `ss`. `H̱` matches `ẖ`, though Unicode has a composed form of only the small letter. Such a letter
  with a further accent, as in `J̣̌` and `ǰ̣`, may not match its other case.
- A character is what a reader sees as one, such as a letter with its marks. If a match begins or
  ends inside one, the brackets take in all of it, so two matches in one character look the same. A
  window may end in the middle of a word.
- White space and byte-order marks around a phrase are ignored. A blank `--phrase` is refused, and
  a blank line in a list is skipped.
- Phrases that would match the same text are listed once, under the first spelling. A file that's
  named twice, by any path, is searched once, under the first name.
- A phrase that never occurs still gets its heading, with 0 occurrences.
- If any file can't be read or isn't UTF-8, each such file is named, and no concordance is printed.
- Output is long if it wouldn't fit on the terminal along with a prompt, counting lines that wrap.
  Output to a file or a pipe is never paged.
