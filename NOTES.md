# Notes

## Open questions about the spec
- **What does the width count?** The spec doesn't say. It counts columns on the screen, since that
  is what lines the phrases up. So `é` takes 1 and `善` takes 2, whatever their size in bytes.
- **Must a phrase be whole words?** The spec asks for every occurrence, so it needn't be: "good
  faith" is also listed in "good faithful". That also suits languages written without spaces.
- **Does a phrase go on over a line break?** It does, since letters are wrapped wherever the line
  ends. A space in a phrase matches any run of white space, even a blank line.
- **What is the "order of phrase"?** It's taken to be the order in which the phrases were given,
  and not alphabetical order. Within a phrase, the files are also in the order given.

## Rules that must always hold
1. Every occurrence of every phrase is listed once, even where it overlaps another, and nothing
   else is listed.
2. Occurrences come in order of phrase and then position, each with its own file and line.
3. The context on each side is the text that's really there, and is never wider than I asked.
4. No character is ever cut in two, and the phrase itself is never trimmed.
5. Each occurrence takes one line: line breaks are shown as spaces, and nothing in a file can
   garble my terminal.
6. I never get a concordance that silently leaves out one of my files.
