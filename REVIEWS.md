# Reviews

## 2027-01-07, at 1f4e337
One bug, about time and memory. I found no wrong answer and no panic.

### Bug: a table of abbreviations makes a long list of phrases take minutes and 12 GB
This makes 32 MB of text, 2,000 phrases such as "the cspelior", and two tables. Each gives a phrase's
second word one abbreviation, like `Majesty: Mty`. They have three letters in `short`, and four in
`long`.

    import random
    r = random.Random(1)
    words = ["".join(r.choices("abcdefgilmnoprsuw", k=8)) for _ in range(20000)]
    with open("letters.txt", "w") as f:
        for _ in range(400000):
            print("the", *r.choices(words, k=7), "of them and", file=f)
    with open("list", "w") as f, open("short", "w") as s, open("long", "w") as l:
        for w in words[:2000]:
            print("the", w, file=f)
            print(f"{w}: {w[0]}{w[-2:]}", file=s)
            print(f"{w}: {w[0]}{w[-3:]}", file=l)

| Command | Time | Memory |
|-|-|-|
| `tmp/main -s long -f list letters.txt > out` | 0.9 s | 84 MB |
| `tmp/main -s short -f list letters.txt > out` | 119 s | 12 GB |

**The right answer** is that the second takes about a second too. The two print the same 43,968
lines, and abbreviations are an ordinary thing to put in a table for old letters. README.md's slow
cases don't cover it: each phrase has its own longest word, which is rare, and has just one spelling.
The cost grows with the list. 200 phrases take 8 s and 1.3 GB, and 1,000 take 55 s and 6 GB.

### For the owner to decide
README.md or NOTES.md allows each of these. I tried them, and they can make a count wrong without a
warning.
- `--join-hyphens` doesn't join a line that ends in a soft hyphen (U+00AD), which text from a PDF or
  OCR may have. "the com", a soft hyphen, a line break and "mon good" give 0 for "the common good".
  Nor does it join after `=`, `⸗` or U+2011.
- It joins whatever comes next. "Anglo-" and "Saxon" become "AngloSaxon", "pre-" and "and" become
  "preand", and "COM-" before a form feed and "Page 2" becomes "COMPage 2".
- Punctuation and ligatures have to be the same. "king's" isn't found in "king’s", or "first" in
  "ﬁrst". With `good: goode`, "the common good," isn't found in "ye common goode,", even with
  `the: ye`, since the comma is part of the phrase's word.
- 公共善 isn't found if it's wrapped over two lines.
- "ọkọ" is listed in "ọkọ̀", and with `-i`, "sınır" is listed in "sinir". These are different words.
- `-i` can lose a row. "FATH" is listed in "FATH̱" without it, but not with it. And `ǰ̣` doesn't
  match `J̣̌`.
- A UTF-16 file with no NUL byte, such as just "добро", is searched and gives 0.

Two of the slow cases that README.md names could be felt. 300 phrases whose longest word is "them",
with `them: theym`, take 10 s and 1 GB on the text above. A run of 10,000 flags takes 21 s to search
for that flag.

### What I tried
- About 40,000 random runs against a separate model in Python, with every option, tables, broken
  words, invisible characters and each kind of line ending. The whole output agreed.
- About 15,000 runs on jamo, Indic clusters, emoji and stacked accents. None failed, and with
  `--join-hyphens`, breaking words changed no count, tally or context.
- Every code point in a window, and widths against the C library's `wcwidth`. They differ by a column
  for 146 rare signs, such as U+0600.
- Links, pipes, the same file or content twice, a file cut short or replaced during a run, names with
  escapes or bad UTF-8, a full disk, and the program's own output as input.
- On a terminal: `less` and `more`, quitting early, Ctrl-C, a missing or failing pager, and output
  that just fits.
- 50,000 files, 100,000 phrases, a phrase of 100,000 words, and the largest width.
