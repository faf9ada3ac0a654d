# Reviews
Both bugs below have been mended since. So have three of the owner's cases: curly apostrophes, a
footnote's number, and a comma after a phrase's word. README.md says what holds today.

## 2027-01-07, at 1f4e337
One bug, about time and memory. I found no wrong answer and no panic.

### Bug: a table of abbreviations makes a long list of phrases take minutes and 12 GB
This makes 32 MB of text, 2,000 phrases such as "the cspelior", and two tables. Each gives a phrase's
second word one abbreviation, like `Majesty: Mty`. They have three letters in `short`, and four in
`long`.

    import random
    r = random.Random(1)
    words = ["".join(r.choices("abcdefgilmnoprsuw", k=8)) for _ in range(20000)]
    with open("letters.txt", "w") as f:
        for _ in range(400000):
            print("the", *r.choices(words, k=7), "of them and", file=f)
    with open("list", "w") as f, open("short", "w") as s, open("long", "w") as l:
        for w in words[:2000]:
            print("the", w, file=f)
            print(f"{w}: {w[0]}{w[-2:]}", file=s)
            print(f"{w}: {w[0]}{w[-3:]}", file=l)

| Command | Time | Memory |
|-|-|-|
| `tmp/main -s long -f list letters.txt > out` | 0.9 s | 84 MB |
| `tmp/main -s short -f list letters.txt > out` | 119 s | 12 GB |

**The right answer** is that the second takes about a second too. The two print the same 43,968
lines, and abbreviations are an ordinary thing to put in a table for old letters. README.md's slow
cases don't cover it: each phrase has its own longest word, which is rare, and has just one spelling.
The cost grows with the list. 200 phrases take 8 s and 1.3 GB, and 1,000 take 55 s and 6 GB.

### For the owner to decide
README.md or NOTES.md allows each of these. I tried them, and they can make a count wrong without a
warning.
- `--join-hyphens` doesn't join a line that ends in a soft hyphen (U+00AD), which text from a PDF or
  OCR may have. "the com", a soft hyphen, a line break and "mon good" give 0 for "the common good".
  Nor does it join after `=`, `⸗` or U+2011.
- It joins whatever comes next. "Anglo-" and "Saxon" become "AngloSaxon", "pre-" and "and" become
  "preand", and "COM-" before a form feed and "Page 2" becomes "COMPage 2".
- Punctuation and ligatures have to be the same. "king's" isn't found in "king’s", or "first" in
  "ﬁrst". With `good: goode`, "the common good," isn't found in "ye common goode,", even with
  `the: ye`, since the comma is part of the phrase's word.
- 公共善 isn't found if it's wrapped over two lines.
- "ọkọ" is listed in "ọkọ̀", and with `-i`, "sınır" is listed in "sinir". These are different words.
- `-i` can lose a row. "FATH" is listed in "FATH̱" without it, but not with it. And `ǰ̣` doesn't
  match `J̣̌`.
- A UTF-16 file with no NUL byte, such as just "добро", is searched and gives 0.

Two of the slow cases that README.md names could be felt. 300 phrases whose longest word is "them",
with `them: theym`, take 10 s and 1 GB on the text above. A run of 10,000 flags takes 21 s to search
for that flag.

### What I tried
- About 40,000 random runs against a separate model in Python, with every option, tables, broken
  words, invisible characters and each kind of line ending. The whole output agreed.
- About 15,000 runs on jamo, Indic clusters, emoji and stacked accents. None failed, and with
  `--join-hyphens`, breaking words changed no count, tally or context.
- Every code point in a window, and widths against the C library's `wcwidth`. They differ by a column
  for 146 rare signs, such as U+0600.
- Links, pipes, the same file or content twice, a file cut short or replaced during a run, names with
  escapes or bad UTF-8, a full disk, and the program's own output as input.
- On a terminal: `less` and `more`, quitting early, Ctrl-C, a missing or failing pager, and output
  that just fits.
- 50,000 files, 100,000 phrases, a phrase of 100,000 words, and the largest width.

## 2027-01-07, a second review, at af0abf2
One more bug, also about time and memory. I found no wrong answer and no panic. The code hasn't
changed since the review above, so its bug is still open.

### Bug: repeated lines in a table make a search take minutes and 18 GB
This makes 29 MB of text, 300 phrases of three words, and a table with a line for each old spelling
that's met in the first 30,000 words. That's what a user gets by comparing some letters with a
modern edition. Each word has just one spelling, but the line for the commonest comes 907 times.

    import random
    r = random.Random(1)
    words = ["".join(r.choices("abcdefgilmnoprsuw", k=r.randint(3, 9))) for _ in range(20000)]
    text = r.choices(words, [1 / rank for rank in range(1, 20001)], k=4000000)
    old = [w + "e" if r.random() < 0.3 else w for w in text]
    with open("letters.txt", "w") as f:
        for i in range(0, len(old), 10):
            print(*old[i:i + 10], file=f)
    with open("table", "w") as f:
        for w, seen in zip(text[:30000], old):
            if seen != w:
                print(f"{w}: {seen}", file=f)
    with open("list", "w") as f:
        for i in r.sample(range(len(text) - 3), 300):
            print(*text[i:i + 3], file=f)

Then run `sort -u table > unique`, which leaves 2,970 of its 8,912 lines.

| Command | Time | Memory |
|-|-|-|
| `tmp/main -s unique -f list letters.txt > out` | 3.4 s | 248 MB |
| `tmp/main -s table -f list letters.txt > out` | 104 s | 18 GB |

**The right answer** is that the second takes a few seconds too. The two tables say the same thing,
and give the same 5,409 lines. README.md allows several lines for a word, and its slow cases don't
cover this: no word has a second spelling, and at most 44 phrases have the same longest word. It
isn't the bug above, since no spelling is shorter than its word. The first 50 phrases alone take
23 s and 3.5 GB, against 1.2 s with `unique`. A release is about as slow, at 91 s.

### For the owner to decide
The rules allow each of these, but they can make a count short without a warning.
- A table with any other separator than `,` is accepted, and the rest of the line is one spelling.
  With `the: ye; þe`, `the: ye þe` or `the: ye，þe`, "the king" isn't found in "ye king". Nor is it
  with `the: ye # old` or `the: "ye"`.
- Without `-i`, `the: ye` doesn't help at the start of a sentence. "The king" isn't found in "Ye
  king".
- A footnote's number is part of a word, so with `--whole-words`, "good faith" isn't found in "good
  faith¹".
- README.md's line `well-being: wellbeing` only finds the bare word. "well-being" is listed in
  "well-beings", but not if that's broken at its hyphen. The phrase "well-being's" needs its own line.
- `--join-hyphens` doesn't join a word if the next line begins with a quotation mark or repeats the
  hyphen, as in some old print. It joins nothing if lines end in CR CR LF or in U+2028. CR CR LF also
  counts as two lines, and with U+2028 every row is on line 1.
- Words that have only a zero-width space between them run together, so "good faith" isn't found.

### What I tried
- A release, which is what README.md says to build, against `tmp/main` on links, pipes and odd names.
- The command line: joined and repeated options, phrases and files that begin with a dash, odd
  widths, empty lists and tables, folders, and links that loop or lead nowhere.
- A file, a reader and a pager that each stall for 130 s, pipes that don't block, a pipe that gives a
  byte at a time, and closed standard streams.
- `less` in tmux: Ctrl-Z and `fg`, starting in the background, resizing, a file or a list from
  standard input, and SIGTERM.
- Every assigned character of Unicode 14 as a phrase, against itself and its decomposed form, and
  every pair of kinds of white space. With `-i`, every small letter against its capital under each
  accent from U+0300 to U+036F, and polytonic Greek. A few letters with two accents, such as `ẖ̂`,
  don't match their capitals, as NOTES.md warns.
- Megabytes of Chinese, Korean, Devanagari, Thai, Khmer, Tibetan, pointed Arabic and emoji with no
  spaces, long runs of marks, and lists of 100,000 phrases in four scripts.
- A 4.4 GB file with a broken word at its end. The row and its line were right, in 70 s and 8.5 GB.
