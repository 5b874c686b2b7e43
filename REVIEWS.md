# Reviews

## 2027-01-08, at 70ca08f
Two small bugs, both in handling files. I found no wrong repair, verdict, price or picture.

### What I tried
- 400 random recipes of up to 5 by 5, at every `--max-price`, against a search of the repairs. Each kept its
  frame and its one answer, was cut no further than it had to be, and was made again by its first line.
- 600 random frames and 6,000 pupils' answers against a solver and a marker of my own, with many ties, free
  squares and prices of 2^63 - 1. I measured the poles and braces of each key, and of a pupil's page for each.
- Nine pages in Chromium, with long prices, 13 groups, a long answer and a right-to-left name.
- Bad options, odd names and encodings, links, pipes, a full output, the program's own output as input, and
  files that were cut short, joined, or changed during a run.
- `new --max-price` and `solve` at 1000 by 1000, 1 by 600,000 and 300,000 by 2, a class of 100,000, and pictures
  of 200 by 200. Each took under a second. Running out of memory exits 102.

### Bugs
Here shed.txt is the puzzle in README.md.

1. **A picture is saved over its own puzzle file, if that file changes during the run.** It takes a mistyped
   `-o` and an edit while the program waits, as it does when the answers are being typed in.

       cp shed.txt p.txt
       { sleep 1; echo '# Year 8' >> p.txt; echo 'Al: B3'; } | scaffold feedback p.txt - Al -o p.txt

   It should exit 2 and keep p.txt, as it does without the edit, since NOTES.md says that a picture is never
   saved over the file of its puzzle. It exits 0, and p.txt now holds the SVG, so the puzzle is lost.

2. **Joining answer files that begin with a byte-order mark changes a pupil's name, invisibly.** Some Windows
   editors write that mark, and each file works by itself.

       printf '\357\273\277Al: B3 C3\r\n' > al.txt
       printf '\357\273\277Bo: B3\r\n' > bo.txt
       cat al.txt bo.txt | scaffold feedback shed.txt - Bo
       cat al.txt al.txt | scaffold mark shed.txt -

   The first should draw Bo's page. It exits 2 with `the answers have no pupil called "Bo"`. The second should
   exit 2 for a repeated name, as the marking ticket asks. It marks Al twice, and says `2 of 2 right.`

### For the owner to decide
- **A price that already fits can be lowered** (the open question in NOTES.md). With `--seed 7 --max-price 6`,
  E6 goes from 6 to 5, to keep one cheapest repair. That happens in 115 of the default puzzles for seeds 0 to 199.
- **`--max-price 2` can give the answer away.** With `--seed 7`, the only squares that cost 1 are the repair's three.
- **`-o` replaces other work without asking.** `new -o` replaces a hand-written puzzle, and `key shed.txt -o class.txt`
  replaces the answers. `grep -v '#' p.txt | scaffold key - -o p.txt` replaces a puzzle that has a comment,
  since what was read is no longer an exact copy.
- **A damaged puzzle is solved as a different one.** The first four lines of `new --seed 7` get a repair for 27,
  and two puzzles in one file are solved as one tall frame. Nothing warns, though the comment says `--rows 6`.
- **Answers in an older encoding lose their accents.** In Latin-1, `feedback` can't find Zoë, and a class with both
  Zoë and Zoé is refused for a repeated name. Neither message mentions the encoding.
- **With more than eight groups, a pupil's page can draw a loose square as square.** The key warns of that, but the
  pupil's page doesn't. Try `Al:` on a 9 by 9 frame with braces down its diagonal.
- **`mark` prints a name's control characters as they are,** so a name with ESC `[2J` in it would clear the
  teacher's terminal.

## 2027-01-08, at 463ef04
A second look at the same code, where the review above didn't go. One small new bug, in the layout of a pupil's
page. I found no wrong repair, verdict or price. The two bugs above haven't been fixed yet.

### What I tried
- 600 puzzles of up to 40 by 40 from the first version (9191e70), with extreme seeds and options. Their first lines
  made the same files, with the same answers, in two later versions and in today's build and release. The key's
  repair was marked right in each, with and without `--max-price`.
- Saves that hit a size limit, were killed, or ran eight at once, and saves to named pipes, descriptors, dangling links
  and odd file names. Each left the old file or the whole new one.
- Odd ways to write numbers and options, names that look like options or markup, UTF-16, and pupils' likely slips.
- Pages in Chromium: printed to PDF, in gray, and measured for text that leaves the page. The usual pages print on
  one A4 sheet. On US Letter they take two, and so does a key that has grown longer.
- A class of 30 at 1000 by 1000, answers that name about 160,000 squares, very long names and words, and a staircase
  of braces at 2000 by 2000. None took over a second or so.

### Bugs
Here shed.txt is the puzzle in README.md.

1. **A long name in capitals pushes the line of marking off a pupil's page.** It takes about 65 characters, as when
   a team hands in one answer.

       team='MOHAMMED AHMED, HANNAH MORGAN, GEORGE WOODWARD AND GEMMA CHAMBERS'
       echo "$team: B3 C3" | scaffold feedback shed.txt - "$team" -o team.svg

   The page should show the whole line, ending in `right, for 3.` The marking ticket says that the page has that
   line, and NOTES.md says that a very long one is set smaller. In Chromium, with Liberation Sans standing in for
   Helvetica, it's cut off by the page's right edge at `right, f`, and the next line is `3.` The exit code is 0.

### For the owner to decide
- **The worksheet never shows how to name a square.** It speaks of "its row (a number)" before "its column (a letter)",
  so a pupil may well write `3B`. As the ticket asks, one such word stops the whole class from being marked.
- **A line that begins with `#` vanishes, even if it wasn't meant as a comment.** With `#` for a blocked square, as in a
  crossword, the rows `/ / 4`, `# \ 2` and `3 1 2` are solved as a frame of two rows, and the answer says to brace B2,
  which has a brace. `#1 Al: B3 C3` is left out of the marking and the tally. Neither gets a warning.
- **Spaces inside a name have to match exactly.** `Al Li` with one space and with two are marked as two pupils. If the
  answers have a no-break space there, as pasted text may, `feedback` can't find `Al Li`.
- **A worksheet doesn't say which puzzle it is.** After `scaffold new | scaffold sheet - -o sheet.svg` the seed is
  gone, and the puzzle has to be retyped from the picture to get its key.
- **`cat shed.txt | scaffold mark - /dev/stdin` says `0 of 0 right.`** and exits 0, where `mark - -` is refused.
