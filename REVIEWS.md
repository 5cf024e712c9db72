# Reviews

## 2027-01-09, after `--one-sided`
One small bug, in reading a drawing. No maze that was offered was unsolvable, too easy or misprinted.

### Bug: a sketch whose lines end in CR alone is ignored, with no warning
Save README.md's 5x3 drawing as drawn.txt, and run:

    paper-maze 5x3 --left 2 --walls drawn.txt --sketch | tr '\n' '\r' > walls.txt
    paper-maze 5x3 --left 2 --walls walls.txt --seed 1

- **Right answer:** a maze with the drawn walls and S in the top left square (rule 6 in NOTES.md), or
  exit 2. The same drawing without the sketch's opening comments does get exit 2.
- **What it did:** exited with 0 and saved a maze that ignores the drawing. S is in the second column,
  and the drawn wall below the corner is gone.
- Few editors still save such files. LF and CR LF both work.

### For the owner to decide
The first four are gaps that README.md or NOTES.md admits.
1. **Two runs at once can mismatch the files.** `5x7 --left 2 --seed 5` and `6x7 --left 2 --seed 5`,
   started together in one folder, left one's maze beside the other's solution 113 times in 500. Both
   exited with 0, and the two files have the same number in their titles.
2. **A kill while replacing a number can lose the earlier maze.** Of 600 kills at a random moment of
   a small run, 342 left a solution and no maze. None left a mismatched pair. A hidden temporary file
   can stay behind.
3. **"Found no maze" when there is one, even with no walls drawn.** `5x3 --left 2`, with only an S in
   the middle of the right column and a G in the top left, was refused for all 50 numbers tried. The
   message suggests fewer walls, but adding walls around S and the square to its left, as one room,
   gets a 9-move maze. Also, 3 of 20 finished 32x32 mazes were refused after a twentieth of their
   walls were rubbed out. No 10x12 one was.
4. **"No room for a door" when there's a maze.** `OPEN_BACK` in test/play_printed.py makes one with
   `5x2 --left 1 --left 2`. With its G rubbed out, it exits with 2 and that message.
5. **`--walls a.txt --walls b.txt` drops a.txt with no warning.** Someone who drew each side in its
   own file would lose one. The crease options add up when they're repeated.
6. **Giving up took 5 seconds, where README.md says about three at most.** That was 32x32 with four
   creases, `--moves 20-20`, and 95% of the back's border drawn. NOTES.md's ten seconds held in 854
   large runs.

### What was tried
- About 5,300 random designs up to 32x32: blank, with random walls, with only S and G, and finished
  mazes with walls rubbed out, with and without `--folds` and `--moves`. None panicked, and no drawing
  that was a fitting maze already was refused.
- The 3,400 mazes from those were solved again by a separate model of folded paper, for the fewest
  moves and folds, the need for each crease, and the drawn walls. With `--one-sided`, on 1 to 7 cores,
  each had the same terminal output and solution. 2,800 also went through test/play_printed.py's
  checks of the ink, on two sides and on one.
- Drawings that were piped back in, linked, doubled, cut short, empty, in UTF-16, or for another grid.
- Each PDF as a link, a folder or a pipe, a write that fails partway, odd `--out` folders, a full or
  closed output, and the edges of each option's values.
- The PDF files' offsets and lengths, and that the text fits the page, for one large maze. There was
  no PDF viewer or printer to try.

## 2027-01-09, a second look at the same code
No new bug. The one above, with lines that end in CR alone, is still there.

### For the owner to decide
1. **"Found no maze" where `--moves 1-9999` finds one at once.** On `10x12 --left 1 --bottom 4`, draw
   one closed room on the front, around columns 5 to 8 and rows 3 to 6. Put S in row 3 and G in row
   6, both in column 7. That was refused for all 30 numbers tried, and made for all 30 with
   `--moves 1-9999`, which rules out nothing. The same happened to 14 of 600 random drawings of closed
   rooms. It's settled that a plain run gets no second search, but neither the message nor README.md
   gives this way around it.
2. **"Found no maze" with nothing drawn at all.** `10x3 --right 3 --right 4`, `3x9 --top 3 --bottom 2`
   and `5x7 --top 1 --top 2 --top 3` were each refused for 100 numbers out of 100. Each has a maze,
   which the program accepts if it's drawn in full. No blank grid of 8x8 or more was refused.
3. **Giving up took 7 seconds on one core, and 6 on four.** That was `32x32 --left 2 --left 3 --left 4
   --right 10 --folds 4 --seed 1`, with only a G in the top right square and four walls around it,
   which plainly has no maze. README.md says about three seconds at most. A search for slower cases
   found none near NOTES.md's ten.
4. **A finished drawing can fit no `--folds` at all.** If it can be won with 2 folds, but its shortest
   route makes 3, both `--folds 2` and `--folds 3` are refused. That's what the ticket for `--folds`
   asked, but README.md's account of the option doesn't say that the shortest route has to make N.

### What was tried
- Rule 7 in NOTES.md, against earlier builds. On 1,200 random designs, with and without drawings, the
  first finished version (a022663) gave the same exit code and maze. The last one before `--one-sided`
  (71b69b9) also gave the same messages and PDF bytes, with `--folds` or `--moves` on many of them.
- Nine pages were drawn by a throwaway renderer and looked at: fronts, backs, both one-sided joins and
  solutions, up to 32x32. Nothing was amiss, except that with `3x9 --left 1 --right 1 --top 3` the
  letter C lies on the line that's cut. The words weren't drawn, and there's still no real viewer.
- 283 mazes up to 12x12 that the builder wouldn't carve, made by changing walls while a separate model
  of paper still called them mazes, mostly toward more folds. Each was accepted, also with its own
  moves and, apart from item 4, its own folds. All passed test/play_printed.py's checks of the ink.
- 3,500 blank designs, with every choice of creases for 5x5, 6x6, 5x7 and 8x8. 1,600 with S and G in
  corners or side by side, all of which got a maze. Every `--folds`, and 24 exact `--moves`, on four
  designs. None panicked.
- Drawings with tabs, long dashes, no-break spaces, indents or Latin-1, which are all refused, and one
  from a pipe and one of 80 MB, which are read.
- 400 new mazes in one folder, eight at a time, with none lost. Replacing a private or hard-linked
  PDF, a working folder that's gone, and odd values of `STET_CORES`. Ctrl-C, SIGTERM and SIGHUP during
  a save do just what a kill does in item 2 of the review above.
