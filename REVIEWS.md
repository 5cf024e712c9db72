# Reviews

## 2027-01-09, after `--one-sided`
One small bug, in reading a drawing. No maze that was offered was unsolvable, too easy or misprinted.

### Bug: a sketch whose lines end in CR alone is ignored, with no warning
Save README.md's 5x3 drawing as drawn.txt, and run:

    paper-maze 5x3 --left 2 --walls drawn.txt --sketch | tr '\n' '\r' > walls.txt
    paper-maze 5x3 --left 2 --walls walls.txt --seed 1

- **Right answer:** a maze with the drawn walls and S in the top left square (rule 6 in NOTES.md), or
  exit 2. The same drawing without the sketch's opening comments does get exit 2.
- **What it did:** exited with 0 and saved a maze that ignores the drawing. S is in the second column,
  and the drawn wall below the corner is gone.
- Few editors still save such files. LF and CR LF both work.

### For the owner to decide
The first four are gaps that README.md or NOTES.md admits.
1. **Two runs at once can mismatch the files.** `5x7 --left 2 --seed 5` and `6x7 --left 2 --seed 5`,
   started together in one folder, left one's maze beside the other's solution 113 times in 500. Both
   exited with 0, and the two files have the same number in their titles.
2. **A kill while replacing a number can lose the earlier maze.** Of 600 kills at a random moment of
   a small run, 342 left a solution and no maze. None left a mismatched pair. A hidden temporary file
   can stay behind.
3. **"Found no maze" when there is one, even with no walls drawn.** `5x3 --left 2`, with only an S in
   the middle of the right column and a G in the top left, was refused for all 50 numbers tried. The
   message suggests fewer walls, but adding walls around S and the square to its left, as one room,
   gets a 9-move maze. Also, 3 of 20 finished 32x32 mazes were refused after a twentieth of their
   walls were rubbed out. No 10x12 one was.
4. **"No room for a door" when there's a maze.** `OPEN_BACK` in test/play_printed.py makes one with
   `5x2 --left 1 --left 2`. With its G rubbed out, it exits with 2 and that message.
5. **`--walls a.txt --walls b.txt` drops a.txt with no warning.** Someone who drew each side in its
   own file would lose one. The crease options add up when they're repeated.
6. **Giving up took 5 seconds, where README.md says about three at most.** That was 32x32 with four
   creases, `--moves 20-20`, and 95% of the back's border drawn. NOTES.md's ten seconds held in 854
   large runs.

### What was tried
- About 5,300 random designs up to 32x32: blank, with random walls, with only S and G, and finished
  mazes with walls rubbed out, with and without `--folds` and `--moves`. None panicked, and no drawing
  that was a fitting maze already was refused.
- The 3,400 mazes from those were solved again by a separate model of folded paper, for the fewest
  moves and folds, the need for each crease, and the drawn walls. With `--one-sided`, on 1 to 7 cores,
  each had the same terminal output and solution. 2,800 also went through test/play_printed.py's
  checks of the ink, on two sides and on one.
- Drawings that were piped back in, linked, doubled, cut short, empty, in UTF-16, or for another grid.
- Each PDF as a link, a folder or a pipe, a write that fails partway, odd `--out` folders, a full or
  closed output, and the edges of each option's values.
- The PDF files' offsets and lengths, and that the text fits the page, for one large maze. There was
  no PDF viewer or printer to try.
