# Notes

## Open questions about the spec
None.

## Rules that must always hold
1. The solution that comes with a maze takes me from the start to the goal, and never through a
   wall. Each of its pictures shows the paper as I hold it then, and the path that I trace.
2. I can't solve a maze while it lies flat, or while I leave any one of its creases unused.
3. I'm never asked to make or open a fold that hides or moves the square that I'm on.
4. A folded view shows what I'd see on real paper, square by square, with its walls mirrored.
5. The two printed sides line up, so that the paper in my hands is the maze that was checked. With
   `--one-sided`, that holds once I've folded the piece in half, for the doors on that fold too.
6. Every wall in a drawing that I give is in the maze, where I drew it, and so are my S and G, or
   else the run is refused.
7. A maze's number makes the same maze from the same options, in every version and on any number of
   cores.
8. I can't win a maze that was made with `--folds N` in fewer than N folds, however I play, and its
   printed solution makes exactly N.
9. A maze that was made with `--moves LOW-HIGH` has no solution with fewer than LOW moves, and its
   printed one has at most HIGH.
10. `--one-sided` changes only the maze's PDF and the message that says what was saved. The terminal
    shows the same maze, and the solution's PDF has the same bytes.
11. A maze is never left beside another's solution, however many runs save in its folder at once.

## Other rules that a user would notice

### Folding and winning
- A flap always folds toward the player, from the edge that its option names.
- A fold has to leave some of the paper under it showing. A crease that was lifted along with a
  wider flap from the same edge can't be folded until that flap is opened.
- The start and the goal are on the front, and reaching the goal wins even while the sheet is folded.

### Which maze is offered
- A run offers the first of these that fits its options, and never a near miss:
  1. The first search's maze. That search ignores `--folds` and `--moves`, and gives up after 10,000
     tries. If it carves nothing, a drawing that has S and G and is a maze already takes its place.
  2. The second search's maze. That search aims at `--folds` and `--moves`, or at `--moves 1-9999` if
     neither was given, and stops after a fixed amount of work. Without `--folds`, it folds each
     crease once, and only tries up to three more folds if that fails.
  3. The drawing as it is.
- Each search finds up to 24 mazes, and keeps the one whose route has the most forks.
- Neither search is made if the drawn walls leave a flap no room for a door, or keep S from G by
  themselves. With no room for a door, a drawing that isn't a maze already exits with 2, whatever
  `--folds` and `--moves` say. Any other run that finds no maze exits with 1, and names whichever of
  those two options it was given.
- With `--folds`, a route that's as short as the printed solution may make more folds.

### Options and drawings
- The values of `--folds` and `--moves` are written in digits alone, with no sign or space.
- Repeated creases add up, but the same one can't be given twice. A second `--walls` exits with 2,
  even for the same file. Any other repeated option takes its last value.
- `--sketch` reads the options and the drawing as any run does, and refuses the same mistakes in them.
  Beyond that, it ignores `--folds`, `--moves` and `--one-sided`.
- A drawing's lines may end in LF, CR LF or CR, in any mix. CRs just before an LF are part of that one
  ending, and any other CR ends a line, also in the line numbers of messages.
- A drawing with no FRONT or BACK line, even an empty one, exits with 2.
- A gap in a drawing may become a wall: only walls, S and G are kept. The front always has a full
  border.

### The pages
- Creases are lettered A to D in the order left, right, top, bottom, and narrowest first.
- The solution's pictures show each crease where it lies on the flat sheet, even under a flap. One
  that a wider flap has lifted is left out.
- A crease's letter in a solution is at least 6 points. On a grid of over 16 columns, or over 14 rows
  (13 on letter paper), it's 6.6, and sits just off the paper as that's folded, in line with its crease.
  That's at the top or left for a crease on an even grid line, and otherwise at the bottom or right.
- With `--one-sided`, the two halves together fit in the space that a two-sided grid may take, with
  squares as large as that allows, up to the same 64 points. The back is to the right of the front,
  unless it gets larger squares below. There it's upside down from the one in the terminal, so that
  it lands behind the front, but its letters are upright.
- On a one-sided page, each half's walls stop at the line where they're joined, and the back's border
  is no thicker than the front's. A pale hairline shows where to cut wherever the back has no border.

### Saving
- A new maze gets a number that no maze or solution in its folder has when the run begins. A `--seed`
  that's in the folder already replaces both of its files.
- A run writes both files, and then waits for its turn to put them in place. It waits as long as that
  takes, but never for a run that was killed. So runs that save one number at once all succeed. If a
  run can't write either file, or can't lock .paper-maze.lock, which any user may write, it replaces
  nothing and exits with 3. A kill or a disk fault at the last moment can leave a solution with no maze.
- `--walls` and `--out` may be links, but a link inside the `--out` folder can't lead out of it. A
  PDF file that's a link isn't replaced, and nothing is saved in /dev, apart from /dev/shm.
