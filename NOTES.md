# Notes

## Open questions about the spec
None.

## Rules that must always hold
1. The solution that comes with a maze takes me from the start to the goal, and never through a
   wall. Each of its pictures shows the paper as I hold it then, and the path that I trace.
2. I can't solve a maze while it lies flat, or while I leave any one of its creases unused.
3. I'm never asked to make or open a fold that hides or moves the square that I'm on.
4. A folded view shows what I'd see on real paper, square by square, with its walls mirrored.
5. The two printed sides line up, so that the paper in my hands is the maze that was checked. With
   `--one-sided`, that holds once I've folded the piece in half, for the doors on that fold too.
6. Every wall in a drawing that I give is in the maze, where I drew it, and so are my S and G, or
   else the run is refused.
7. A maze's number makes the same maze from the same options, in every version and on any number of
   cores.
8. I can't win a maze that was made with `--folds N` in fewer than N folds, however I play, and its
   printed solution makes exactly N.
9. A maze that was made with `--moves LOW-HIGH` has no solution with fewer than LOW moves, and its
   printed one has at most HIGH.
10. `--one-sided` changes only the maze's PDF and the message that says what was saved. The terminal
    shows the same maze, and the solution's PDF has the same bytes.
11. A maze is never left beside another's solution, however many runs save in its folder at once.

## Other rules that a user would notice
- A side has 2 to 32 squares, and a maze has 1 to 4 creases.
- One fold may go on top of another. The last is opened first, even where two flaps lie side by side.
- A flap always folds toward the player, from the edge that its option names.
- A fold has to leave some of the paper under it showing. A crease that was lifted along with a
  wider flap from the same edge can't be folded until that flap is opened.
- Reaching the goal wins even while the sheet is folded. The start and the goal are on the front.
- Creases are lettered A to D in the order left, right, top, bottom, and narrowest first.
- The solution has the fewest moves, where a step, a fold and an opening each count as one.
- The solution's pictures show each crease where it lies on the flat sheet, even under a flap. One
  that a wider flap has lifted is left out.
- A crease's letter in a solution is at least 6 points. On a grid of over 16 columns, or over 14 rows
  (13 on letter paper), it's 6.6, and sits just off the paper as that's folded, in line with its crease.
  That's at the top or left for a crease on an even grid line, and otherwise at the bottom or right.
  S, G and the letters in the maze's own PDF still shrink with the squares.
- Of up to 24 good mazes, the one whose route has the most forks is offered.
- The first search gives up after 10,000 tries. It only carves mazes in which every flap has a door.
  If it carves none, a drawing that has S and G and is a maze already is offered as it is. Any other
  drawing that leaves no room for a door is refused. If the drawn walls alone keep S from G, it says
  "found no maze" without trying.
- With `--folds` or `--moves`, the first search's maze is offered if it fits. If not, a second search
  looks for another, and last a drawing that's a maze already is offered as it is, if that fits. A
  near miss is never offered.
- Without them, a run whose first search finds nothing gives just the maze that `--moves 1-9999` gives
  for its number. If there's none, its message names neither option. Runs with other values of those
  options aren't offered that maze first, even where it fits.
- The second search stops after a fixed amount of work, and not by the clock. With the first, that
  takes ten seconds at most. So "found no maze" doesn't mean that none exists.
- Of up to 24 mazes that the second search finds, the one with the most forks is offered. With
  `--moves` alone, it folds each crease once, and only tries up to three more folds if that fails.
- With `--folds`, the printed solution is one of the shortest that makes just that many folds. An
  equally short one may make more.
- A drawing that leaves a flap no room for a door, is a maze anyway, and doesn't fit `--folds` or
  `--moves` exits with 1 and names them. It's "no room for a door", with 2, just where a run without
  them would say so.
- The values of `--folds` and `--moves` are written in digits alone, with no sign or space.
- A drawing may mix its line endings. CRs just before an LF are part of that one ending, and any other
  CR ends a line, also in the line numbers of messages.
- A drawing with no FRONT or BACK line, even an empty one, exits with 2, also with `--sketch`.
- A second `--walls` exits with 2, even for the same file or with `--sketch`. Repeated creases add up,
  and any other repeated option takes its last value.
- A gap in a drawing may become a wall: only walls, S and G are kept. The front always has a full
  border.
- With `--one-sided`, the two halves together fit in the space that a two-sided grid may take, with
  squares as large as that allows, up to the same 64 points. The two ways to join them are compared
  after that limit, so a grid that reaches it both ways has its back on the right.
- A back that's below the front is printed upside down from the one in the terminal, so that it
  lands behind the front. Its letters are upright on the page.
- On a one-sided page, each half's walls stop at the line where they're joined, and the back's border
  is no thicker than the front's. A pale hairline shows where to cut wherever the back has no border.
- A new maze gets a number that no maze or solution in its folder has when the run begins.
- Giving `--seed` a number that's in the folder already replaces both of its files. If either can't
  be written, both stay as they were, and the command exits with 3. A kill or a disk fault at the
  last moment can leave a solution with no maze.
- Of runs that save the same number in one folder at once, all succeed, and the pair of the last to
  save stays. A run waits for its turn as long as it takes, but never for one that was killed.
- Any user may write .paper-maze.lock, so that several can share a folder. A run that can't lock it,
  as on a disk that has no locks, replaces nothing and exits with 3.
- `--walls` and `--out` may be links, but a link inside the `--out` folder can't lead out of it. A
  PDF file that's a link isn't replaced.
- The files can't be saved in /dev, apart from /dev/shm.
