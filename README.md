# Folding paper mazes

`paper-maze` makes printable mazes that you solve by folding the paper as well as tracing it. No
path on the front leads from S to G. Fold a flap over, and the passages on its back form a bridge.

    stet build -o tmp/paper-maze
    tmp/paper-maze 10x12 --left 3 --top 3 --seed 5

That's a grid of 10 columns and 12 rows, with creases 3 squares from the left and from the top. It
shows both sides in the terminal, and saves two files:

- **maze-5.pdf** has the two sides and the rules. Print it on one sheet, flipping on the long edge,
  and cut along the border.
- **solution-5.pdf** has a picture of the folded sheet and directions for each step.

Leave out `--seed` for a new maze. A grid can be up to 32x32, with one to four creases from
`--left`, `--right`, `--top` and `--bottom`, each less than halfway in. `--paper letter` replaces
A4, and `--out FOLDER` says where to save.

## Drawing your own walls

    tmp/paper-maze 5x3 --left 2 --sketch > walls.txt

Type walls over the spaces, and an S and a G if you like. The back is shown turned over, as it's
printed, and you can leave out a side that has nothing on it. Dots are creases.

    FRONT
    +   +   +   +   +   +
      S     :   |
    +---+---+   +   +   +
            :
    +   +   +   +   +   +
            :
    +   +   +   +   +   +

Then make a maze around them:

    tmp/paper-maze 5x3 --left 2 --walls walls.txt

It exits with 1 if it finds no maze, 2 for a mistake in the options or the drawing, and 3 if it
can't save. A 32x32 maze with four creases takes 10 to 40 ms on four cores, and about 4 MB. Crowded
creases take longer, and giving up on a large maze can take a second or two. `STET_CORES=1` keeps it
to one core, and a number makes the same maze on any number of them.

To time a stack of mazes, run `PROGRAM=tmp/paper-maze test/stack.py`.

## How to play
Fold a flap over whenever the square that you're on is neither lifted nor covered. Step on and off
it through the doors in its edge, unless there's a wall on the other side. One flap may go over
another. Open the last one first, and never while you're on it.

## What's proved, and what's tested
**Checked for every maze, by a check that's proved** (src/maze.stet and src/evidence.stet): its
route follows the rules from the start to the goal, and no way of playing, however long, wins
without using every crease. So it can't be solved flat.

**Proved:**
- Folding or opening a flap leaves your square showing and in its place. A step never crosses a
  wall or leaves the paper, and no fair move is refused (src/puzzle.stet).
- Each view that the vector code folds (src/view.stet) equals the plain square-by-square version
  (src/folding.stet), mirrored walls included, for any sheet and any sequence of folds.

**Only tested:**
- The plain version agrees with a model of real paper, folded in piles, and a goal under a flap
  doesn't count as reached.
- The search finds a shortest route, and the generator finds mazes.
- The fast builder, search and wall drawing give just what their plain versions in the tests give.
  Several cores give the same maze as one, and 80 sample runs print and save the same bytes as
  before the program was tuned (test/stack.py).
- A drawing that's given up on at once, because its walls keep S from G, has no maze.
- Your drawing is read correctly. That its walls are kept is also checked at run time.
- The printed sides line up, and the written directions solve them. test/play_printed.py, which
  needs Python 3, plays mazes from the ink in the PDF files. The solution's pictures were only
  checked by eye.
