# Folding paper mazes

`paper-maze` makes printable mazes that you solve by folding the paper as well as tracing it. No
path on the front leads from S to G. Fold a flap over, and the passages on its back form a bridge.

    stet build -o tmp/paper-maze
    tmp/paper-maze 10x12 --left 3 --top 3 --seed 5

That's a grid of 10 columns and 12 rows, with creases 3 squares from the left and from the top. It
shows both sides in the terminal, and saves two files:

- **maze-5.pdf** has the two sides and the rules. Print it on one sheet, flipping on the long edge,
  and cut along the border.
- **solution-5.pdf** has a picture of the folded sheet and directions for each step.

Leave out `--seed` for a new maze. A grid can be up to 32x32, with one to four creases from
`--left`, `--right`, `--top` and `--bottom`, each less than halfway in. `--paper letter` replaces
A4, and `--out FOLDER` says where to save.

## Printing on one side
If your printer can't print on both sides, add `--one-sided`:

    tmp/paper-maze 10x12 --left 3 --top 3 --seed 5 --one-sided

The maze's PDF is then a single page, with the front and the back joined along an edge. Cut them out
as one piece, fold it in half with the ink outside, and glue it. Then crease it and play as usual.
Fold exactly where the halves meet, since the back may have doors on that edge. They only look open
once the front's border is folded away.

The back is to the right of the front, or below it if that gives larger squares. On A4, they're about
9 mm for 10x12, and 3 mm for 32x32. The maze and its solution are the same as without the option.
It works with all of the others, and `--sketch` ignores it.

## Choosing how hard it is
Each run ends by saying what it made, as in "The solution has 42 moves, with 3 folds." To ask for
something else, use either of these options, or both:

    tmp/paper-maze 8x8 --left 3 --folds 2 --moves 30-45

- `--folds N` makes a maze that can't be won with fewer than N folds, and whose printed solution has
  just N. Folding a flap again counts, and opening doesn't. N runs from the number of creases to 12,
  and the front page gives it.
- `--moves LOW-HIGH` makes one whose shortest solution has LOW to HIGH moves, from 1 to 9999. A
  step, a fold and an opening each count as one.

If the number's usual maze fits, you get that. Otherwise it looks for another, which mostly takes
well under a second. If it finds none, it exits with 1 and saves nothing, after about three seconds
at most. Each fold uses two squares along its flap's edge, so many folds need a large grid.

Both work with drawn walls, though a large drawing that's nearly full may get "found no maze" when
one exists. `--sketch` checks their values, and otherwise ignores them.

## Drawing your own walls

    tmp/paper-maze 5x3 --left 2 --sketch > walls.txt

Type walls over the spaces, and an S and a G if you like. The back is shown turned over, as it's
printed, and you can leave out a side that has nothing on it. Dots are creases.

    FRONT
    +   +   +   +   +   +
      S     :   |
    +---+---+   +   +   +
            :
    +   +   +   +   +   +
            :
    +   +   +   +   +   +

Then make a maze around them:

    tmp/paper-maze 5x3 --left 2 --walls walls.txt

A drawing that has S and G, and is a maze already, is never refused if it fits any `--folds` and
`--moves` that you gave. It may still gain walls.

It exits with 1 if it finds no maze, 2 for a mistake in the options or the drawing, and 3 if it
can't save. If it can't print, it exits with 101, or with 141 for a closed pipe, and any maze has
been saved by then.

A 32x32 maze with four creases takes 10 to 40 ms on four cores, and about 4 MB. Crowded
creases take longer, and giving up on a large maze can take a second or two. `STET_CORES=1` keeps it
to one core, and a number makes the same maze on any number of them.

To time a stack of mazes, run `PROGRAM=tmp/paper-maze test/stack.py`.

## How to play
Fold a flap over whenever the square that you're on is neither lifted nor covered. Step on and off
it through the doors in its edge, unless there's a wall on the other side. Flaps may overlap.
Even if they don't, open the last one that you folded first, and never while you're on it.

## What's proved, and what's tested
**Checked for every maze, by a check that's proved** (src/maze.stet and src/evidence.stet). The
builder and the searches only propose a maze. If one failed this check, the program would stop and
save nothing, unless it was just being tried for a fit to `--folds` or `--moves`.
- Its route follows the rules from the start to the goal, and no solution has fewer moves.
- No way of playing, however long, wins without using every crease. So it can't be solved flat.
- With `--folds N`, no way of playing, however long, wins with fewer than N folds, and its route
  makes exactly N.
- With `--moves`, no solution has fewer than LOW moves, and its route has at most HIGH.
- It has the grid and the creases of your design, every wall that you drew, and your S and G.
- A wall between two squares belongs to both, so the wall that's printed is the one that was
  checked.

**Proved:**
- **The rules** (src/puzzle.stet). A move is allowed just when it's fair. A step never crosses a
  wall or leaves the paper. A fold adds one of the maze's own creases, an opening takes away the
  last, and both leave your square showing and in its place. You win just when you're on the goal's
  square and no flap has lifted or covered it.
- **Folding** (src/view.stet). Each view that the vector code folds equals the plain
  square-by-square version (src/folding.stet), mirrored walls included, for any sheet and any
  sequence of folds.
- **Reading a drawing** (src/drawing_reader.stet). If a drawing is accepted, the design gains just
  its walls, S and G, each in its place, with the back turned over. Which drawings are accepted, and
  how the text is split into lines and headings, is only tested.
- **Giving up at once** (src/generator.stet). That only happens to a drawing that can't be solved,
  whatever walls are added, or that leaves a flap no room for a door. More walls might have made a
  maze of the second kind. Nothing is proved about a design for which all the tries fail.
- **The usual maze comes first** (src/generator.stet). With `--folds` or `--moves`, the maze that the
  number makes without them is offered unless the check refuses it. Without them, there's no second
  search. That the check accepts every maze that fits is only tested.
- **The walls in the pictures** (src/view.stet and src/picture.stet). A picture gets a box for each
  wall of its view, and for no other wall. The front's view has just the front's walls, and the
  back's has each behind its place on the front, whether it's turned like a page or tipped top to
  bottom. A folded view has a wall between two squares just where a step is stopped. Where those
  boxes land, and that each side and each step gets its place on a page, is only tested.
- **A one-sided page's halves** (src/printout.stet). One gets the front's view and the other the
  back's, which is tipped just if the layout says that it's below. Where the layout puts them, and
  that their walls stop at the fold, is only tested.
- **The solution's steps** (src/walkthrough.stet and src/solution.stet). Each step's folds and runs
  are allowed from where the last one ended, its path is the one that they trace, and the last ends
  at the goal. Its picture's walls come from the sheet as it's folded then. Putting the steps into
  words and ink is only tested.
- **The two files** (src/main.stet) are written from the same maze, made for the design that was
  read.
- **The scout** (src/contest.stet). Whatever it guesses, a try only counts if it's the next one and
  began with the random numbers that the last one left. The first of the best tries keeps the lead.
  That the cores ran the search to its end is checked at run time. That the first try's numbers
  come from the seed, and that the leader is the maze that's offered, is only tested.

The proofs are about calls that return, so they don't rule out a panic.

**Only tested:**
- The plain version of folding agrees with a model of real paper, folded in piles.
- The generator finds mazes, with a full border on the front, and the check accepts them. It finds
  one for every drawing that's a maze already, and fits.
- The second search. test/difficulty.py asks it for six kinds of maze with 20 numbers each, and
  checks that they're found in two seconds, differ, and are full of passages. It also checks that
  giving up at 32x32 takes under ten seconds. The fewest folds are compared with a plain search by
  the rules.
- The fast builder and search give just what their plain versions in the tests give, down to the
  choice among equally short routes and the count of forks. The scout's guesses are mostly right,
  which only matters for speed.
- Several cores give the same maze as one, and 100 sample runs print and save just the bytes
  that test/stack.py has digests of.
- The options give the grid, the creases, the folds and the moves that they name, and the terminal
  shows the maze. The file that `--walls` names is the one that's read.
- The numbers in "The solution has…" and in the front page's line about folds, and that this line
  is clear of the grid and the rules.
- With `--one-sided`, the join and the size of the squares, for every grid on both papers. Also the
  page's words, and that nothing but the maze's PDF and one message changes.
- Saving. A new maze replaces no file, and a kill, a power cut or a disk fault leaves no maze beside
  another's solution.
- The ink. test/play_printed.py, which needs Python 3, puts a PDF's back behind its front, folds it,
  and follows the written directions. It holds each of the solution's pictures against that paper:
  the side that shows, the walls, the creases, S, G and the trail. It also finds a drawing's walls
  in the printout, and looks for a shortcut that the printed rules allow. It folds a one-sided page
  in half, and finds the walls, creases, tints, S and G of the two-sided one. Nothing tests how a PDF
  viewer or a printer renders the files.
