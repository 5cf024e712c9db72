# Folding paper mazes

`paper-maze` makes printable mazes that you solve by folding the paper as well as tracing it. No
path on the front leads from S to G. Fold a flap over, and the passages on its back form a bridge.

    stet build -o tmp/paper-maze
    tmp/paper-maze 10x12 --left 3 --top 3 --seed 5

That's a grid of 10 columns and 12 rows, with creases 3 squares from the left and from the top. It
shows both sides in the terminal, and saves two files:

- **maze-5.pdf** has the two sides and the rules. Print it on one sheet, flipping on the long edge,
  and cut along the border.
- **solution-5.pdf** has a picture of the folded sheet and directions for each step. On a large
  grid, each crease's letter is just beyond an end of its line, so that it can be 6 points or more.

Leave out `--seed` for a new maze. A grid can be from 2x2 to 32x32, with one to four creases from
`--left`, `--right`, `--top` and `--bottom`, each less than halfway in. `--paper letter` replaces
A4, and `--out FOLDER` says where to save. Runs that save in one folder take turns, by way of an
empty hidden file, .paper-maze.lock. You can delete it when none is running.

## Printing on one side
If your printer can't print on both sides, add `--one-sided`:

    tmp/paper-maze 10x12 --left 3 --top 3 --seed 5 --one-sided

The maze's PDF is then a single page, with the front and the back joined along an edge. Cut them out
as one piece, fold it in half with the ink outside, and glue it. Then crease it and play as usual.
Fold exactly where the halves meet, since the back may have doors on that edge. They only look open
once the front's border is folded away.

The back is to the right of the front, or below it if that gives larger squares. On A4, they're about
9 mm for 10x12, and 3 mm for 32x32. The maze and its solution are the same as without the option.
It works with all of the others, and `--sketch` ignores it.

## Choosing how hard it is
Each run ends by saying what it made, as in "The solution has 42 moves, with 3 folds." To ask for
something else, use either of these options, or both:

    tmp/paper-maze 8x8 --left 3 --folds 2 --moves 30-45

- `--folds N` makes a maze that can't be won with fewer than N folds, and whose printed solution has
  just N. Folding a flap again counts, and opening doesn't. N runs from the number of creases to 12,
  and the front page gives it.
- `--moves LOW-HIGH` makes one whose shortest solution has LOW to HIGH moves, from 1 to 9999. A
  step, a fold and an opening each count as one.

If the maze from the number's first search fits, you get that. Otherwise a second search looks for
another, which mostly takes well under a second. If it finds none, it exits with 1 and saves nothing,
within ten seconds. Each fold uses two squares along its flap's edge, so many folds need a large grid.

Without either option, there's a second search only if the first finds no maze at all. You then get
just what `--moves 1-9999` gives. Other values search in their own way, and may not find that maze
even if it fits them.

Both work with drawn walls, though a large drawing that's nearly full may get "found no maze" when
one exists. `--sketch` checks their values, and otherwise ignores them.

## Drawing your own walls

    tmp/paper-maze 5x3 --left 2 --sketch > walls.txt

Type walls over the spaces, and an S and a G if you like. The back is shown turned over, as it's
printed, and you can leave out one side if it has nothing on it. Dots are creases. Lines may end in
LF, CR LF or CR alone.

    FRONT
    +   +   +   +   +   +
      S     :   |
    +---+---+   +   +   +
            :
    +   +   +   +   +   +
            :
    +   +   +   +   +   +

Keep both sides in one file, since `--walls` can be given just once. Then make a maze around them:

    tmp/paper-maze 5x3 --left 2 --walls walls.txt

A drawing that has S and G, and is a maze already, is never refused if it fits any `--folds` and
`--moves` that you gave. It may still gain walls.

It exits with 1 if it finds no maze, 2 for a mistake in the options or the drawing, and 3 if it
can't save. If it can't print, it exits with 101, or with 141 for a closed pipe, and any maze has
been saved by then.

A 32x32 maze with four creases takes 10 to 40 ms on four cores, and about 4 MB. Crowded
creases take longer, and giving up on a large maze can take up to ten seconds. The searches count
their work and not the time, so a slow or busy machine may need more. `STET_CORES=1` keeps it to one
core, and a number makes the same maze on any number of them.

To time a stack of mazes, run `PROGRAM=tmp/paper-maze test/stack.py`.

## Limits
- With `--folds N`, it's a shortest route that has to make N folds. So a finished drawing may fit no
  N as it's drawn.
- "Found no maze" can be said where one exists, even on a small or narrow grid with nothing drawn.
- S and G, and the letters in the maze's own PDF, shrink with the squares.
- Two runs that draw the same number at the same moment leave the later one's pair of files.

## How to play
Fold a flap over whenever the square that you're on is neither lifted nor covered. Step on and off
it through the doors in its edge, unless there's a wall on the other side. Flaps may overlap.
Even if they don't, open the last one that you folded first, and never while you're on it.

## What's proved, and what's tested
Here, playing means keeping to the rules on the maze's page. The proofs don't rule out a crash.

**Checked for every maze, by a check that's proved** (src/maze.stet and src/evidence.stet). A maze
that fails this check is never saved.
- It has a route from S to G that follows the rules, and no solution has fewer moves.
- No way of playing, however long, wins without using every crease. So it can't be solved flat.
- With `--folds N`, no way of playing wins with fewer than N folds, and the route makes exactly N.
- With `--moves`, no solution has fewer than LOW moves, and the route has at most HIGH.
- It has your grid and creases, and every wall, S and G that was read from your drawing.
- A wall between two squares is there from both of them, so none is one-way.

**Proved:**
- **The rules** (src/puzzle.stet). You can step to the next square just when there's paper there and
  no wall between. You can fold one of the maze's creases, or open the last fold, just when the flap
  fits and your square stays showing and in its place. You win just when you're on G and no flap has
  lifted or covered it.
- **Folding** (src/view.stet). For any sheet and any sequence of folds, the fast vector code shows
  the same as the plain square-by-square version (src/folding.stet), mirrored walls included.
- **Reading a drawing** (src/drawing_reader.stet). If a drawing is accepted, just its walls, S and G
  are read, each in its place, with the back turned over. One with no FRONT or BACK line is refused.
  Which others are accepted, and how the text is split into lines, comments and headings, is only
  tested.
- **Giving up without trying** (src/generator.stet). That only happens if no added walls could make
  your drawing solvable, or if a flap is found to have no room for a door. Finding such a flap is
  only tested. After that message, or after a search that fails, a maze may still exist.
- **The first search's maze comes first** (src/generator.stet). If there is one, a plain run gives it.
  So does one with `--folds` or `--moves`, unless the check above refuses it. That the check accepts
  every maze that fits is only tested.
- **The second search** (src/generator.stet). A run that tries at all gives up only after that has
  found nothing too. A plain run asks it for `--moves 1-9999`, with the same number. That both runs
  then give the same maze is only tested.
- **The walls in the pictures** (src/view.stet, src/picture.stet and src/printout.stet). The front
  and the back are each drawn with all of their own walls and no others. The back is mirrored so that
  each wall belongs behind its place on the front. On a one-sided page, it's mirrored across the edge
  where the halves are joined.
- **The solution's steps** (src/walkthrough.stet and src/solution.stet). Each step is allowed from
  where the last one ended, and the last ends at G. Its picture shows its path on the sheet as it's
  folded then, with a wall between two squares just where you can't step. That the steps are the
  very route that was checked, with as many moves and folds, is only tested.
- **The two files** (src/main.stet) are written from the same maze, made for the options and the
  drawing that were read.
- **Using several cores** (src/contest.stet). The tries at a maze are counted in order, each with the
  random numbers that the one before it left, and the first of the best keeps the lead. That the
  search ran to its end is checked on every run. That the tries start from the maze's number, and
  that the leader is the maze you get, is only tested.

The proofs about pictures and steps say what's drawn, and not where. The layout of the pages, the
place of each wall's ink, and the wording of the directions are only tested.

**Only tested:**
- The plain version of folding agrees with a model of real paper, folded in piles.
- The generator finds mazes, with a full border on the front, and the check accepts them. It finds
  one for every drawing that's a maze already, and fits.
- The search for a maze that fits `--folds` or `--moves`. test/difficulty.py asks it for six kinds of
  maze with 20 numbers each, and checks that they're found in two seconds, differ, and are full of
  passages. It also checks that giving up takes under ten seconds on four 32x32 designs, one of them
  with neither option. The fewest folds are compared with a plain search by the rules.
- The fast builder and search give just what their plain versions in the tests give, down to the
  choice among equally short routes and the count of forks. The guesses that let several cores
  share the tries are mostly right, which only matters for speed.
- Several cores give the same maze as one, and 120 sample runs print and save just the bytes
  that test/stack.py has digests of.
- The options give the grid, the creases, the folds and the moves that they name, and the terminal
  shows the maze. The file that `--walls` names is the one that's read, and a second is refused.
- The numbers in "The solution has…" and in the front page's line about folds, and that this line
  is clear of the grid and the rules.
- With `--one-sided`, the join and the size of the squares, for every grid on both papers. Also that
  the walls stop at the fold, the page's words, and that nothing but the maze's PDF and one message
  changes.
- Saving. A new maze replaces no file that was there when it began. A kill, a power cut, a disk fault
  or several runs at once leave no maze beside another's solution, and a killed run holds up no other.
- The crease letters in a solution. test/letters.py checks that each is 6 points or more, is in line
  with its crease, and covers no passage, words or other letter.
- The ink. test/play_printed.py, which needs Python 3, puts a PDF's back behind its front, folds it,
  and follows the written directions. It holds each of the solution's pictures against that paper:
  the side that shows, the walls, the creases, S, G and the trail. It also finds a drawing's walls
  in the printout, and looks for a shortcut that the printed rules allow. It folds a one-sided page
  in half, and finds the walls, creases, tints, S and G of the two-sided one. Nothing tests how a PDF
  viewer or a printer renders the files.
