# Folding paper mazes

`paper-maze` makes printable mazes that you solve by folding the paper as well as tracing it. No
path on the front leads from S to G. When you fold a flap over, the passages on its back form a bridge.

## Making a maze
Build the program, and ask for 5 columns and 3 rows, with a crease 2 squares from the left:

    stet build -o tmp/paper-maze
    tmp/paper-maze 5x3 --left 2 --seed 1

It shows both sides of the sheet. Dots mark the crease, and the back is turned over like a page.

    Saved maze-1.pdf, to print on both sides, and solution-1.pdf.
    The solution has 12 moves, with 1 fold.
    # Maze 1

    FRONT
    +---+---+---+---+---+
    |     S |   |     G |
    +   +---+   +---+---+
    |       :           |
    +   +   +---+---+   +
    |   |   :   |       |
    +---+---+---+---+---+

    BACK
    +---+---+---+---+---+
    |           :   |
    +   +---+---+   +   +
    |   |   |   :   |   |
    +   +   +   +---+   +
    |       |   :
    +---+---+---+---+---+

Print maze-1.pdf on both sides of one sheet, flipping on the long edge, and cut along the border.
If you get stuck, solution-1.pdf has a picture and directions for each step of a shortest route.

A grid has 2 to 32 squares each way. It takes one to four creases from `--left`, `--right`, `--top`
and `--bottom`, each less than halfway in. For a full page, try `10x12 --left 3 --top 3`.

- `--seed N` makes the maze that has that number. Leave it out for a new maze.
- `--folds N` makes a maze that takes N folds, and says so on its front page. N runs from the number
  of creases to 12. Folding a flap again counts, and opening it doesn't. Many folds need a large grid.
- `--moves 30-45` makes a maze whose shortest solution has 30 to 45 moves. The numbers run from 1 to
  9999, and a step, a fold and an opening each count as one move.
- `--one-sided` puts both sides on one page. Cut them out as one piece, fold it exactly where they
  meet with the ink outside, and glue it.
- `--paper letter` replaces A4, and `--out FOLDER` says where to save. That folder also gets an empty
  file, .paper-maze.lock, which you can delete when the program isn't running.

## Playing
Trace a way from S to G. You may fold a flap over whenever that neither lifts nor covers the square
that you're on. Step on and off a flap through the doors in its edge, unless there's a wall on the
other side. Flaps may overlap. Even if they don't, open the last one that you folded first, and never
while you're on it.

To solve the maze above, go left 1, down 1, right 4 and down 1. Then fold the left flap over, and go
left 1, up 2 and right 1.

## Drawing your own walls
Start by saving an empty grid:

    tmp/paper-maze 5x3 --left 2 --sketch > walls.txt

Type walls over its spaces, and an S and a G if you like. You can leave out a side that's empty.

    FRONT
    +   +   +   +   +   +
      S     :   |
    +---+---+   +   +   +
            :
    +   +   +   +   +   +
            :
    +   +   +   +   +   +

Then make a maze around them:

    tmp/paper-maze 5x3 --left 2 --walls walls.txt

A drawing that has S and G, and is a maze already, is never refused if it fits any `--folds` and
`--moves` that you gave. It may still gain walls.

## Limits
- Most mazes take well under a second. Giving up takes ten seconds at most, though a slow or busy
  machine may need more. `STET_CORES=1` in the environment keeps the program to one core.
- "Found no maze" can be said where one exists, even on a small or narrow grid with nothing drawn.
  So can "no room for a door", for an unfinished drawing.
- With `--folds N`, it's a shortest route that has to make N folds. So a finished drawing may fit no
  N as it's drawn.
- S and G, and the letters in the maze's own PDF, shrink with the squares.
- Two runs that draw the same number at the same moment leave the later one's pair of files.

The program exits with 1 if it finds no maze, with 2 for a mistake in the options or the drawing,
and with 3 if it can't save. If it can't write to the terminal, it exits with 101, or with 141 for a
closed pipe, and any maze has been saved by then. NOTES.md has the finer rules.

## What's proved, and what's only tested
Stet's compiler proves the statements below for every input. The proofs don't rule out a crash.

**Every maze is checked before it's saved,** and it's proved that one which passes has all of this:
- Its solution keeps to the rules of play, and no other has fewer moves.
- Nobody who keeps to the rules can win without using every crease, so it can't be solved flat.
- With `--folds N`, its solution makes N folds, and none makes fewer. With `--moves`, its solution's
  length is in the range.
- It has the grid, the creases, the walls, the S and the G that were read from your options and
  drawing. A wall between two squares is there from both of them, so none is one-way.

**These are proved too:**
- The program allows just the moves that the rules do, so no fold hides or moves your square.
- Its fast way of folding shows the same as a plain one that goes square by square, with the walls
  mirrored.
- If a drawing is accepted, each wall, S and G is read in its place, and nothing else is. Splitting
  the file into lines, comments and sides, and deciding which drawings to accept, are only tested.
- Both files are written from the same checked maze. Each side is drawn with just its own walls, and
  the back's are mirrored to belong behind the front.
- The solution's steps are allowed and end at G, and each picture has the walls of the sheet as it's
  folded then. That those steps are the very route that was checked is only tested.

**These are only tested:**
- The program finds mazes, finds them in time, and accepts a drawing that's a maze already.
- A number makes the same maze and the same files every time, on any number of cores.
- The options are read as they're written, and the terminal and the messages describe the maze.
- The plain way of folding agrees with a model of real paper.
- The ink and the words are right, and in the right place. A script reads the PDF files, folds the
  sheet, follows the written directions and looks for shortcuts.
- A kill, a power cut, a disk fault or several runs at once leave no maze beside another's solution.

Nothing tests how a PDF viewer or a printer shows the files. To run the proofs and the tests, use
`stet prove --thorough` and `stet test --thorough --scripts`.
