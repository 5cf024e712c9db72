# Notes

## Open questions about the spec
- **How large may a grid be, and how many is "a few" creases?** The spec doesn't say. A side has 2
  to 32 squares, since 32 squares across a page are under 6 mm each, which is about the least that
  a child can trace and fold. A maze has 1 to 4 creases, which is enough for a flap at every edge.
- **What does "the route really needs its folds" ask?** It's read in the strongest way: leave out
  any one crease, and the maze can't be solved.
- **May one fold go on top of another, and in what order are they opened?** Here it may, and the
  last fold is opened first, even where two flaps lie side by side. Paper would let either of those
  open, and a few mazes could then be solved without one of their creases. Allowing that would
  change the maze that some numbers make.
- **How hard should it look for a maze?** The builder only carves some kinds of route, so it can say
  "found no maze" of an unfinished drawing that a few more walls would make into one. A slower
  search after it could find more, without changing any number's maze.
- **Should runs take turns at a folder?** They don't. Two that save the same number there at the
  same moment, from different options, can leave one's maze beside the other's solution. Taking
  turns needs a lock file among the mazes, or limits that keep `--out` from being a link.

## Rules that must always hold
1. The solution that comes with a maze takes me from the start to the goal, and never through a
   wall. Each of its pictures shows the paper as I hold it then, and the path that I trace.
2. I can't solve a maze while it lies flat, or while I leave any one of its creases unused.
3. I'm never asked to make or open a fold that hides or moves the square that I'm on.
4. A folded view shows what I'd see on real paper, square by square, with its walls mirrored.
5. The two printed sides line up, so that the paper in my hands is the maze that was checked.
6. Every wall that I drew is in the maze, where I drew it, and so are my S and G.
7. A maze's number makes the same maze from the same options, in every version and on any number of
   cores.

## Other rules that a user would notice
- A flap always folds toward the player, from the edge that its option names.
- A fold has to leave some of the paper under it showing. A crease that was lifted along with a
  wider flap from the same edge can't be folded until that flap is opened.
- Reaching the goal wins even while the sheet is folded. The start and the goal are on the front.
- Creases are lettered A to D in the order left, right, top, bottom, and narrowest first.
- The solution has the fewest moves, where a step, a fold and an opening each count as one.
- The solution's pictures show each crease where it lies on the flat sheet, even under a flap. One
  that a wider flap has lifted is left out.
- Of up to 24 good mazes, the one whose route has the most forks is offered.
- The search gives up after 10,000 tries, so "found no maze" doesn't mean that none exists. It only
  carves mazes in which every flap has a door. If it carves none, a drawing that has S and G and is
  a maze already is offered as it is. Any other drawing that leaves no room for a door is refused.
  If the drawn walls alone keep S from G, it says "found no maze" without trying.
- A gap in a drawing may become a wall: only walls, S and G are kept. The front always has a full
  border.
- A new maze gets a number that no maze or solution in its folder has.
- Giving `--seed` a number that's in the folder already replaces both of its files. If either can't
  be written, both stay as they were, and the command exits with 3. A kill or a disk fault at the
  last moment can leave a solution with no maze, but never a maze beside another's solution.
- `--walls` and `--out` may be links, but a link inside the `--out` folder can't lead out of it. A
  PDF file that's a link isn't replaced.
- The files can't be saved in /dev, apart from /dev/shm.
