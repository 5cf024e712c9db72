# Notes

## Open questions about the spec
- **How large may a grid be, and how many is "a few" creases?** The spec doesn't say. A side has 2
  to 32 squares, since 32 squares across a page are under 6 mm each, which is about the least that
  a child can trace and fold. A maze has 1 to 4 creases, which is enough for a flap at every edge.
- **What does "the route really needs its folds" ask?** It's read in the strongest way: leave out
  any one crease, and the maze can't be solved.
- **May one fold go on top of another?** Here it may, and the last fold is opened first.

## Rules that must always hold
1. The solution that comes with a maze takes me from the start to the goal, and never through a wall.
2. I can't solve a maze while it lies flat, or while I leave any one of its creases unused.
3. I'm never asked to make or open a fold that hides or moves the square that I'm on.
4. A folded view shows what I'd see on real paper, square by square, with its walls mirrored.
5. The two printed sides line up, so that the paper in my hands is the maze that was checked.
6. Every wall that I drew is in the maze, where I drew it.
