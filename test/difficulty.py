#!/usr/bin/env python3
"""Times the built program, $PROGRAM, as it looks for mazes of a given difficulty on one core."""
import os
import re

import program

# Each of these has to be found for every number from 0 to 19.
PROMISED = [
    "8x8 --left 3 --folds 2",
    "8x8 --left 3 --folds 3",
    "8x8 --left 3 --folds 2 --moves 30-45",
    "10x12 --left 3 --top 3 --folds 5",
    "10x12 --left 3 --top 3 --moves 20-30",
    "16x20 --left 4 --right 3 --top 5 --folds 8",
]

# No maze fits these. They spend their work on searching, on carving and on detours, in that order.
IMPOSSIBLE = [
    "32x32 --left 15 --moves 1-2",
    "32x32 --left 1 --left 2 --left 3 --left 4 --folds 12 --moves 1-20",
    "32x32 --left 8 --right 5 --top 9 --bottom 7 --moves 9999-9999",
]


def check_passages(side):
    """No square is walled in, there's no open room, and there are dead ends."""
    lines = [line.ljust(len(side.split("\n")[1])) for line in side.splitlines()[1:]]
    rows, columns = range(1, len(lines), 2), range(2, len(lines[0]), 4)

    def walls_around(x, y):
        around = lines[y - 1][x], lines[y + 1][x], lines[y][x - 2], lines[y][x + 2]
        return sum(symbol in "-|" for symbol in around)

    squares = [walls_around(x, y) for y in rows for x in columns]
    assert max(squares) == 3, "a square is walled in"
    assert squares.count(3) > len(squares) / 10, "there are few dead ends"
    assert all(walls_around(x + 2, y + 1) for y in rows[:-1] for x in columns[:-1]), "there's a room"


for options in IMPOSSIBLE:
    done = program.run(options, 0, one_core=True)
    assert done.seconds < 10, f"{options} took {done.seconds:.1f} s"
    assert (done.exit_code, done.stdout, os.listdir()) == (1, "", []), options
    for name in "--folds", "--moves":
        assert (name in done.stderr) == (name in options), done.stderr

# G is shut in a corner that no flap reaches, so both searches go on to their ends.
lines = ["+   " * 32 + "+", ""] * 32 + ["+   " * 32 + "+"]
lines[0] = lines[2] = "+   " * 31 + "+---+"
lines[1] = "    " * 31 + "| G |"
done = program.run("32x32 --left 8", 0, walls="\n".join(["FRONT", *lines]), one_core=True)

# This takes nearly half of its limit, so the time that it waits for a core is left out.
assert done.work_seconds < 10, "giving up took over ten seconds of work"
assert (done.exit_code, done.stdout, os.listdir()) == (1, "", ["walls.txt"])
assert "needs every crease" in done.stderr, done.stderr

for options in PROMISED:
    mazes = set()
    for seed in range(20):
        done = program.run(options, seed, one_core=True)
        assert done.seconds < 2, f"{options} --seed {seed} took {done.seconds:.1f} s"
        assert done.exit_code == 0, f"{options} --seed {seed}: {done.stderr}"
        _, front, back = done.stdout.split("\n\n")
        check_passages(front)
        check_passages(back)
        mazes.add((front, back))

        moves, folds = map(int, re.search(r"has (\d+) moves, with (\d+) fold", done.stderr).groups())
        if asked := re.search(r"--folds (\d+)", options):
            assert folds == int(asked[1])
        if asked := re.search(r"--moves (\d+)-(\d+)", options):
            assert int(asked[1]) <= moves <= int(asked[2])
    assert len(mazes) == 20, f"{options} gave two numbers the same maze"
