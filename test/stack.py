#!/usr/bin/env python3
"""Makes stacks of mazes with the built program, $PROGRAM, and prints how long each stack took.

A maze's number has to make the same maze in every version, on any number of cores. So all that the
runs print and save is compared with a digest. If a page's words change, see that nothing else
did before you renew those. With --one-sided, only the maze's PDF and one message may differ.
"""
import hashlib
import pathlib
import re
import tempfile

import program
from chance import between, fraction

EDGES = ["left", "right", "top", "bottom"]

# The digests leave this line out. play_printed.py checks its numbers.
SUMMARY = re.compile(r"The solution has \d+ moves, with \d+ folds?\.\n\Z")


def creases(edges, low, high):
    return "".join(f" --{edge} {between(low, high)}" for edge in edges)


def drawing(columns, rows, share, marks):
    """Draws about this share of the inner walls of both sides."""

    def wall(symbol, is_inner):
        return symbol if is_inner and fraction() < share else " " * len(symbol)

    lines = []
    for side, letters in ("FRONT", marks), ("BACK", {}):
        lines.append(side)
        for y in range(rows + 1):
            lines.append("+" + "".join(wall("---", 0 < y < rows) + "+" for _ in range(columns)))
            if y < rows:
                squares = (wall("|", x > 0) + f" {letters.get((x, y), ' ')} " for x in range(columns))
                lines.append("".join(squares))
    return "\n".join(lines)


def small(index):
    return "16x20" + creases(EDGES[: index % 4] + EDGES[index % 4 + 1 :], 2, 6), None


def large(_):
    return "32x32" + creases(EDGES, 3, 9), None


def drawn(index):
    corners = [(0, 0), (31, 0), (31, 31), (0, 31)]
    marks = {corners[index % 4]: "S", corners[(index + 2) % 4]: "G"}
    return large(index)[0], drawing(32, 32, 0.1 + 0.15 * index / 19, marks)


def odd(index):
    """Any size, creases that may crowd or share an edge, and perhaps just one of S and G."""
    columns, rows = between(3, 6 + index), between(3, 6 + index)
    chosen = set()
    for _ in range(between(1, 4)):
        edge = between(0, 3)
        chosen.add(f" --{EDGES[edge]} {between(1, ((columns if edge < 2 else rows) - 1) // 2)}")
    marks = {(between(0, columns - 1), between(0, rows - 1)): "SG"[index % 2]}
    options = f"{columns}x{rows} --paper letter" + "".join(sorted(chosen))
    return options, drawing(columns, rows, 0.15, marks) if index % 3 else None


def hard(index):
    """Asks for folds, moves or both, with or without a drawing."""
    columns, rows = between(8, 13 + index), between(8, 13 + index)
    edges = EDGES[index % 4 :]
    low = between(30, columns * rows)
    folds, moves = f" --folds {len(edges) + between(0, 3)}", f" --moves {low}-{low + index}"
    options = f"{columns}x{rows}" + creases(edges, 2, 3) + [folds, moves, folds + moves][index % 3]
    marks = {(0, 0): "S", (columns - 1, rows - 1): "G"}
    return options, drawing(columns, rows, 0.05, marks) if index % 5 < 2 else None


def legible(index):
    """The largest grids whose solutions have their crease letters on the paper, and some smaller."""
    paper, rows = [("a4", 14), ("letter", 13)][index % 2]
    size = f"16x{rows}" if index < 4 else f"{between(8, 16)}x{between(8, rows)}"
    return f"{size} --paper {paper}" + creases(EDGES[index % 4 :], 1, 3), None


def run_in_new_folder(options, seed, walls, one_core=False):
    """Returns the run, and the bytes of each PDF file that it saved, in the order of their names."""
    with tempfile.TemporaryDirectory(dir=".") as folder:
        run = program.run(options, seed, folder, walls, one_core)
        files = sorted(pathlib.Path(folder).glob("*.pdf"))
        return run, {file.name: file.read_bytes() for file in files}


def run_stack(designs, one_core):
    digest, seconds, failures = hashlib.sha256(), 0, 0
    for seed, (options, walls) in enumerate(designs):
        run, files = run_in_new_folder(options, seed, walls, one_core)
        seconds += run.seconds

        failures += run.exit_code == 1
        messages, summaries = SUMMARY.subn("", run.stderr)
        assert summaries == (run.exit_code == 0), "just a saved maze has a summary"
        digest.update(bytes([run.exit_code]) + (run.stdout + messages).encode())
        for name, contents in files.items():
            digest.update(name.encode() + contents)
    return digest.hexdigest()[:16], seconds, failures


def compare_one_sided(seed, options, walls):
    results = []
    for flag, sides in ("", "on both sides,"), ("--one-sided", "on one side,"):
        run, files = run_in_new_folder(f"{options} {flag}", seed, walls)
        assert (sides in run.stderr) == (run.exit_code == 0)
        solutions = [files[name] for name in files if name.startswith("solution-")]
        results.append((run.exit_code, run.stdout, run.stderr.replace(sides, ""), solutions))
    assert results[0] == results[1], f"--one-sided changes more of {options} --seed {seed}"


STACKS = [
    (small, "51fb33e4847eb241"),
    (large, "ca4e4741bd3e0a2e"),
    (drawn, "37e58a00fb574118"),
    (odd, "3c62e47b0c91a656"),
    (hard, "cd2eec473915288a"),
    (legible, "3fb05a73fd4fe243"),
]

for design, expected in STACKS:
    designs = [design(index) for index in range(20)]
    digest, seconds, failures = run_stack(designs, one_core=False)
    assert digest == expected, f"the {design.__name__} mazes have changed, to {digest}"
    digest, alone, _ = run_stack(designs, one_core=True)
    assert digest == expected, f"the {design.__name__} mazes differ on one core"
    for seed, (options, walls) in enumerate(designs[:6]):
        compare_one_sided(seed, options, walls)
    print(f"{design.__name__:8}{seconds:7.3f} s, {alone:.3f} s on one core, {failures} without a maze")
