#!/usr/bin/env python3
"""Starts many runs of the built program, $PROGRAM, that save the same number in one folder."""
import os
import pathlib

import program

SIZES = [f"{columns}x7" for columns in range(5, 13)]
PAIR = ["maze-5.pdf", "solution-5.pdf"]


def start(size, folder, options=""):
    return program.start(f"{size} --left 2 {options}", 5, folder)


def finish(run):
    _, messages = run.communicate(timeout=30)
    assert run.returncode == 0, messages


def pair_in(folder):
    return [(folder / name).read_bytes() for name in PAIR]


here = pathlib.Path()
pairs = []
for size in SIZES:
    finish(start(size, here))
    pairs.append(pair_in(here))

# Each folder starts out empty, and then has a pair to replace. Half of the runs reach it by a link.
for number in range(20):
    folder, link = here / f"folder-{number}", here / f"link-{number}"
    folder.mkdir()
    link.symlink_to(folder)
    for _ in range(5):
        runs = [start(size, folder) for size in SIZES[::2]]
        runs += [start(size, here, f"--out {link}") for size in SIZES[1::2]]
        for run in runs:
            finish(run)
        assert pair_in(folder) in pairs, "a maze is beside another's solution"

    lock = folder / ".paper-maze.lock"
    assert sorted(os.listdir(folder)) == [lock.name, *PAIR]
    assert lock.stat().st_mode & 0o777 == 0o666, "another user couldn't take a turn"
