"""Runs the built program, $PROGRAM, for the scripts in this folder."""
import collections
import os
import pathlib
import subprocess
import time

PROGRAM = os.path.abspath(os.environ["PROGRAM"])

# `seconds` is by the clock, and `work_seconds` leaves out the time spent waiting for a core.
Run = collections.namedtuple("Run", "exit_code stdout stderr seconds work_seconds")


def start(options, seed, folder=".", walls=None, one_core=False):
    """Starts it in a folder, and saves any drawing of walls there as walls.txt."""
    command = [PROGRAM, *options.split(), "--seed", str(seed)]
    if walls:
        pathlib.Path(folder, "walls.txt").write_text(walls)
        command += ["--walls", "walls.txt"]

    environment = {**os.environ, "STET_CORES": "1"} if one_core else os.environ
    pipe = subprocess.PIPE
    return subprocess.Popen(command, cwd=folder, env=environment, stdout=pipe, stderr=pipe)


def run(options, seed, folder=".", walls=None, one_core=False):
    """Waits for it to end, and returns a Run."""
    began, worked = time.perf_counter(), os.times().children_user
    process = start(options, seed, folder, walls, one_core)
    stdout, stderr = process.communicate()
    seconds, work_seconds = time.perf_counter() - began, os.times().children_user - worked
    return Run(process.returncode, stdout.decode(), stderr.decode(), seconds, work_seconds)


def make_maze(options, seed, walls=None):
    """The run has to succeed. Its options are printed, to show which maze a later check fails on."""
    print(options, seed, flush=True)
    done = run(options, seed, walls=walls)
    assert done.exit_code == 0, done.stderr
    return done
