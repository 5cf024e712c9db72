#!/bin/sh
# Tests the output and exit codes of the built program, $PROGRAM. It runs in an empty folder.
set -eu

# Runs the program, saves what it prints in the files out and err, and checks its exit code.
expect_exit() {
  expected_code=$1
  shift
  code=0
  "$PROGRAM" "$@" > out 2> err || code=$?
  if [ "$code" != "$expected_code" ]; then
    echo "$*: expected exit code $expected_code, but got $code: $(cat err)"
    exit 1
  fi
}

expect_text() {
  grep -qF -- "$2" "$1" || { echo "expected '$2' in $1, but got: $(cat "$1")"; exit 1; }
}

expect_exit 0 32x32 --left 7 --right 7 --top 7 --bottom 7 --seed 1
expect_text out BACK

expect_exit 1 3x3 --left 1 --right 1 --top 1 --bottom 1 --seed 1
expect_text err 'found no maze'

expect_exit 1 5x7 --left 2 --moves 1-3 --seed 0 --one-sided
expect_text err --moves
test ! -s out
test ! -e maze-0.pdf

expect_exit 2 10x10
expect_text err 'choose 1 to 4 creases'

expect_exit 0 --help
expect_text out usage

# A path that the user names works, however it leads out of the working folder.
mkdir here elsewhere
"$PROGRAM" 3x2 --left 1 --sketch > elsewhere/walls.txt
cd here
ln -s ../elsewhere linked
ln -s ../elsewhere/walls.txt walls.txt
for folder in ../elsewhere "$PWD/../elsewhere" linked linked/new "$PWD/linked"; do
  for walls in ../elsewhere/walls.txt linked/walls.txt walls.txt; do
    expect_exit 0 3x2 --left 1 --seed 1 --walls "$walls"
    expect_exit 0 3x2 --left 1 --seed 1 --walls "$walls" --out "$folder"
    rm maze-1.pdf solution-1.pdf "$folder/maze-1.pdf" "$folder/solution-1.pdf"
  done
done
