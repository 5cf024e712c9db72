import random
import ./difficulty { Difficulty, MoveRange }
import ./folding { Crease }
import ./plain_play
import ./samples { bridge, bridge_crease, bridge_solution }
import ./sheet { Direction, Face, Grid, Sheet, Side, Square }

fn verified(puzzle: Puzzle) -> Maze? { verify(puzzle, samples.design_of(puzzle)) }

test "the bridge is a maze" { expect verified(bridge())?.solution == bridge_solution }

test "a puzzle with no solution is refused" {
  var puzzle = bridge()
  puzzle.sheet.add_wall(Face { side: :back, square: Square { x: 0, y: 0 } }, :down)
  expect verified(puzzle) is none
}

test "a puzzle that can be solved flat is refused, even if folding is quicker" {
  var puzzle = bridge()
  puzzle.sheet.remove_wall(Face { side: :front, square: Square { x: 0, y: 0 } }, :down)
  expect Search(puzzle).shortest_route() == bridge_solution
  expect verified(puzzle) is none
}

test "a puzzle with a spare crease is refused" {
  expect verified(Puzzle { ..bridge(), creases: [bridge_crease, Crease { edge: :right, line: 2 }] })
    is none
}

test "the check accepts just what the search does" (seed: u32) {
  var rng = random.new(seed)
  puzzle = samples.random_puzzle(edit rng)
  search = Search(puzzle)
  is_good = search.shortest_route() is not none
    and not puzzle.creases.any(crease => search.is_solvable_without(crease))
  expect (verified(puzzle) is not none) == is_good
}

test "a puzzle may add walls, a start and a goal to its design" {
  blank = Design { drawn: Sheet.blank(bridge().sheet.grid), creases: [bridge_crease] }
  expect verify(bridge(), blank) is not none
}

test "a puzzle that lacks a drawn wall is refused" {
  var design = samples.design_of(bridge())
  design.drawn.add_wall(Face { side: each(Side.all), square: Square { x: 2, y: 1 } }, :right)
  expect verify(bridge(), design) is none
}

test "a puzzle with another start, goal, grid or crease than its design's is refused" {
  whole = samples.design_of(bridge())
  design = each(
    Design { ..whole, start: Square { x: 1, y: 0 } },
    Design { ..whole, goal: Square { x: 1, y: 1 } },
    Design { ..whole, drawn: Sheet.blank(Grid { width: 3, height: 3 }) },
    Design { ..whole, creases: [bridge_crease, Crease { edge: :right, line: 2 }] },
  )

  expect verify(bridge(), design) is none
}

test "a wall that only one of its squares has is refused, even where it changes no route" {
  whole = bridge()
  var front = copy whole.sheet.front, back = copy whole.sheet.back
  edit rows = if each(Side.all) is :front { front } else { back }
  (x, direction) = each((0, Direction.right), (1, Direction.left))
  rows[1][x] |= direction.bit
  expect verified(Puzzle { ..whole, sheet: Sheet.of_rows(whole.sheet.grid, front, back) }) is none
}

fn verified_as(puzzle: Puzzle, difficulty: Difficulty) -> Maze? {
  verify(puzzle, Design { ..samples.design_of(puzzle), difficulty })
}

test "a range of moves includes both of its ends" {
  (low, high, fits) =
    each((4, 4, true), (1, 4, true), (4, 9999, true), (1, 3, false), (5, 9, false))
  expect (verified_as(bridge(), Difficulty { moves: MoveRange { low, high } }) is not none) == fits
}

test "a maze fits just the folds that the plain rules say it takes" (seed: u32) {
  var rng = random.new(seed)
  puzzle = samples.random_maze(edit rng)
  wins = plain_play.wins(puzzle, 6)
  (fewest_folds, moves) = wins.min() else panic("so small a maze takes few folds")
  for folds in 1..=6 {
    found = verified_as(puzzle, Difficulty { folds })
    expect (found is not none) == (folds == fewest_folds and wins.all(win => win.1 >= moves))
    if found is some(maze) {
      expect count_folds(maze.solution) == folds and maze.solution.size == moves
    }
  }
}

test "of two equally short solutions, the one with the folds that were asked for is kept" {
  tied = samples.two_ways(5)
  usual = verified(tied)?.solution else panic("it's a maze")
  frugal = verified_as(tied, Difficulty { folds: 1 })?.solution else panic("it takes one fold")
  expect (usual.size, count_folds(usual)) == (13, 2)
  expect (frugal.size, count_folds(frugal)) == (13, 1)
  expect verified_as(tied, Difficulty { folds: 2 }) is none
}

test "a maze fits no number of folds if its shortest solution makes more than it has to" {
  wide = samples.two_ways(6)
  expect plain_play.wins(wide, 2) == [(1, 15), (2, 13)]
  expect verified_as(wide, Difficulty { folds: each(1, 2) }) is none
}
