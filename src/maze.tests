import random
import ./folding { Crease }
import ./samples { bridge, bridge_crease, bridge_solution }
import ./sheet { Direction, Face, Grid, Sheet, Side, Square }

fn verified(puzzle: Puzzle) -> Maze? { verify(puzzle, samples.design_of(puzzle)) }

test "the bridge is a maze" { expect verified(bridge())?.solution == bridge_solution }

test "a puzzle with no solution is refused" {
  var puzzle = bridge()
  puzzle.sheet.add_wall(Face { side: :back, square: Square { x: 0, y: 0 } }, :down)
  expect verified(puzzle) is none
}

test "a puzzle that can be solved flat is refused, even if folding is quicker" {
  var puzzle = bridge()
  puzzle.sheet.remove_wall(Face { side: :front, square: Square { x: 0, y: 0 } }, :down)
  expect Search(puzzle).shortest_route() == bridge_solution
  expect verified(puzzle) is none
}

test "a puzzle with a spare crease is refused" {
  expect verified(Puzzle { ..bridge(), creases: [bridge_crease, Crease { edge: :right, line: 2 }] })
    is none
}

test "the check accepts just what the search does" (seed: u32) {
  var rng = random.new(seed)
  puzzle = samples.random_puzzle(edit rng)
  search = Search(puzzle)
  is_good = search.shortest_route() is not none
    and not puzzle.creases.any(crease => search.is_solvable_without(crease))
  expect (verified(puzzle) is not none) == is_good
}

test "a puzzle may add walls, a start and a goal to its design" {
  blank = Design { drawn: Sheet.blank(bridge().sheet.grid), creases: [bridge_crease] }
  expect verify(bridge(), blank) is not none
}

test "a puzzle that lacks a drawn wall is refused" {
  var design = samples.design_of(bridge())
  design.drawn.add_wall(Face { side: each(Side.all), square: Square { x: 2, y: 1 } }, :right)
  expect verify(bridge(), design) is none
}

test "a puzzle with another start, goal, grid or crease than its design's is refused" {
  whole = samples.design_of(bridge())
  design = each(
    Design { ..whole, start: Square { x: 1, y: 0 } },
    Design { ..whole, goal: Square { x: 1, y: 1 } },
    Design { ..whole, drawn: Sheet.blank(Grid { width: 3, height: 3 }) },
    Design { ..whole, creases: [bridge_crease, Crease { edge: :right, line: 2 }] },
  )

  expect verify(bridge(), design) is none
}

test "a wall that only one of its squares has is refused, even where it changes no route" {
  whole = bridge()
  var front = copy whole.sheet.front, back = copy whole.sheet.back
  edit rows = if each(Side.all) is :front { front } else { back }
  (x, direction) = each((0, Direction.right), (1, Direction.left))
  rows[1][x] |= direction.bit
  expect verified(Puzzle { ..whole, sheet: Sheet.of_rows(whole.sheet.grid, front, back) }) is none
}
