import random
import ./folding { Crease }
import ./samples { bridge, bridge_crease, bridge_solution }
import ./sheet { Face, Square }

test "the bridge is a maze" { expect verify(bridge())?.solution == bridge_solution }

test "a puzzle with no solution is refused" {
  var puzzle = bridge()
  puzzle.sheet.add_wall(Face { side: :back, square: Square { x: 0, y: 0 } }, :down)
  expect verify(puzzle) is none
}

test "a puzzle that can be solved flat is refused, even if folding is quicker" {
  var puzzle = bridge()
  puzzle.sheet.remove_wall(Face { side: :front, square: Square { x: 0, y: 0 } }, :down)
  expect Search(puzzle).shortest_route() == bridge_solution
  expect verify(puzzle) is none
}

test "a puzzle with a spare crease is refused" {
  expect verify(Puzzle { ..bridge(), creases: [bridge_crease, Crease { edge: :right, line: 2 }] })
    is none
}

test "the check accepts just what the search does" (seed: u32) {
  var rng = random.new(seed)
  puzzle = samples.random_puzzle(edit rng)
  search = Search(puzzle)
  is_good = search.shortest_route() is not none
    and not puzzle.creases.any(crease => search.is_solvable_without(crease))
  expect (verify(puzzle) is not none) == is_good
}
