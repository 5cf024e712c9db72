import random
import ./design { Design }
import ./plain_builder
import ./plain_play
import ./plain_search
import ./puzzle { Place, count_folds }
import ./sheet { Face }
import ./samples { bridge, bridge_crease, bridge_solution }

fn fewest_moves(puzzle: Puzzle, found: Map<Place, Int>) -> Int? {
  found.filter_map((place, distance) => if puzzle.is_won(place) { distance } else { none }).min()
}

test "the bridge is solved by its fold, and not without it" {
  search = Search(bridge())
  expect search.shortest_route() == bridge_solution
  expect not search.is_solvable_without(bridge_crease)
}

test "the route is legal, and as short as the rules allow" (seed: u32) {
  var rng = random.new(seed)
  puzzle = samples.random_puzzle(edit rng)
  route = Search(puzzle).shortest_route()
  expect route?.size == fewest_moves(puzzle, plain_play.distances(puzzle, puzzle.creases))
  if route is some(moves) { expect puzzle.is_solved_by(moves) }
}

test "without a crease, it reaches what the rules allow" (seed: u32) {
  var rng = random.new(seed)
  puzzle = samples.random_puzzle(edit rng)
  search = Search(puzzle)
  found = plain_play.distances(puzzle, puzzle.creases[1..])
  is_solvable = fewest_moves(puzzle, found) is not none
  expect search.is_solvable_without(puzzle.creases[0]) == is_solvable
  if not is_solvable {
    expect samples.place_set(search.terrain_without(puzzle.creases[0])) == Set.of(found.keys())
  }
}

test "its distances are the fewest moves by the rules" (seed: u32) {
  var rng = random.new(seed)
  puzzle = samples.random_puzzle(edit rng)
  found = plain_play.distances(puzzle, puzzle.creases)
  limit = fewest_moves(puzzle, found) else 1000
  for folds, heights in Search(puzzle).distances(Height(limit)) {
    for square in puzzle.sheet.grid.squares() {
      expect heights[square.y][square.x]
        == min(found.get(Place { folds, square }) else limit, limit)
    }
  }
}

test "its counts of folds are the fewest by the rules" (seed: u32) {
  var rng = random.new(seed)
  puzzle = samples.random_puzzle(edit rng)
  limit = rng.between(1, 4)
  found = plain_play.distances_by_folds(puzzle, limit)
  for folds, heights in Search(puzzle).fold_terrain(u8(limit)) {
    for square in puzzle.sheet.grid.squares() {
      height = Int(heights[square.y][square.x])
      for count in 0..height { expect not found.has((Place { folds, square }, count)) }
      expect height == limit or found.has((Place { folds, square }, height))
    }
  }
}

test "it finds the shortest route with the fewest folds, and none with another number" (seed: u32) {
  var rng = random.new(seed)
  puzzle = if rng.chance(0.5) {
    samples.random_maze(edit rng)
  } else {
    samples.random_puzzle(edit rng)
  }

  best = plain_play.wins(puzzle, 4).min()
  for folds in 0..=4 {
    route = Search(puzzle).route_with_folds(u8(folds))
    expect route.map(moves => (Int(count_folds(moves)), Int(moves.size)))
      == if best?.0 == folds { best } else { none }
    if route is some(moves) { expect puzzle.is_solved_by(moves) }
  }
}

test "a route can't make a spare fold, and then open it on a square that takes fewer" {
  // Now the way around starts after passing under the flap, and leads straight to G.
  var puzzle = samples.two_ways(6)
  puzzle.sheet.add_wall(Face { side: :front, square: Square { x: 2, y: 3 } }, :right)
  puzzle.sheet.remove_wall(Face { side: :front, square: Square { x: 5, y: 1 } }, :up)
  for x in 3..6 {
    puzzle.sheet.remove_wall(Face { side: :front, square: Square { x, y: 0 } }, :left)
  }

  route = Search(puzzle).route_with_folds(1) else panic("one fold wins")
  expect plain_play.wins(puzzle, 2) == [(1, 16), (2, 13)]
  expect (count_folds(route), route.size) == (1, 16)
}

fn expect_plain_answers(puzzle: Puzzle) {
  search = Search(puzzle)
  plain = plain_search.Search(puzzle)
  expect search.shortest_route() == plain.shortest_route()
  for crease in puzzle.creases {
    expect search.is_solvable_without(crease) == plain.is_solvable_without(crease)
  }

  if plain.shortest_route() is some(route) {
    expect search.forks_along(route) == plain_search.forks(puzzle, route)
  }
}

test "it gives the plain search's answers" (seed: u32) {
  var rng = random.new(seed)
  expect_plain_answers(samples.random_puzzle(edit rng))
}

test "it gives the plain search's answers on the largest sheet" {
  var rng = random.new(each(0..3))
  drawn = samples.random_sheet(sheet.largest_grid, 20, edit rng)
  design = Design { drawn, creases: samples.largest_creases }
  for _ in 0..3 {
    if plain_builder.build(design, 0.3, edit rng) is some(candidate) {
      expect_plain_answers(candidate)
    }
  }

  far = Square { x: 31, y: 31 }
  expect_plain_answers(Puzzle {
    sheet: drawn,
    creases: design.creases,
    start: Square { x: 0, y: 0 },
    goal: far,
  })
}

test "a fork is a square with a way on and a wrong turn" {
  var puzzle = bridge()
  expect Search(puzzle).forks_along([:walk(:left), :walk(:left)]) == 0
  puzzle.sheet.remove_wall(Face { side: :front, square: Square { x: 1, y: 0 } }, :down)
  expect Search(puzzle).forks_along([:walk(:left), :walk(:left)]) == 1
}
