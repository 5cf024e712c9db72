import random
import ./samples { bridge, bridge_crease, bridge_solution }

// The plain search. It returns the fewest moves to each place, by trying every move of the rules.
fn distances(puzzle: Puzzle, creases: [Crease]) -> Map<Place, Int> {
  moves = Direction.all.map(direction => Move.walk(direction))
    + creases.map(crease => Move.fold(crease))
    + [Move.unfold]
  var found = Map.of_pairs([(puzzle.first_place(), 0)])
  var layer: List<Place> = [puzzle.first_place()]
  var distance = 0
  while not layer.is_empty() {
    distance += 1
    var next_layer = List<Place>()
    for place in layer {
      for move in moves {
        if puzzle.after(place, move) is some(next) and not found.has(next) {
          found[next] = distance
          next_layer.push(next)
        }
      }
    }

    layer = next_layer
  }

  found
}

fn fewest_moves(puzzle: Puzzle, found: Map<Place, Int>) -> Int? {
  found.filter_map((place, distance) => if puzzle.is_won(place) { distance } else { none }).min()
}

test "the bridge is solved by its fold, and not without it" {
  search = Search(bridge())
  expect search.shortest_route() == bridge_solution
  expect not search.is_solvable_without(bridge_crease)
}

test "the route is legal, and as short as the plain search's" (seed: u32) {
  var rng = random.new(seed)
  puzzle = samples.random_puzzle(edit rng)
  route = Search(puzzle).shortest_route()
  expect route?.size == fewest_moves(puzzle, distances(puzzle, puzzle.creases))
  if route is some(moves) { expect puzzle.is_solved_by(moves) }
}

test "without a crease, it reaches what the plain search does" (seed: u32) {
  var rng = random.new(seed)
  puzzle = samples.random_puzzle(edit rng)
  search = Search(puzzle)
  found = distances(puzzle, puzzle.creases[1..])
  is_solvable = fewest_moves(puzzle, found) is not none
  expect search.is_solvable_without(puzzle.creases[0]) == is_solvable
  if not is_solvable {
    expect Set.of(search.places_without(puzzle.creases[0])) == Set.of(found.keys())
  }
}
