import random
import ./plain_play
import ./puzzle { Place }
import ./samples { bridge, bridge_crease }
import ./search { Search }

// The plain version, which tries each move from each place by the rules.
fn is_plainly_trapped(puzzle: Puzzle, banned: Crease, places: Set<Place>) -> Bool {
  moves = Direction.all.map(direction => Move.walk(direction))
    + puzzle.creases.filter(crease => crease != banned).map(crease => Move.fold(crease))
    + [Move.unfold]
  places.has(puzzle.first_place())
    and places.all(
      place => not puzzle.is_won(place)
        and moves.all(move => puzzle.after(place, move) is not some(next) or places.has(next))
    )
}

test "evidence that leaves out a place is refused" {
  var terrain = Search(bridge()).terrain_without(bridge_crease)
  expect is_trapped(bridge(), bridge_crease, terrain)
  edit heights = terrain.get(List<Crease>()) else panic("the flat sheet is missing")
  heights[0][each(0..3)] = 1
  expect not is_trapped(bridge(), bridge_crease, terrain)
}

test "evidence is judged as the plain rules judge it, even with a place changed" (seed: u32) {
  var rng = random.new(seed)
  puzzle = samples.random_puzzle(edit rng)
  banned = puzzle.creases[0]
  found = Search(puzzle).terrain_without(banned)
  for changes in 0..6 {
    var terrain = copy found
    if changes > 0 {
      folds = rng.choice(terrain.keys()) else panic("the flat sheet is missing")
      area = folding.area_after(puzzle.sheet.grid, folds)
      edit heights = terrain.get(folds) else panic("it was just listed")
      edit height =
        heights[rng.between(area.top, area.bottom - 1)][rng.between(area.left, area.right - 1)]
      height = 1 - height
    }

    expect is_trapped(puzzle, banned, terrain)
      == is_plainly_trapped(puzzle, banned, samples.place_set(terrain))
  }
}

test "evidence that leaves out a folding is refused" {
  spare = Crease { edge: :right, line: 2 }
  puzzle = Puzzle { ..bridge(), creases: [bridge_crease, spare] }
  var terrain = Search(puzzle).terrain_without(spare)
  _ = terrain.swap_remove(List<Crease>.filled(1, bridge_crease))
  expect not is_trapped(puzzle, spare, terrain)
}

test "a goal is as far as its shortest route, and no evidence makes it farther" (seed: u32) {
  var rng = random.new(seed)
  puzzle = samples.random_puzzle(edit rng)
  search = Search(puzzle)
  fewest = Height(search.shortest_route()?.size else return)
  expect is_far(puzzle, fewest, search.distances(fewest))
  expect not is_far(puzzle, fewest + 1, search.distances(fewest + 1))

  // This hides the last move, by making it climb 2.
  expect not is_far(puzzle, fewest + 1, with_summit_raised(search.distances(fewest), fewest))
}

fn with_summit_raised(take terrain: Terrain, summit: Height) -> Terrain {
  for _, edit heights in terrain {
    for edit row in heights {
      for edit height in row {
        if height == summit { height += 1 }
      }
    }
  }

  terrain
}

test "a goal is as many folds away as it takes, and no evidence makes it more" (seed: u32) {
  var rng = random.new(seed)
  puzzle = samples.random_maze(edit rng)
  search = Search(puzzle)
  (folds, _) = plain_play.wins(puzzle, 6).min() else panic("so small a maze takes few folds")
  fewest = Height(folds)
  expect is_many_folds_away(puzzle, fewest, search.fold_terrain(u8(fewest)))
  expect not is_many_folds_away(puzzle, fewest + 1, search.fold_terrain(u8(fewest + 1)))

  // This hides the last fold, by making it climb 2.
  expect not is_many_folds_away(
    puzzle,
    fewest + 1,
    with_summit_raised(search.fold_terrain(u8(fewest)), fewest),
  )
}
