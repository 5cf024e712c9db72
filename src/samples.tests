// Sheets, creases and puzzles for the other tests.
import random
import ./design { Design }
import ./folding { Area, Crease, Edge }
import ./puzzle { Move, Place, Puzzle }
import ./search { Search }
import ./sheet { Direction, Face, Grid, Sheet, Side, Square }
import ./evidence { Terrain }

// Returns a sheet on which about one wall in `one_in` is present.
pub fn random_sheet(grid: Grid, one_in: Int, edit rng: random.Rng) -> Sheet {
  var sheet = Sheet.blank(grid)
  for side in Side.all {
    for square in grid.squares() {
      for direction in Direction.all {
        is_seen_twice = direction is :up | :left and grid.neighbor(square, direction) is not none
        if not is_seen_twice and rng.below(one_in) == 0 {
          sheet.add_wall(Face { side, square }, direction)
        }
      }
    }
  }

  sheet
}

pub fn all_creases(grid: Grid) -> List<Crease> {
  var creases = List<Crease>()
  for edge in Edge.all {
    for depth in 1..sheet.max_extent {
      if Crease.at_depth(grid, edge, depth) is some(crease) { creases.push(crease) }
    }
  }

  creases
}

// Returns up to `count` folds that can be made one after another.
pub fn random_folds(grid: Grid, count: Int, edit rng: random.Rng) -> List<Crease> {
  var folds = List<Crease>(), area = Area.of_grid(grid)
  for _ in 0..count {
    crease = rng.choice(all_creases(grid).filter(each => area.can_fold(each))) else break
    folds.push(crease)
    area = area.folded(crease)
  }

  folds
}

// Returns a puzzle that's small enough for a slow search. It may have no solution, or a flat one.
pub fn random_puzzle(edit rng: random.Rng) -> Puzzle {
  grid = Grid { width: rng.between(3, 7), height: rng.between(2, 6) }
  choices = all_creases(grid)
  ends = rng.sample(grid.squares(), 2)
  Puzzle {
    sheet: random_sheet(grid, rng.between(2, 3), edit rng),
    creases: rng.sample(choices, rng.between(1, min(choices.size, puzzle.max_creases))),
    start: ends[0],
    goal: ends[1],
  }
}

// Returns a puzzle that has a solution and needs every crease. Its walls fall by chance, so its
// route needn't be of a kind that the builder carves.
pub fn random_maze(edit rng: random.Rng) -> Puzzle {
  loop {
    puzzle = random_puzzle(edit rng)
    search = Search(puzzle)
    if search.shortest_route() is none { continue }
    if not puzzle.creases.any(crease => search.is_solvable_without(crease)) { return puzzle }
  }
}

// Returns a design with few or many walls, which may have a start, a goal, both or neither.
pub fn random_design(max_extent: Int, edit rng: random.Rng) -> Design {
  grid = Grid { width: rng.between(3, max_extent), height: rng.between(2, max_extent) }
  ends = rng.sample(grid.squares(), 2)
  Design {
    drawn: random_sheet(grid, rng.between(4, 30), edit rng),
    creases: rng.sample(all_creases(grid), rng.between(1, puzzle.max_creases)),
    start: if rng.chance(0.5) { ends[0] } else { none },
    goal: if rng.chance(0.5) { ends[1] } else { none },
  }
}

// Returns the design in which all of a puzzle is drawn.
pub fn design_of(puzzle: Puzzle) -> Design {
  Design { drawn: puzzle.sheet, creases: puzzle.creases, start: puzzle.start, goal: puzzle.goal }
}

// A crease at each edge of the largest grid.
pub const largest_creases: List<Crease> = [
  Crease { edge: :left, line: 9 },
  Crease { edge: :right, line: 24 },
  Crease { edge: :top, line: 3 },
  Crease { edge: :bottom, line: 26 },
]

pub fn keeps_walls(sheet: Sheet, drawn: Sheet) -> Bool {
  Side.all.all(side => sheet.grid.squares().all(square => {
    face = Face { side, square }
    drawn.walls(face) & ~sheet.walls(face) == 0
  }))
}

// Returns the places that have a height of 0.
pub fn place_set(terrain: Terrain) -> Set<Place> {
  var set = Set<Place>()
  for folds, heights in terrain {
    for y, row in heights {
      for x, height in row {
        if height == 0 { set.add(Place { folds, square: Square { x, y } }) }
      }
    }
  }

  set
}

pub const bridge_crease = Crease { edge: :left, line: 1 }

// The smallest puzzle. A wall cuts the front in two, and the back of the first column leads past
// it.
//
//   +---+---+---+
//   |   :     S |
//   +---+---+---+
//   |   :     G |
//   +---+---+---+
pub fn bridge() -> Puzzle {
  var sheet = Sheet.blank(Grid { width: 3, height: 2 })
  for x in 0..3 {
    sheet.add_wall(Face { side: :front, square: Square { x, y: 0 } }, :down)
  }

  Puzzle {
    sheet,
    creases: [bridge_crease],
    start: Square { x: 2, y: 0 },
    goal: Square { x: 2, y: 1 },
  }
}

pub const bridge_solution: List<Move> = [
  :fold(bridge_crease),
  :walk(:left),
  :walk(:down),
  :walk(:right),
]

// The route goes up over the flap twice. In between, it either passes under the flap, which takes
// another fold and 13 moves in all, or goes around by the last column.
//
//   +---+---+---+---+---+
//   |   |     G |   |   |
//   +---+---+---+---+---+
//   |   |               |
//   +---+   +---+---+   +
//   |   |       |   |   |
//   +---+---+   +---+   +
//   |   |               |
//   +---+---+---+---+---+
//   |   |     S |   |   |
//   +---+---+---+---+---+
pub fn two_ways(width: sheet.Extent) -> Puzzle {
  var sheet = Sheet.solid(Grid { width, height: 5 })
  for y in [0, 1, 3, 4] {
    sheet.remove_wall(Face { side: :back, square: Square { x: 0, y } }, :left)
  }

  for y in [1, 4] {
    sheet.remove_wall(Face { side: :back, square: Square { x: 0, y } }, :up)
  }

  for y in 0..5 { sheet.remove_wall(front_face(2, y), :left) }
  for (x, y) in [(1, 2), (2, 3), (width - 1, 2), (width - 1, 3)] {
    sheet.remove_wall(front_face(x, y), :up)
  }

  for x in 3..width {
    for y in [1, 3] { sheet.remove_wall(front_face(x, y), :left) }
  }

  Puzzle {
    sheet,
    creases: [bridge_crease],
    start: Square { x: 2, y: 4 },
    goal: Square { x: 2, y: 0 },
  }
}

fn front_face(x: sheet.Coordinate, y: sheet.Coordinate) -> Face {
  Face { side: :front, square: Square { x, y } }
}
