import random
import ./difficulty { MoveRange }
import ./folding { Crease }
import ./plain_builder
import ./plain_play
import ./plain_search
import ./samples
import ./sheet { Direction, Face, Grid, Sheet, Square }

const quick = Effort { tries: 400, finalists: 2 }

fn blank_design(width: sheet.Extent, height: sheet.Extent, depths: [(Edge, Int)]) -> Design {
  grid = Grid { width, height }
  creases = depths.map(((edge, depth)) => Crease.at_depth(grid, edge, depth) else panic("too deep"))
  Design { drawn: Sheet.blank(grid), creases }
}

// Returns none if the design is refused, for either reason.
fn offered(design: Design, seed: u64, effort: Effort) -> Maze? {
  generate(design, seed, effort) catch _ { none }
}

test "it finds a maze for each kind of design" {
  design = each(
    blank_design(3, 2, [(:left, 1)]),
    blank_design(6, 7, [(:bottom, 3)]),
    blank_design(8, 6, [(:left, 2), (:right, 3)]),
    blank_design(8, 8, [(:top, 1), (:top, 3)]),
    blank_design(7, 7, [(:left, 2), (:right, 2), (:top, 2), (:bottom, 2)]),
  )

  expect offered(design, 1, quick)?.puzzle.creases == design.creases
}

test "a seed repeats its maze, and another gives a new one" {
  design = blank_design(6, 6, [(:left, 2)])
  expect offered(design, 1, quick)?.puzzle == offered(design, 1, quick)?.puzzle
  expect offered(design, 1, quick)?.puzzle != offered(design, 2, quick)?.puzzle
}

test "it keeps the drawn walls" (seed: u32) {
  var rng = random.new(seed), design = blank_design(7, 6, [(:right, 2), (:top, 2)])
  design.drawn = samples.random_sheet(design.drawn.grid, 12, edit rng)
  if offered(design, seed, Effort { tries: 20, finalists: 1, work: 100_000 }) is some(found) {
    expect samples.keeps_walls(found.puzzle.sheet, design.drawn)
  }
}

test "it offers nothing if the drawn walls shut a flap" {
  var design = blank_design(5, 3, [(:left, 1)])
  for y in 0..3 {
    design.drawn.add_wall(Face { side: :back, square: Square { x: 0, y } }, :left)
  }

  expect generate(design, 1, Effort { tries: 30 }) fails NoDoor { edge: :left }
}

test "a goal that's walled in is hopeless, unless a flap leads to it" {
  var design = blank_design(7, 3, [(:left, 1)])
  design.start = Square { x: 4, y: 1 }
  for y in 0..3 {
    design.drawn.add_wall(Face { side: :front, square: Square { x: 6, y } }, :left)
  }

  expect is_hopeless(Design { ..design, goal: Square { x: 6, y: 0 } })

  split = blank_design(3, 2, [(:left, 1)])
  bridge = samples.bridge()
  expect not is_hopeless(Design {
    ..split,
    drawn: bridge.sheet,
    start: bridge.start,
    goal: bridge.goal,
  })
}

test "no try succeeds at a design that's called hopeless" (seed: u32) {
  var rng = random.new(seed)
  puzzle = samples.random_puzzle(edit rng)
  design = samples.design_of(puzzle)
  expect is_hopeless(design) == (plain_search.Search(puzzle).shortest_route() is none)
  if is_hopeless(design) {
    for _ in 0..20 { expect plain_builder.build(design, 0.5, edit rng) is none }
  }
}

// The plain version, which is made of the plain builder and the plain search. The tailor has none.
fn plain_generate(design: Design, seed: u64, effort: Effort) -> (Puzzle, List<Move>)? {
  var rng = random.new(seed), finalists = List<(Puzzle, List<Move>)>()
  for tries in 0..effort.tries {
    if finalists.size == effort.finalists { break }
    candidate =
      plain_builder.build(design, 0.1 + 0.9 / (1.0 + F64(tries) / 200.0), edit rng) else continue
    if plain_solution(candidate) is some(route) { finalists.push((candidate, route)) }
  }

  if finalists.is_empty() {
    return plain_as_drawn(design) else plain_tailored(design, seed, effort)
  }

  try finalists.max_by(((puzzle, route)) => (plain_search.forks(puzzle, route), route.size))
}

// Returns none unless the puzzle has a solution and needs every crease.
fn plain_solution(puzzle: Puzzle) -> List<Move>? {
  search = plain_search.Search(puzzle)
  if puzzle.creases.any(crease => search.is_solvable_without(crease)) { return none }
  search.shortest_route()
}

fn plain_as_drawn(design: Design) -> (Puzzle, List<Move>)? {
  var sheet = design.drawn
  sheet.add_front_border()
  drawn = Puzzle { sheet, creases: design.creases, start: try design.start, goal: try design.goal }
  (drawn, try plain_solution(drawn))
}

fn plain_tailored(design: Design, seed: u64, effort: Effort) -> (Puzzle, List<Move>)? {
  if sealed_edge(design) is not none { return none }
  difficulty = Difficulty { moves: MoveRange { low: 1, high: 9999 } }
  tailored = try tailor.find(Design { ..design, difficulty }, seed, effort)
  (tailored, try plain_solution(tailored))
}

fn expect_plain_maze(seed: u32) {
  var rng = random.new(seed)
  design = samples.random_design(7, edit rng)
  effort = Effort { tries: 12, finalists: rng.between(1, 5), work: 100_000 }
  expect offered(design, seed, effort).map(found => (found.puzzle, found.solution))
    == plain_generate(design, seed, effort)
}

test "it offers the maze that the plain version does" (seed: u32) { expect_plain_maze(seed) }

test "both versions offer a drawing that's a maze, if no try gave one" { expect_plain_maze(49157) }

test "a maze keeps all of its design, and has a full border on the front" (seed: u32) {
  var rng = random.new(seed)
  design = samples.random_design(10, edit rng)
  found = offered(design, seed, Effort { tries: 60, finalists: 1, work: 100_000 }) else return
  made = found.puzzle
  expect samples.keeps_walls(made.sheet, design.drawn) and made.creases == design.creases
  expect design.start is none or made.start == design.start
  expect design.goal is none or made.goal == design.goal
  expect has_full_border(made.sheet)
}

fn has_full_border(sheet: Sheet) -> Bool {
  sheet.grid.squares().all(square => Direction.all.all(direction => {
    face = Face { side: :front, square }
    sheet.neighbor(face, direction) is not none or sheet.has_wall(face, direction)
  }))
}

test "a drawing that's a maze already is never refused, however few the tries" (seed: u32) {
  var rng = random.new(seed)
  design = samples.design_of(samples.random_maze(edit rng))
  found = offered(design, seed, Effort { tries: rng.below(20) })
  expect found is some(made) and has_full_border(made.puzzle.sheet)
}

// Returns all that can be asked of a maze. That leaves out the folds if its shortest solution makes
// more than it has to.
fn difficulty_of(puzzle: Puzzle) -> Difficulty {
  wins = plain_play.wins(puzzle, 7)
  (folds, moves) = wins.min() else panic("so small a maze takes few folds")
  fewest = wins.map(win => win.1).min() else moves
  Difficulty {
    folds: if moves == fewest { folds } else { none },
    moves: MoveRange { low: fewest, high: fewest },
  }
}

test "the first search's maze, or the drawing in its place, is offered if it fits" (seed: u32) {
  var rng = random.new(seed), design = samples.random_design(6, edit rng)
  effort = Effort { tries: 20, finalists: 2, work: 100_000 }
  first = first_search(design, seed, effort, cores: 1) else as_drawn(design) else return
  design.difficulty = difficulty_of(first.puzzle)
  expect offered(design, seed, effort)?.puzzle == first.puzzle
}

test "a drawing that's a maze already, and fits, is never refused" (seed: u32) {
  var rng = random.new(seed)
  drawn = samples.random_maze(edit rng)
  design = Design { ..samples.design_of(drawn), difficulty: difficulty_of(drawn) }
  effort = Effort { tries: rng.below(20), work: rng.below(100_000) }
  expect offered(design, seed, effort) is not none
}

test "asking for nothing gives just what a range that rules out nothing does" (seed: u32) {
  var rng = random.new(seed)
  design = samples.random_design(7, edit rng)
  loose = Design { ..design, difficulty: Difficulty { moves: MoveRange { low: 1, high: 9999 } } }
  effort = Effort { tries: rng.below(4), finalists: 2, work: rng.below(200_000) }
  expect offered(design, seed, effort).map(found => (found.puzzle, found.solution))
    == offered(loose, seed, effort).map(found => (found.puzzle, found.solution))
}

test "it finds a maze that folds a flap again" {
  (design, folds) = each(
    (blank_design(5, 4, [(:left, 2)]), 2),
    (blank_design(8, 8, [(:bottom, 3)]), 3),
    (blank_design(8, 8, [(:right, 2), (:top, 2)]), 4),
    (blank_design(9, 8, [(:left, 1), (:left, 3)]), 3),
  )

  found = offered(Design { ..design, difficulty: Difficulty { folds } }, 1, quick)
    else panic("it found none")
  expect difficulty_of(found.puzzle).folds == folds
}

test "whatever it offers fits by the plain rules, and keeps its design" (seed: u32) {
  var rng = random.new(seed), design = samples.random_design(7, edit rng)
  low = rng.between(1, 30)
  range = MoveRange { low, high: low + rng.below(30) }
  folds = design.creases.size + rng.below(2)
  design.difficulty = match rng.below(3) {
    0 => Difficulty { folds }
    1 => Difficulty { moves: range }
    else => Difficulty { folds, moves: range }
  }

  found = offered(design, seed, Effort { tries: 5, finalists: 1, work: 500_000 }) else return
  made = found.puzzle
  actual = difficulty_of(made)
  expect design.difficulty.folds is none or actual.folds == folds
  expect actual.moves?.low == found.solution.size
  expect design.difficulty.moves is none or range.low <= found.solution.size <= range.high
  expect samples.keeps_walls(made.sheet, design.drawn) and has_full_border(made.sheet)
  expect design.start is none or made.start == design.start
  expect design.goal is none or made.goal == design.goal
}
