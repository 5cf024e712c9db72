import random
import ./plain_builder
import ./samples
import ./search { Search }
import ./sheet { Face, Grid }

// Returns a design that has room for a route, and no drawn start or goal.
fn roomy_design(edit rng: random.Rng) -> Design {
  grid = Grid { width: rng.between(5, 10), height: rng.between(5, 10) }
  Design {
    drawn: samples.random_sheet(grid, rng.between(5, 30), edit rng),
    creases: rng.sample(samples.all_creases(grid), rng.between(1, 4)),
  }
}

test "a candidate keeps the drawn walls, and its carved route solves it" (seed: u32) {
  var rng = random.new(seed)
  design = roomy_design(edit rng)
  var dice = Dice(seed), tree = Tree()
  for _ in 0..5 {
    candidate = Site(design).build(0.5, edit tree, edit dice) else continue
    expect samples.keeps_walls(candidate.sheet, design.drawn)
    expect Search(candidate).shortest_route() is not none
  }
}

test "a candidate uses the chosen start and goal, and leaves no square walled in" {
  var dice = Dice(1), tree = Tree(), built = 0
  design = Design {
    drawn: Sheet.blank(Grid { width: 8, height: 6 }),
    creases: [Crease { edge: :left, line: 2 }],
    start: Square { x: 0, y: 0 },
    goal: Square { x: 7, y: 5 },
  }

  for _ in 0..40 {
    candidate = Site(design).build(0.5, edit tree, edit dice) else continue
    built += 1
    expect candidate.start == design.start and candidate.goal == design.goal
    for square in candidate.sheet.grid.squares() {
      expect Side.all.all(side => candidate.sheet.walls(Face { side, square }) != sheet.all_walls)
    }
  }

  expect built > 0
}

fn expect_plain_puzzles(design: Design, seed: u64, tries: Int) {
  site = Site(design)
  var dice = Dice(seed), rng = random.new(seed), tree = Tree()
  for number in 0..tries {
    sprawl = 1.0 / F64(1 + number % 4)
    expect site.build(sprawl, edit tree, edit dice) == plain_builder.build(design, sprawl, edit rng)
    expect dice.draw() == rng.next()
  }
}

test "it builds what the plain version does" (seed: u32) {
  var rng = random.new(seed)
  expect_plain_puzzles(samples.random_design(9, edit rng), seed, 4)
}

test "it builds what the plain version does on large sheets" {
  var rng = random.new(each(0..6))
  design = samples.random_design(32, edit rng)
  expect_plain_puzzles(design, 1, 4)
  expect_plain_puzzles(
    Design {
      ..design,
      drawn: samples.random_sheet(sheet.largest_grid, 8, edit rng),
      creases: samples.largest_creases,
    },
    1,
    2,
  )
}
