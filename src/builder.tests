import ./samples
import ./search { Search }
import ./sheet { Grid }

fn random_design(edit rng: random.Rng) -> Design {
  grid = Grid { width: rng.between(5, 10), height: rng.between(5, 10) }
  Design {
    drawn: samples.random_sheet(grid, rng.between(5, 30), edit rng),
    creases: rng.sample(samples.all_creases(grid), rng.between(1, 4)),
  }
}

test "a candidate keeps the drawn walls, and its carved route solves it" (seed: u32) {
  var rng = random.new(seed)
  design = random_design(edit rng)
  for _ in 0..5 {
    candidate = build(design, 0.5, edit rng) else continue
    expect samples.keeps_walls(candidate.sheet, design.drawn)
    expect Search(candidate).shortest_route() is not none
  }
}

test "a candidate uses the chosen start and goal, and leaves no square walled in" {
  var rng = random.new(1), built = 0
  design = Design {
    drawn: Sheet.blank(Grid { width: 8, height: 6 }),
    creases: [Crease { edge: :left, line: 2 }],
    start: Square { x: 0, y: 0 },
    goal: Square { x: 7, y: 5 },
  }

  for _ in 0..40 {
    candidate = build(design, 0.5, edit rng) else continue
    built += 1
    expect candidate.start == design.start and candidate.goal == design.goal
    for square in candidate.sheet.grid.squares() {
      expect Side.all.all(side => candidate.sheet.walls(Face { side, square }) != sheet.all_walls)
    }
  }

  expect built > 0
}
