import ./difficulty { Difficulty, MoveRange }
import ./folding { Crease }
import ./samples
import ./sheet { Face, Grid, Sheet, Side, Square, all_walls }

const quick = Effort { finalists: 2, work: 10_000_000 }

fn design_for(difficulty: Difficulty) -> Design {
  Design {
    drawn: Sheet.blank(Grid { width: 8, height: 8 }),
    creases: [Crease { edge: :left, line: 3 }],
    difficulty,
  }
}

const three_folds = Difficulty { folds: 3 }

test "a seed repeats its maze, and another gives a new one" {
  design = design_for(three_folds)
  expect find(design, 1, quick) == find(design, 1, quick)
  expect find(design, 1, quick) != find(design, 2, quick)
}

test "passages fill both sides, however short the route" {
  design = design_for(each(three_folds, Difficulty { moves: MoveRange { low: 4, high: 8 } }))
  made = find(design, each(1, 2, 3), quick) else panic("it found none")
  for square in made.sheet.grid.squares() {
    expect Side.all.all(side => made.sheet.walls(Face { side, square }) != all_walls)
  }
}

test "it finds a way between a drawn start and goal" {
  var design = design_for(three_folds)
  design.start = Square { x: 0, y: 0 }
  design.goal = each(Square { x: 7, y: 7 }, Square { x: 0, y: 7 })
  made = find(design, 1, quick) else panic("it found none")
  expect made.start == design.start and made.goal == design.goal
}

test "it gives up on what can't be made" {
  asked = each(Difficulty { folds: 12 }, Difficulty { moves: MoveRange { low: 1, high: 3 } })
  expect find(design_for(asked), 1, quick) is none
}

test "it makes a route of an exact length, even one that covers most of the sheet" {
  (folds, moves) = each((1, 4), (1, 41), (1, 70), (3, 40), (3, 65))
  asked = Difficulty { folds, moves: MoveRange { low: moves, high: moves } }
  made = find(design_for(asked), 1, quick) else panic("it found none")
  expect Search(made).shortest_route()?.size == moves
}

test "if only moves are asked for, it folds a flap again where the drawn walls need that" {
  drawn = find(design_for(three_folds), 1, quick) else panic("it found none")
  design = Design {
    ..samples.design_of(drawn),
    difficulty: Difficulty { moves: MoveRange { low: 1, high: 99 } },
  }

  expect find(design, 2, quick) == drawn
}
