import ./contest { Effort }
import ./design { Design }
import ./generator
import ./samples { bridge, bridge_crease }
import ./sheet { Grid, Sheet }

fn moves_of(step: Step) -> List<Move> {
  var moves = step.changes.map(change => if change is :fold(crease) {
    Move.fold(crease)
  } else {
    Move.unfold
  })

  for run in step.runs {
    moves.append(List.filled(run.length, Move.walk(run.direction)))
  }

  moves
}

test "the bridge takes one step" {
  found = maze.verify(bridge(), samples.design_of(bridge())) else panic("no maze")
  [step] = steps_of(found) else panic("not one step")
  expect step.changes == [Change.fold(bridge_crease)] and step.folds == [bridge_crease]
  expect step.runs.map(run => (run.direction, run.length)) == [(:left, 1), (:down, 1), (:right, 1)]
}

test "the steps make the solution's moves, and each picture shows where they lead" {
  design = Design {
    drawn: Sheet.blank(Grid { width: 14, height: 14 }),
    creases: [Crease { edge: :left, line: 4 }, Crease { edge: :top, line: 4 }],
  }

  found = generator.generate(design, u64(each(0..6)), Effort { finalists: 1 })
  var moves = List<Move>()
  for step in steps_of(found) {
    expect 1 <= step.runs.size <= max_runs
    expect step.path.first() == found.puzzle.follow(moves)?.square
    moves.append(moves_of(step))
    place = found.puzzle.follow(moves) else panic("a move isn't allowed")
    expect step.folds == place.folds and step.path.last() == place.square
  }

  expect moves == found.solution
}
