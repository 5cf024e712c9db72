import ./samples { bridge, bridge_crease, bridge_solution }
import ./sheet { Grid }

test "a fold leads past a wall that blocks the flat sheet" {
  expect bridge().is_solved_by(bridge_solution)
  expect bridge().follow([:walk(:down)]) is none
  expect not bridge().is_solved_by([])
}

test "a fold may not cover or lift the player's square" {
  fold = Move.fold(bridge_crease)
  expect bridge().follow([fold]) is not none
  expect bridge().follow([:walk(:left), fold]) is none
  expect bridge().follow([:walk(:left), :walk(:left), fold]) is none
}

test "a flap can't be opened while the player is on it" {
  fold = Move.fold(bridge_crease)
  expect bridge().follow([fold, :unfold]) == bridge().first_place()
  expect bridge().follow([fold, :walk(:left), :unfold]) is none
  expect bridge().follow([:unfold]) is none
}

test "only the puzzle's creases fold, and each just once" {
  expect bridge().follow([:fold(bridge_crease), :fold(bridge_crease)]) is none
  expect Puzzle { ..bridge(), creases: [Crease { edge: :right, line: 2 }] }.follow([
    :fold(bridge_crease),
  ]) is none
}

test "the player can't walk off the paper" {
  expect bridge().follow([:walk(each(:up, :right))]) is none
  expect bridge().follow([:fold(bridge_crease), :walk(:left), :walk(:left)]) is none
}

test "a wall on either layer blocks the edge of a flap" {
  var puzzle = bridge()
  face = each(
    Face { side: :back, square: Square { x: 0, y: 0 } },
    Face { side: :front, square: Square { x: 2, y: 0 } },
  )
  puzzle.sheet.add_wall(face, :left)
  expect not puzzle.is_solved_by(bridge_solution)
}

test "standing on the flap that hides the goal doesn't win" {
  puzzle = Puzzle { ..bridge(), goal: Square { x: 1, y: 0 } }
  expect puzzle.is_solved_by([:walk(:left)])
  expect not puzzle.is_solved_by([:fold(bridge_crease), :walk(:left)])
}

test "a player on one flap may make a fold that leaves it showing" {
  left = Crease { edge: :left, line: 1 }
  top = Crease { edge: :top, line: 1 }
  puzzle = Puzzle {
    sheet: Sheet.blank(Grid { width: 3, height: 3 }),
    creases: [left, top],
    start: Square { x: 2, y: 2 },
    goal: Square { x: 0, y: 0 },
  }

  expect puzzle.follow([:fold(left), :walk(:left), :fold(top), :walk(:up)])
    == Place { folds: [left, top], square: Square { x: 1, y: 1 } }
}
