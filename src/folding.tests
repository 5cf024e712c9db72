import random
import ./samples
import ./sheet { Side }

// A model of real paper, which shares no code with `look`. Each position holds a pile of scraps,
// and a fold picks up whole piles and turns them over.
data Scrap {
  square: Square,
  side_up: Side = :front,
  is_reversed_across: Bool = false,
  is_reversed_down: Bool = false,
}

type Piles = Map<(Int, Int), List<Scrap>>

fn fold_piles(piles: Piles, crease: Crease) -> Piles {
  var folded = Piles(), lifted = Piles()
  line = crease.line
  for (x, y), pile in piles {
    match crease.edge {
      :left if x < line => lifted[(line + (line - x) - 1, y)] = pile
      :right if x >= line => lifted[(line - (x - line) - 1, y)] = pile
      :top if y < line => lifted[(x, line + (line - y) - 1)] = pile
      :bottom if y >= line => lifted[(x, line - (y - line) - 1)] = pile
      else => folded[(x, y)] = pile
    }
  }

  is_across = crease.edge is :left | :right
  for position, pile in lifted {
    for scrap in reverse pile {
      folded.get_or_insert(position, []).push(Scrap {
        square: scrap.square,
        side_up: if scrap.side_up is :front { :back } else { :front },
        is_reversed_across: scrap.is_reversed_across != is_across,
        is_reversed_down: scrap.is_reversed_down == is_across,
      })
    }
  }

  folded
}

fn sight_of(sheet: Sheet, scrap: Scrap) -> Sight {
  face = Face { side: scrap.side_up, square: scrap.square }
  var up = sheet.has_wall(face, :up), down = sheet.has_wall(face, :down)
  var left = sheet.has_wall(face, :left), right = sheet.has_wall(face, :right)
  if scrap.is_reversed_across { swap(edit left, edit right) }
  if scrap.is_reversed_down { swap(edit up, edit down) }
  Sight { face, walls: u8(Int(up) + 2 * Int(right) + 4 * Int(down) + 8 * Int(left)) }
}

test "folding shows the top of a pile of real paper" (grid: Grid, seed: u32) {
  var rng = random.new(seed)
  sheet = samples.random_sheet(grid, 2, edit rng)
  folds = samples.random_folds(grid, rng.below(5), edit rng)

  var piles: Piles = Map.of(grid.squares(), square => ((square.x, square.y), [Scrap { square }]))
  for crease in folds { piles = fold_piles(piles, crease) }

  for square in grid.squares() {
    top = piles.get((square.x, square.y))?.last()
    expect look(sheet, folds, square) == top.map(scrap => sight_of(sheet, scrap))
  }
}

test "a left flap shows the back, with its left and right walls swapped" {
  var sheet = Sheet.blank(Grid { width: 5, height: 2 })
  corner = Face { side: :back, square: Square { x: 0, y: 0 } }
  sheet.add_wall(corner, :left)
  sheet.add_wall(corner, :down)
  folds = [Crease { edge: :left, line: 2 }]

  expect look(sheet, folds, Square { x: 1, y: 0 }) is none
  expect look(sheet, folds, Square { x: 3, y: 0 })
    == Sight { face: corner, walls: Direction.right.bit | Direction.down.bit }
  expect look(sheet, folds, Square { x: 4, y: 0 })?.face.side == :front
}

test "a crease has to leave some of the front showing" {
  grid = Grid { width: 6, height: 7 }
  expect Crease.at_depth(grid, :right, 2) == Crease { edge: :right, line: 4 }
  expect Crease.at_depth(grid, :top, 3) == Crease { edge: :top, line: 3 }
  expect Crease.at_depth(grid, :left, each(Int.min_value(), 0, 3, 6, Int.max_value())) is none
}

test "a crease that's been lifted with a wider flap can't be folded" {
  area = area_after(Grid { width: 12, height: 2 }, [Crease { edge: :left, line: 3 }])
  expect not area.can_fold(Crease { edge: :left, line: each(2, 3) })
  expect area.can_fold(Crease { edge: :left, line: 4 })
}

test "tipping the sheet over swaps the top's creases with the bottom's, and leaves the others" {
  grid = Grid { width: 9, height: 7 }
  (edge, tipped) = each((Edge.top, Edge.bottom), (:bottom, :top), (:left, :left), (:right, :right))
  depth = each(1..=3)
  expect Crease.at_depth(grid, edge, depth)?.tipped_over(grid)
    == Crease.at_depth(grid, tipped, depth)
}
