import random
import ./samples
import ./sheet { Grid, largest_grid }

fn cell_of(sight: Sight?) -> Cell {
  shown = sight else return no_paper
  if shown.face.side is :back { shown.walls | on_flap } else { shown.walls }
}

fn expect_plain_view(sheet: Sheet, folds: [Crease]) {
  var view = View.flat(sheet)
  for crease in folds { view = view.folded(sheet, crease) }

  for square in largest_grid.squares() {
    expect view.cell(square) == cell_of(folding.look(sheet, folds, square))
  }
}

test "a view matches the square-by-square version" (grid: Grid, seed: u32) {
  var rng = random.new(seed)
  sheet = samples.random_sheet(grid, 2, edit rng)
  expect_plain_view(sheet, samples.random_folds(grid, rng.below(5), edit rng))
}

test "every crease of the largest sheet matches the square-by-square version" {
  var rng = random.new(1)
  sheet = samples.random_sheet(largest_grid, 2, edit rng)
  for crease in samples.all_creases(sheet.grid) { expect_plain_view(sheet, [crease]) }
}

test "a back that's tipped over is one that's turned over, upside down" (grid: Grid, seed: u32) {
  var rng = random.new(seed)
  sheet = samples.random_sheet(grid, 2, edit rng)
  (tipped, turned) = (View.tipped_over(sheet), View.turned_over(sheet))
  for square in grid.squares() {
    opposite = Square { x: grid.width - 1 - square.x, y: grid.height - 1 - square.y }
    for direction in Direction.all {
      expect (tipped.cell(square) & direction.bit != 0)
        == (turned.cell(opposite) & direction.opposite().bit != 0)
    }
  }
}

test "a grid line shows a wall if a square on either side of it does" (grid: Grid, seed: u32) {
  var rng = random.new(seed)
  sheet = samples.random_sheet(grid, 4, edit rng)
  var view = View.flat(sheet)
  for crease in samples.random_folds(grid, rng.below(3), edit rng) {
    view = view.folded(sheet, crease)
  }

  var level = [u64(0); max_extent + 1], upright = [u64(0); max_extent]
  for square in grid.squares().filter(each => view.area.has(each)) {
    cell = view.cell(square)
    if cell & Direction.up.bit != 0 { level[square.y] |= u64(1) << square.x }
    if cell & Direction.down.bit != 0 { level[square.y + 1] |= u64(1) << square.x }
    if cell & Direction.left.bit != 0 { upright[square.y] |= u64(1) << square.x }
    if cell & Direction.right.bit != 0 { upright[square.y] |= u64(2) << square.x }
  }

  for line in view.area.top..=view.area.bottom { expect view.level_walls(line) == level[line] }
  for y in view.area.top..view.area.bottom { expect view.upright_walls(y) == upright[y] }
}
