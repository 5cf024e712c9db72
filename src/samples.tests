// Random sheets and creases, for the other tests.
import random
import ./folding { Area, Crease, Edge }
import ./sheet { Direction, Face, Grid, Sheet, Side }

// Returns a sheet on which about one wall in `one_in` is present.
pub fn random_sheet(grid: Grid, one_in: Int, edit rng: random.Rng) -> Sheet {
  var sheet = Sheet.blank(grid)
  for side in Side.all {
    for square in grid.squares() {
      for direction in Direction.all {
        is_seen_twice = direction is :up | :left and grid.neighbor(square, direction) is not none
        if not is_seen_twice and rng.below(one_in) == 0 {
          sheet.add_wall(Face { side, square }, direction)
        }
      }
    }
  }

  sheet
}

pub fn all_creases(grid: Grid) -> List<Crease> {
  var creases = List<Crease>()
  for edge in Edge.all {
    for depth in 1..sheet.max_extent {
      if Crease.at_depth(grid, edge, depth) is some(crease) { creases.push(crease) }
    }
  }

  creases
}

// Returns up to `count` folds that can be made one after another.
pub fn random_folds(grid: Grid, count: Int, edit rng: random.Rng) -> List<Crease> {
  var folds = List<Crease>(), area = Area.of_grid(grid)
  for _ in 0..count {
    crease = rng.choice(all_creases(grid).filter(each => area.can_fold(each))) else break
    folds.push(crease)
    area = area.folded(crease)
  }

  folds
}
