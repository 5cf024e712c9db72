// A whole folded sheet as it looks from above, worked out a row of 32 squares at a time.
import masks
import ./folding { Area, Crease, Line, Sight }
import ./puzzle { Place, Puzzle }
import ./sheet { Coordinate, Direction, Face, Row, Sheet, Square, Walls, all_walls, max_extent }

// What shows at one position: its walls in the low four bits, and the flags below.
pub type Cell = u8

pub const on_flap: Cell = 16

// A position with no paper is walled in, so that a search needs no other test to stay out of it.
pub const no_paper: Cell = 32 | all_walls

type Lanes = [u8; max_extent]
type Cells = [Lanes; max_extent]

const empty_row: Lanes = [no_paper; max_extent]

pub type View { pub readonly area: Area, cells: Cells }

// These give the cell that a flap shows, for each set of walls on the back. The first swaps left
// with right, and the second swaps up with down.
const left_for_right: [Cell; 16] = [16, 17, 24, 25, 20, 21, 28, 29, 18, 19, 26, 27, 22, 23, 30, 31]

const up_for_down: [Cell; 16] = [16, 20, 18, 22, 17, 21, 19, 23, 24, 28, 26, 30, 25, 29, 27, 31]

pub fn View.cell(self, square: Square) -> Cell { @cells[square.y][square.x] }

pub inline fn View.row(self, y: Coordinate) -> [Cell; max_extent] { @cells[y] }

// Returns a bit for each column in which a wall shows on a level grid line. It may be on either
// layer.
pub simd fn View.level_walls(self, line: Line) -> u64 {
  require @area.top <= line <= @area.bottom
  claim every x in 0..=max_extent { has_bit(result, x) == @has_level_wall(x, line) }

  above = if line > @area.top { @walls_in_row(line - 1, :down) } else { 0 }
  below = if line < @area.bottom { @walls_in_row(line, :up) } else { 0 }
  above | below
}

// Returns a bit for each upright grid line on which a wall shows, in one row.
pub simd fn View.upright_walls(self, y: Coordinate) -> u64 {
  require @area.top <= y < @area.bottom
  claim every line in 0..=max_extent { has_bit(result, line) == @has_upright_wall(line, y) }

  @walls_in_row(y, :left) | (@walls_in_row(y, :right) << 1)
}

inline fn View.walls_in_row(self, y: Coordinate, direction: Direction) -> u64 {
  claim every x in 0..64 {
    has_bit(result, x) == (@area.left <= x < @area.right and @cells[y][x] & direction.bit != 0)
  }

  columns = (u64(1) << @area.right) - (u64(1) << @area.left)
  u64(masks.bitmask_x32(x => @cells[y][x] & direction.bit != 0)) & columns
}

// A picture has a wall on a grid line if a square of paper on either side of it shows one.
pub spec fn View.has_level_wall(self, x: Int, line: Int) -> Bool {
  @has_wall(x, line - 1, :down) or @has_wall(x, line, :up)
}

pub spec fn View.has_upright_wall(self, line: Int, y: Int) -> Bool {
  @has_wall(line - 1, y, :right) or @has_wall(line, y, :left)
}

spec fn View.has_wall(self, x: Int, y: Int, direction: Direction) -> Bool {
  @area.left <= x < @area.right
    and @area.top <= y < @area.bottom
    and @cells[y][x] & direction.bit != 0
}

// Says whether a picture has a wall on that side of a square.
pub spec fn View.has_wall_beside(self, square: Square, direction: Direction) -> Bool {
  match direction {
    :up => @has_level_wall(square.x, square.y)
    :right => @has_upright_wall(square.x + 1, square.y)
    :down => @has_level_wall(square.x, square.y + 1)
    :left => @has_upright_wall(square.x, square.y)
  }
}

// The picture of the front has just the sheet's walls.
pub proof fn front_is_true(sheet: Sheet, square: Square, direction: Direction) {
  require sheet.is_consistent(), sheet.grid.has(square)
  claim View.flat(sheet).has_wall_beside(square, direction)
    == sheet.has_wall(Face { side: :front, square }, direction)
}

// So does the picture of the back, with each one behind its place on the front.
pub proof fn back_is_true(sheet: Sheet, square: Square, direction: Direction) {
  require sheet.is_consistent(), sheet.grid.has(square)
  claim View.turned_over(sheet).has_wall_beside(
    Square { x: sheet.grid.width - 1 - square.x, y: square.y },
    if direction is :left | :right { direction.opposite() } else { direction },
  ) == sheet.has_wall(Face { side: :back, square }, direction)
}

// And so does the picture of the back that's tipped over, top to bottom.
pub proof fn tipped_back_is_true(sheet: Sheet, square: Square, direction: Direction) {
  require sheet.is_consistent(), sheet.grid.has(square)
  claim View.tipped_over(sheet).has_wall_beside(
    Square { x: square.x, y: sheet.grid.height - 1 - square.y },
    if direction is :up | :down { direction.opposite() } else { direction },
  ) == sheet.has_wall(Face { side: :back, square }, direction)
}

// In a picture of the folded sheet, there's a wall between two squares just if the rules stop a
// step there.
pub proof fn walls_stop_steps(view: View, puzzle: Puzzle, place: Place, direction: Direction) {
  require view.shows(puzzle.sheet, place.folds), view.area.has(place.square)
  claim if puzzle.sheet.grid.neighbor(place.square, direction) is some(next)
      and view.area.has(next) {
    view.has_wall_beside(place.square, direction) == (puzzle.after(place, :walk(direction)) is none)
  }
}

// Says that each square of this view is what the plain version shows after these folds.
pub spec fn View.shows(self, sheet: Sheet, folds: [Crease]) -> Bool {
  @area == folding.area_left(sheet.grid, folds) and every square: Square {
    @cell(square) == cell_for(folding.sight_at(sheet, folds, square))
  }
}

spec fn cell_for(sight: Sight?) -> Cell {
  shown = sight else return no_paper
  if shown.face.side is :back { shown.walls | on_flap } else { shown.walls }
}

pub simd fn View.flat(sheet: Sheet) -> View {
  claim result.shows(sheet, [])

  area = Area.of_grid(sheet.grid)
  is_paper = columns_of(area)
  var cells = [empty_row; max_extent]
  for y in 0..area.bottom {
    cells[y] = blend(is_paper, as_cells(sheet.front[y]), empty_row)
  }

  View { area, cells }
}

// Returns the back as it's printed, which is how it looks when the sheet is turned like a page.
pub simd fn View.turned_over(sheet: Sheet) -> View {
  claim result.area == Area.of_grid(sheet.grid)
  claim every y in 0..sheet.grid.height {
    every x in 0..sheet.grid.width {
      result.cells[y][x] == left_for_right[sheet.back[y][sheet.grid.width - 1 - x]]
    }
  }

  area = Area.of_grid(sheet.grid)
  is_paper = columns_of(area)
  var cells = [empty_row; max_extent]
  for y in 0..area.bottom {
    row = look_up(left_for_right, reversed(sheet.back[y], sheet.grid.width))
    cells[y] = blend(is_paper, row, empty_row)
  }

  View { area, cells }
}

// Returns the back as it looks when the sheet is tipped over, top to bottom.
pub simd fn View.tipped_over(sheet: Sheet) -> View {
  claim result.area == Area.of_grid(sheet.grid)
  claim every y in 0..sheet.grid.height {
    every x in 0..sheet.grid.width {
      result.cells[y][x] == up_for_down[sheet.back[sheet.grid.height - 1 - y][x]]
    }
  }

  area = Area.of_grid(sheet.grid)
  is_paper = columns_of(area)
  var cells = [empty_row; max_extent]
  for y in 0..area.bottom {
    row = look_up(up_for_down, sheet.back[sheet.grid.height - 1 - y])
    cells[y] = blend(is_paper, row, empty_row)
  }

  View { area, cells }
}

// Returns the view after one more fold.
pub fn View.folded(self, sheet: Sheet, crease: Crease) -> View {
  require @area.can_fold(crease)
  claim every folds: List<Crease> {
    if @shows(sheet, folds) { result.shows(sheet, folds + [crease]) }
  }

  area = @area.folded(crease)
  var cells = cropped(@cells, area)
  lay_flap(edit cells, sheet, @area, crease)
  View { area, cells }
}

simd fn cropped(cells: Cells, area: Area) -> Cells {
  claim every y in 0..max_extent {
    every x in 0..max_extent {
      result[y][x] == if area.has(Square { x, y }) { cells[y][x] } else { no_paper }
    }
  }

  is_paper = columns_of(area)
  var kept = [empty_row; max_extent]
  for y in area.top..area.bottom { kept[y] = blend(is_paper, cells[y], empty_row) }
  kept
}

// Lays the back of a crease's flap over the cells of the area that it lands on.
simd fn lay_flap(edit cells: Cells, sheet: Sheet, area: Area, crease: Crease) {
  require area.can_fold(crease)
  claim every y in 0..max_extent {
    every x in 0..max_extent {
      cells[y][x] == under_flap(sheet, area, crease, Square { x, y }, (old cells)[y][x])
    }
  }

  covered = area.covered_by(crease)
  is_covered = columns_of(covered)
  for y in covered.top..covered.bottom {
    invariant every row in 0..max_extent {
      every x in 0..max_extent {
        cells[row][x]
          == if row < y {
            under_flap(sheet, area, crease, Square { x, y: row }, (old cells)[row][x])
          } else {
            (old cells)[row][x]
          }
      }
    }

    cells[y] = blend(is_covered, flap_row(sheet, area, crease, y), cells[y])
  }
}

// Returns what the flap puts in a row that it reaches. Lanes beyond the flap hold junk.
inline fn flap_row(sheet: Sheet, area: Area, crease: Crease, y: Coordinate) -> Lanes {
  require crease.edge.has_upright_creases() or 0 <= 2 * crease.line - 1 - y < max_extent
  claim every x in 0..max_extent {
    if area.across(crease, Square { x, y }) is some(lifted) {
      result[x] == cell_for(folding.flap_sight(sheet, crease, lifted))
    }
  }

  proof tables_mirror_walls(crease)
  if crease.edge.has_upright_creases() {
    look_up(left_for_right, reversed(sheet.back[y], 2 * crease.line))
  } else {
    look_up(up_for_down, sheet.back[2 * crease.line - 1 - y])
  }
}

proof fn tables_mirror_walls(crease: Crease) {
  claim every walls: Walls {
    crease.mirror_walls(walls) | on_flap
      == if crease.edge.has_upright_creases() { left_for_right[walls] } else { up_for_down[walls] }
  }
}

// The cell that shows at a square once the flap is down, given the one that showed before.
spec fn under_flap(sheet: Sheet, area: Area, crease: Crease, square: Square, before: Cell) -> Cell {
  lifted = area.across(crease, square) else return before
  if area.folded(crease).has(square) {
    cell_for(folding.flap_sight(sheet, crease, lifted))
  } else {
    before
  }
}

// Returns a mask with all bits set in the area's columns.
inline fn columns_of(area: Area) -> Lanes {
  claim every x in 0..max_extent { (result[x] != 0) == (area.left <= x < area.right) }

  var mask = [u8(0); max_extent]
  for x in 0..max_extent {
    mask[x] = if u8(area.left) <= u8(x) < u8(area.right) { 255 } else { 0 }
  }

  mask
}

inline fn blend(mask: Lanes, chosen: Lanes, other: Lanes) -> Lanes {
  claim every x in 0..max_extent {
    result[x] == if mask[x] != 0 { chosen[x] } else { other[x] }
  }

  var blended = empty_row
  for x in 0..max_extent {
    blended[x] = if mask[x] != 0 { chosen[x] } else { other[x] }
  }

  blended
}

// Reverses the first `count` squares of a row, which may reach beyond its end. Lanes that have no
// square to take hold junk, which a blend leaves out.
inline fn reversed(row: Row, count: Int) -> Row {
  require 0 <= count <= 2 * max_extent
  claim every x in 0..max_extent {
    if 0 <= count - 1 - x < max_extent { result[x] == row[count - 1 - x] }
  }

  last = u8.wrap(count - 1)
  var turned = row
  for x in 0..max_extent { turned[x] = row[(last -% u8(x)) & 31] }
  turned
}

inline fn look_up(cells: [Cell; 16], row: Row) -> Lanes {
  claim every x in 0..max_extent { result[x] == cells[row[x]] }

  var found = empty_row
  for x in 0..max_extent { found[x] = cells[row[x]] }
  found
}

inline fn as_cells(row: Row) -> Lanes {
  claim every x in 0..max_extent { result[x] == row[x] }

  var cells = empty_row
  for x in 0..max_extent { cells[x] = row[x] }
  cells
}
