// A whole folded sheet as it looks from above, worked out a row of 32 squares at a time.
import arrays
import ./folding { Area, Crease, Line, Sight }
import ./sheet { Row, Sheet, Square, all_walls, max_extent }

// What shows at one position: its walls in the low four bits, and the flags below.
pub type Cell = u8

pub const on_flap: Cell = 16

// A position with no paper is walled in, so that a search needs no other test to stay out of it.
pub const no_paper: Cell = 32 | all_walls

type Lanes = [u8; max_extent]

const empty_row: Lanes = [no_paper; max_extent]

pub type View { pub readonly area: Area, cells: [Lanes; max_extent] }

// These give the cell that a flap shows, for each set of walls on the back. The first swaps left
// with right, and the second swaps up with down.
const left_for_right: [Cell; 16] = [16, 17, 24, 25, 20, 21, 28, 29, 18, 19, 26, 27, 22, 23, 30, 31]

const up_for_down: [Cell; 16] = [16, 20, 18, 22, 17, 21, 19, 23, 24, 28, 26, 30, 25, 29, 27, 31]

pub fn View.cell(self, square: Square) -> Cell { @cells[square.y][square.x] }

pub simd fn View.flat(sheet: Sheet) -> View {
  area = Area.of_grid(sheet.grid)
  is_paper = columns_of(area)
  var cells = [empty_row; max_extent]
  for y in 0..area.bottom {
    cells[y] = blend(is_paper, arrays.map(sheet.front[y], walls => Cell(walls)), empty_row)
  }

  View { area, cells }
}

// Returns the view after one more fold.
pub simd fn View.folded(self, sheet: Sheet, crease: Crease) -> View {
  require @area.can_fold(crease)

  area = @area.folded(crease)
  is_paper = columns_of(area)
  var cells = [empty_row; max_extent]
  for y in area.top..area.bottom { cells[y] = blend(is_paper, @cells[y], empty_row) }

  covered = @area.covered_by(crease)
  is_covered = columns_of(covered)
  for y in covered.top..covered.bottom {
    flap = if crease.edge.has_upright_creases() {
      look_up(left_for_right, reversed(sheet.back[y], crease.line))
    } else {
      look_up(up_for_down, sheet.back[2 * crease.line - 1 - y])
    }

    cells[y] = blend(is_covered, flap, cells[y])
  }

  View { area, cells }
}

// Returns a mask with all bits set in the area's columns.
inline fn columns_of(area: Area) -> Lanes {
  var mask = [u8(0); max_extent]
  for x in 0..max_extent {
    mask[x] = if u8(area.left) <= u8(x) < u8(area.right) { 255 } else { 0 }
  }

  mask
}

inline fn blend(mask: Lanes, chosen: Lanes, other: Lanes) -> Lanes {
  var blended = empty_row
  for x in 0..max_extent {
    blended[x] = if mask[x] != 0 { chosen[x] } else { other[x] }
  }

  blended
}

// Reverses a row about a grid line. Lanes that would come from beyond the row's ends wrap around,
// and the blend leaves them out.
inline fn reversed(row: Row, line: Line) -> Row {
  last = u8.wrap(2 * line - 1)
  var turned = row
  for x in 0..max_extent { turned[x] = row[(last -% u8(x)) & 31] }
  turned
}

inline fn look_up(cells: [Cell; 16], row: Row) -> Lanes {
  var found = empty_row
  for x in 0..max_extent { found[x] = cells[row[x]] }
  found
}
