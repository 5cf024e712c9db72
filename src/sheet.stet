// A sheet of paper, with a grid of walls on each side.
//
// Both sides use the front's coordinates, as if the paper were clear. So a square of the back is
// directly behind the front's square at the same place, and so are their left walls.

pub const max_extent = 32

// A number of squares across or down.
pub type Extent = Int where 2 <= it <= max_extent
pub type Coordinate = Int where 0 <= it < max_extent

pub data Grid { width: Extent, height: Extent }

pub const largest_grid = Grid { width: max_extent, height: max_extent }

// Squares are counted from the top left.
pub data Square { x: Coordinate, y: Coordinate }

pub type Side = front | back

// One side of one square.
pub data Face { side: Side, square: Square }

pub table Direction | bit: u8 {
  up                | 1
  right             | 2
  down              | 4
  left              | 8
}

// A square's walls, with the `bit` of each direction that has one.
pub type Walls = u8 where it <= 15

pub const all_walls: Walls = 15

// A row of squares fills one 32-byte vector.
pub type Row = [Walls; max_extent]
pub type Rows = [Row; max_extent]

// A wall between two squares is recorded in both of them.
pub type Sheet { pub readonly grid: Grid, pub readonly front: Rows, pub readonly back: Rows }

pub table Direction.opposite(self) -> Direction {
  :up    => :down
  :right => :left
  :down  => :up
  :left  => :right
}

pub fn Grid.has(self, square: Square) -> Bool { square.x < @width and square.y < @height }

// Lists the squares in reading order.
pub fn Grid.squares(self) -> List<Square> {
  var squares = List<Square>()
  for y in 0..@height {
    for x in 0..@width { squares.push(Square { x, y }) }
  }

  squares
}

// Returns the next square in that direction, or none at the edge of the grid.
pub fn Grid.neighbor(self, square: Square, direction: Direction) -> Square? {
  (x, y) = match direction {
    :up => (square.x, square.y - 1)
    :right => (square.x + 1, square.y)
    :down => (square.x, square.y + 1)
    :left => (square.x - 1, square.y)
  }

  if 0 <= x < @width and 0 <= y < @height { Square { x, y } } else { none }
}

pub fn Sheet.blank(grid: Grid) -> Sheet { filled(grid, 0) }

// Returns a sheet that has every wall.
pub fn Sheet.solid(grid: Grid) -> Sheet { filled(grid, all_walls) }

// The rows have to record each wall between two squares in both of them.
pub fn Sheet.of_rows(grid: Grid, front: Rows, back: Rows) -> Sheet { Sheet { grid, front, back } }

fn filled(grid: Grid, walls: Walls) -> Sheet {
  rows = [[walls; max_extent]; max_extent]
  Sheet { grid, front: rows, back: rows }
}

// Returns the next face in that direction on the same side, or none at the edge of the sheet.
pub fn Sheet.neighbor(self, face: Face, direction: Direction) -> Face? {
  Face { side: face.side, square: try @grid.neighbor(face.square, direction) }
}

pub fn Sheet.walls(self, face: Face) -> Walls {
  match face.side {
    :front => @front[face.square.y][face.square.x]
    :back => @back[face.square.y][face.square.x]
  }
}

pub fn Sheet.has_wall(self, face: Face, direction: Direction) -> Bool {
  @walls(face) & direction.bit != 0
}

pub spec fn Sheet.keeps_walls_of(self, other: Sheet) -> Bool {
  every face: Face {
    every direction: Direction {
      if other.has_wall(face, direction) { @has_wall(face, direction) }
    }
  }
}

pub simd fn Sheet.has_walls_of(self, other: Sheet) -> Bool {
  claim if result { @keeps_walls_of(other) }

  var missing: u8 = 0
  for y in 0..max_extent {
    invariant if missing == 0 {
      every done in 0..y {
        every x in 0..max_extent { @lacked_walls(other, x, done) == 0 }
      }
    }

    spec before = missing
    for x in 0..max_extent {
      invariant if missing == 0 {
        before == 0 and every done in 0..x { @lacked_walls(other, done, y) == 0 }
      }

      missing |= @lacked_walls(other, x, y)
    }
  }

  missing == 0
}

inline fn Sheet.lacked_walls(self, other: Sheet, x: Coordinate, y: Coordinate) -> u8 {
  claim if result == 0 {
    every side: Side {
      every direction: Direction {
        if other.has_wall(Face { side, square: Square { x, y } }, direction) {
          @has_wall(Face { side, square: Square { x, y } }, direction)
        }
      }
    }
  }

  (other.front[y][x] & ~@front[y][x]) | (other.back[y][x] & ~@back[y][x])
}

// Each wall between two squares is recorded in both. A wall that only one had would be printed, but
// wouldn't stop a player once a flap covered that square.
pub spec fn Sheet.is_consistent(self) -> Bool {
  every face: Face {
    every direction: Direction {
      if @grid.has(face.square) and @neighbor(face, direction) is some(next) {
        @has_wall(face, direction) == @has_wall(next, direction.opposite())
      }
    }
  }
}

pub fn Sheet.has_whole_walls(self) -> Bool {
  claim if result { @is_consistent() }

  rows_agree(@grid, @front) and rows_agree(@grid, @back)
}

fn rows_agree(grid: Grid, rows: Rows) -> Bool {
  claim result == every y in 0..grid.height {
    every x in 0..grid.width { agrees_onward(grid, rows, x, y) }
  }

  for y in 0..grid.height {
    for x in 0..grid.width {
      if not agrees_onward(grid, rows, x, y) { return false }
    }
  }

  true
}

// Says whether a square agrees with the next one across, and with the next one down.
inline fn agrees_onward(grid: Grid, rows: Rows, x: Coordinate, y: Coordinate) -> Bool {
  (x + 1 >= grid.width or agrees(rows[y][x], :right, rows[y][x + 1]))
    and (y + 1 >= grid.height or agrees(rows[y][x], :down, rows[y + 1][x]))
}

inline fn agrees(here: Walls, direction: Direction, there: Walls) -> Bool {
  (here & direction.bit != 0) == (there & direction.opposite().bit != 0)
}

pub fn Sheet.add_wall(edit self, face: Face, direction: Direction) {
  claim @grid == old @grid
  claim every other: Face {
    every way: Direction {
      @has_wall(other, way)
        == ((old self).has_wall(other, way)
          or (other == face and way == direction)
          or (@neighbor(face, direction) == other and way == direction.opposite()))
    }
  }

  @set_wall(face, direction, true)
}

pub fn Sheet.add_front_border(edit self) {
  for square in @grid.squares() {
    for direction in Direction.all {
      face = Face { side: :front, square }
      if @neighbor(face, direction) is none { @add_wall(face, direction) }
    }
  }
}

pub fn Sheet.remove_wall(edit self, face: Face, direction: Direction) {
  @set_wall(face, direction, false)
}

fn Sheet.set_wall(edit self, face: Face, direction: Direction, is_present: Bool) {
  edit rows = if face.side is :front { @front } else { @back }
  set_bit(edit rows[face.square.y][face.square.x], direction, is_present)
  if @grid.neighbor(face.square, direction) is some(next) {
    set_bit(edit rows[next.y][next.x], direction.opposite(), is_present)
  }
}

fn set_bit(edit walls: Walls, direction: Direction, is_present: Bool) {
  claim every way: Direction {
    (walls & way.bit != 0) == if way == direction { is_present } else { old walls & way.bit != 0 }
  }

  walls = if is_present { walls | direction.bit } else { walls & ~direction.bit }
}
