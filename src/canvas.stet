// A sheet that's being carved, with a byte for each face. It starts with every wall.
import masks
import ./layout { FaceId, Layer, Layout, Plane, layer_unit, no_face, row_of }
import ./sheet { Coordinate, Direction, Grid, Rows, Sheet, Side, all_walls, max_extent }
import ./tree { Lanes, Spot, Tree, is_end, spot_count, stride_of }

// A face has this flag beside its walls once it's part of a passage.
const used: u8 = 16

// The last byte stands for `no_face`, and is never used.
pub type Canvas { faces: [u8; no_face + 1] = [all_walls; no_face + 1] }

// The direction of each stride, from the least to the greatest.
const stride_directions = make_stride_directions()

fn make_stride_directions() -> [Direction; 2 * max_extent + 1] {
  var directions = [Direction.up; 2 * max_extent + 1]
  for direction in Direction.all { directions[max_extent + stride_of(direction)] = direction }
  directions
}

pub fn Canvas.new() -> Canvas { Canvas {} }

pub inline fn Canvas.is_used(self, face: FaceId) -> Bool { @faces[face] & used != 0 }

pub inline fn Canvas.use(edit self, face: FaceId) { @faces[face] |= used }

// Says whether a face has a gap in this direction, and in no other.
pub fn Canvas.is_only_open(self, face: FaceId, direction: Direction) -> Bool {
  ~@faces[face] & all_walls == direction.bit
}

// Returns the walls that haven't been carved.
pub fn Canvas.sheet(self, grid: Grid) -> Sheet {
  no_steps = Tree()
  Sheet.of_rows(grid, @walls_left(no_steps, grid, :front), @walls_left(no_steps, grid, :back))
}

// Removes a wall from both of its faces, and uses them.
pub fn Canvas.carve(edit self, grid: Grid, face: FaceId, direction: Direction) {
  @open(face, direction.bit)
  next = layout.face_beyond(grid, face, direction)
  if next != no_face { @open(next, direction.opposite().bit) }
}

// Puts back the wall between a face and the one beyond it. Both stay used.
pub fn Canvas.close(edit self, face: FaceId, direction: Direction, beyond: FaceId) {
  @faces[face] |= direction.bit
  @faces[beyond] |= direction.opposite().bit
}

inline fn Canvas.open(edit self, face: FaceId, bit: u8) {
  @faces[face] = (@faces[face] & ~bit) | used
}

// Tells a tree where the route may go on. It may only step on an unused face, and may only change
// layers to get to `layer`. It may end wherever `ends` has that layer.
pub simd fn Canvas.offer(self, edit tree: Tree, laid: Layout, layer: Layer, ends: Plane) {
  wanted = u8(Int(layer)) * layer_unit
  for y in 0..laid.grid.height {
    row = row_of(laid.plane, y)
    var shown = @row(:front, y)
    if laid.column_sum is some(sum) {
      overlay(edit shown, reversed(@row(:back, y), sum), row, :side_flap)
    }

    if laid.row_sum is some(sum) and 0 <= sum - y < max_extent {
      overlay(edit shown, @row(:back, sum - y), row, :end_flap)
    }

    end_row = row_of(ends, y)
    var entries = unused_entries(row, shown)
    for x in 0..max_extent {
      entries[x] |= if end_row[x] & ~all_walls == wanted { is_end } else { 0 }
    }

    tree.set_row(y, entries)
  }

  // A gate is shut if its gap would join the route to another passage under the flap.
  for gate in laid.gates[Int(layer)] {
    here = if @faces[gate.here] & gate.here_bit != 0 { @faces[gate.beyond_here] } else { 0 }
    near = here | @faces[gate.there] | @faces[gate.beyond_there]
    tree.allow(gate.to, gate.bit * u8(Int(near & used == 0)))
  }
}

// Tells a tree where dead ends may grow on one side, given the steps that the drawing leaves open.
pub simd fn Canvas.offer_side(self, edit tree: Tree, grid: Grid, side: Side, steps: Plane) {
  for y in 0..grid.height {
    tree.set_row(y, unused_entries(row_of(steps, y), @row(side, y)))
  }
}

inline fn unused_entries(steps: Lanes, faces: Lanes) -> Lanes {
  var entries = steps
  for x in 0..max_extent {
    entries[x] = if faces[x] & used == 0 { steps[x] & all_walls } else { 0 }
  }

  entries
}

inline fn Canvas.row(self, side: Side, y: Coordinate) -> Lanes {
  first = Int(side) * spot_count + y * max_extent
  var row = [u8(0); max_extent]
  for x in 0..max_extent { row[x] = @faces[first + x] }
  row
}

// Takes each lane to `sum` less its own. Lanes that have none to take hold junk.
inline fn reversed(row: Lanes, sum: Int) -> Lanes {
  last = u8(sum)
  var turned = row
  for x in 0..max_extent { turned[x] = row[(last -% u8(x)) & 31] }
  turned
}

inline fn overlay(edit shown: Lanes, flap: Lanes, layers: Lanes, layer: Layer) {
  for x in 0..max_extent {
    shown[x] = if layers[x] & ~all_walls == u8(Int(layer)) * layer_unit {
      flap[x]
    } else {
      shown[x]
    }
  }
}

// Carves the path by which a tree reached a spot.
pub fn Canvas.carve_path(edit self, tree: Tree, laid: Layout, end: Spot) {
  var spot = end, face = laid.face(end)
  while tree.arrival(spot) != 0 {
    previous = spot - tree.arrival(spot)
    previous_face = laid.face(previous)
    if laid.layer(previous) == laid.layer(spot) {
      stride = Int(face) - Int(previous_face)
      @open(previous_face, stride_directions[max_extent + stride].bit)
      @open(face, stride_directions[max_extent - stride].bit)
    } else {
      direction = stride_directions[max_extent + spot - previous]
      @carve(laid.grid, previous_face, laid.own_direction(previous, direction))
      @carve(laid.grid, face, laid.own_direction(spot, direction.opposite()))
    }

    (spot, face) = (previous, previous_face)
  }
}

// Returns a bit for each used face in a row.
pub inline fn Canvas.used_in_row(self, side: Side, y: Coordinate) -> u32 {
  row = @row(side, y)
  masks.bitmask_x32(x => row[x] & used != 0)
}

// Returns the walls of one side, without those that the tree's steps pass through.
pub simd fn Canvas.walls_left(self, tree: Tree, grid: Grid, side: Side) -> Rows {
  var rows: Rows = [[all_walls; max_extent]; max_extent]
  for y in 0..grid.height {
    faces = @row(side, y)
    for x in 0..max_extent {
      spot = y * max_extent + x
      gaps = gap(tree, spot, :up)
        | gap(tree, spot, :right)
        | gap(tree, spot, :down)
        | gap(tree, spot, :left)
      rows[y][x] = faces[x] & ~gaps & all_walls
    }
  }

  rows
}

inline fn gap(tree: Tree, spot: Spot, direction: Direction) -> u8 {
  stride = stride_of(direction)
  is_crossed = (tree.arrival(spot + stride) == i8(stride)) | (tree.arrival(spot) == i8(-stride))
  if is_crossed { direction.bit } else { 0 }
}
