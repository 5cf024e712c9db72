// The ways that the builder lays out the drawn sheet, with at most one flap folded each way.
// They're worked out once for a design, so that a try never has to fold anything.
import masks
import ./folding { Area, Crease }
import ./sheet { Coordinate, Direction, Face, Grid, Sheet, all_walls, max_extent }
import ./tree { Lanes, Spot, border, spot_count, spot_of, stride_of }
import ./view { View, no_paper }

// `mirrored` has the bits of a spot's number that the layer's fold reverses.
pub table Layer | mirrored: Spot {
  front         | 0
  side_flap     | max_extent - 1
  end_flap      | spot_count - max_extent
  nowhere       | 0
}

// The faces of the front are numbered like spots, and those of the back follow them.
pub type FaceId = u16 where it <= no_face

pub const no_face = 2 * spot_count

// A byte for each spot. Its low four bits are directions, and its layer's number is above them.
pub type Plane = [u8; spot_count]

pub const layer_unit: u8 = 16

// A step from one layer to another that no drawn wall blocks. A gap at the edge of a flap also
// leads to the face that the flap hides, and `beyond_here` and `beyond_there` are those, or
// `no_face`.
pub data Gate {
  to: u16,
  bit: u8,
  here: FaceId,
  here_bit: u8,
  beyond_here: FaceId,
  there: FaceId,
  beyond_there: FaceId,
}

pub type Layout {
  pub readonly grid: Grid,
  // The directions are those in which a step leads to the spot from its own layer.
  pub readonly plane: Plane,
  // The gates that lead to each layer.
  pub readonly gates: [List<Gate>; 4],
  // A flap takes a square to this column or row, less its own.
  pub readonly column_sum: Int?,
  pub readonly row_sum: Int?,
  offsets: [Int; 4],
}

pub fn face_id(face: Face) -> FaceId { u16(Int(face.side) * spot_count + spot_of(face.square)) }

pub fn flap_layer(crease: Crease) -> Layer {
  if crease.edge.has_upright_creases() { :side_flap } else { :end_flap }
}

pub fn Layout.new(drawn: Sheet, folds: [Crease]) -> Layout {
  var view = View.flat(drawn), layers = [u8(0); spot_count]
  var column_sum: Int? = none, row_sum: Int? = none
  for crease in folds {
    cover(edit layers, view.area.covered_by(crease), flap_layer(crease))
    view = view.folded(drawn, crease)
    if flap_layer(crease) is :side_flap {
      column_sum = 2 * crease.line - 1
    } else {
      row_sum = 2 * crease.line - 1
    }
  }

  (plane, crossings) = steps_between(layers, view)
  offsets = [0, spot_count + (column_sum else 0), spot_count + (row_sum else 0) * max_extent, 0]
  var layout = Layout {
    grid: drawn.grid,
    plane,
    gates: [[], [], [], []],
    column_sum,
    row_sum,
    offsets,
  }

  for first in 0..spot_count by 32 {
    var pending = u64(masks.bitmask_x32(k => crossings[first + k] != 0))
    while pending != 0 {
      to = first + masks.first_set_bit(pending)
      for direction in Direction.all {
        if crossings[to] & direction.bit != 0 { layout.add_gate(to, direction) }
      }

      pending = masks.clear_first_set_bit(pending)
    }
  }

  layout
}

fn cover(edit layers: [u8; spot_count], area: Area, layer: Layer) {
  for y in area.top..area.bottom {
    layers[y * max_extent + area.left..y * max_extent + area.right].fill(u8(Int(layer)))
  }
}

// Returns the plane, and the directions in which a step leads to each spot from another layer.
simd fn steps_between(layers: [u8; spot_count], view: View) -> (Plane, Plane) {
  // This has a row above and below the sheet, and walls that keep a step from wrapping to the next
  // row. Where there's no paper, the view has every wall.
  var cells = [no_paper; spot_count + 2 * max_extent]
  for y in 0..max_extent {
    first = y * max_extent
    row = view.row(y)
    for x in 0..max_extent {
      layer = if row[x] == no_paper { u8(Int(Layer.nowhere)) } else { layers[first + x] }
      cells[max_extent + first + x] = (row[x] & all_walls) | border[x] | (layer <<% 4)
    }
  }

  var plane = [u8(0); spot_count], crossings = [u8(0); spot_count]
  for spot in 0..spot_count {
    at = max_extent + spot
    here = cells[at]
    steps = step_bit(cells[at + max_extent], :up, here)
      | step_bit(cells[at - 1], :right, here)
      | step_bit(cells[at - max_extent], :down, here)
      | step_bit(cells[at + 1], :left, here)
    plane[spot] = (steps & all_walls) | (here & ~all_walls)
    crossings[spot] = steps >> 4
  }

  (plane, crossings)
}

// Returns the direction's bit if the step is open, and moves it up by four if it changes layers.
inline fn step_bit(from: u8, direction: Direction, to: u8) -> u8 {
  bit = if (from ^ to) < layer_unit { direction.bit } else { direction.bit << 4 }
  if (from & direction.bit) | (to & direction.opposite().bit) == 0 { bit } else { 0 }
}

fn Layout.add_gate(edit self, to: Spot, direction: Direction) {
  from = to - stride_of(direction)
  outward = @own_direction(from, direction)
  inward = @own_direction(to, direction.opposite())
  gate = Gate {
    to: u16(to),
    bit: direction.bit,
    here: @face(from),
    here_bit: outward.bit,
    beyond_here: face_beyond(@grid, @face(from), outward),
    there: @face(to),
    beyond_there: face_beyond(@grid, @face(to), inward),
  }

  @gates[Int(@layer(to))].push(gate)
}

pub inline fn Layout.layer(self, spot: Spot) -> Layer { Layer.all[@plane[spot] / layer_unit] }

// Returns the face that shows at a spot that has paper.
pub inline fn Layout.face(self, spot: Spot) -> FaceId {
  layer = @layer(spot)
  u16(spot + @offsets[Int(layer)] - 2 * (spot & layer.mirrored))
}

// Turns a direction on the table into one on the face that shows at a spot.
pub fn Layout.own_direction(self, spot: Spot, direction: Direction) -> Direction {
  mirrored_on: Layer = if direction is :left | :right { :side_flap } else { :end_flap }
  if @layer(spot) == mirrored_on { direction.opposite() } else { direction }
}

// Returns the next face in that direction on the same side, or `no_face` at the edge of the sheet.
pub fn face_beyond(grid: Grid, face: FaceId, direction: Direction) -> FaceId {
  square = tree.square_at(Int(face) % spot_count)
  if grid.neighbor(square, direction) is none {
    no_face
  } else {
    u16(Int(face) + stride_of(direction))
  }
}

pub inline fn row_of(plane: Plane, y: Coordinate) -> Lanes {
  var row = [u8(0); max_extent]
  for x in 0..max_extent { row[x] = plane[y * max_extent + x] }
  row
}
