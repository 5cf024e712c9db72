// Finds the spots that a tree would reach, without growing it, on boards with a bit for each spot.
import masks
import ./sheet { Coordinate, Direction, max_extent }
import ./tree { Spot, Tree, is_end }

// Row y is lane y / 4 of band y % 4. So a step up or down is seldom a step across lanes.
type Board = [Band; band_count]
type Band = [u32; band_size]

const band_count = 4
const band_size = max_extent / band_count
const empty: Board = [[0; band_size]; band_count]

// The first four boards have the spots that a step in that direction may lead to.
pub type Flood {
  up: Board,
  right: Board,
  down: Board,
  left: Board,
  ends: Board,
  wet: Board = empty,
}

// Reads the entries of a tree that's about to be planted.
pub simd fn Flood.new(tree: Tree) -> Flood {
  var flood = Flood { up: empty, right: empty, down: empty, left: empty, ends: empty }
  for y in 0..max_extent {
    row = tree.row(y)
    (band, lane) = (y % band_count, y / band_count)
    flood.up[band][lane] = masks.bitmask_x32(x => row[x] & Direction.up.bit != 0)
    flood.right[band][lane] = masks.bitmask_x32(x => row[x] & Direction.right.bit != 0)
    flood.down[band][lane] = masks.bitmask_x32(x => row[x] & Direction.down.bit != 0)
    flood.left[band][lane] = masks.bitmask_x32(x => row[x] & Direction.left.bit != 0)
    flood.ends[band][lane] = masks.bitmask_x32(x => row[x] & is_end != 0)
  }

  flood
}

// Wets some spots of a row.
pub inline fn Flood.pour(edit self, y: Coordinate, columns: u32) {
  @wet[y % band_count][y / band_count] |= columns
}

pub inline fn Flood.wet_in_row(self, y: Coordinate) -> u32 { @wet[y % band_count][y / band_count] }

// Wets every spot that steps lead to from the wet ones.
pub simd fn Flood.spread(edit self) {
  var wet = @wet
  loop {
    before = wet
    for band in 0..band_count {
      for k in 0..band_size {
        var row = wet[band][k]

        // A carry runs to the end of a corridor in one go.
        corridors = @right[band][k]
        entered = (row <<% 1) & corridors
        row |= entered | (((corridors +% entered) ^ corridors) & corridors)
        row |= (row >> 1) & @left[band][k]
        row |= (row >> 1) & @left[band][k]
        wet[band][k] = row
      }
    }

    for band in 1..band_count { flow(edit wet[band], wet[band - 1], @down[band]) }
    flow(edit wet[0], rotated(wet[band_count - 1], band_size - 1), @down[0])
    flow(edit wet[band_count - 1], rotated(wet[0], 1), @up[band_count - 1])
    for band in reverse 0..band_count - 1 { flow(edit wet[band], wet[band + 1], @up[band]) }

    var changes = [u32(0); band_size]
    for band in 0..band_count {
      for k in 0..band_size { changes[k] |= wet[band][k] ^ before[band][k] }
    }

    var changed: u32 = 0
    for k in 0..band_size {
      changed |= if changes[k] != 0 { u32(1) << k } else { 0 }
    }

    if changed == 0 { break }
  }

  @wet = wet
}

inline fn flow(edit to: Band, from: Band, open: Band) {
  for k in 0..band_size { to[k] |= from[k] & open[k] }
}

// The lane that wraps around does no harm, since no step leads from the last row to the first.
inline fn rotated(band: Band, lanes: Int) -> Band {
  var turned = band
  for k in 0..band_size { turned[k] = band[(k + lanes) % band_size] }
  turned
}

// Returns how many spots are wet, and how many of those are ends.
pub simd fn Flood.counts(self) -> (Int, Int) {
  var spots = 0, ends = 0
  for band in 0..band_count {
    for k in 0..band_size {
      spots += @wet[band][k].count_ones()
      ends += (@wet[band][k] & @ends[band][k]).count_ones()
    }
  }

  (spots, ends)
}
