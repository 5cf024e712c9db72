// Grows a random tree of passages over a grid, which is where the program spends most of its time.
//
// A step takes one of the tips, tries the four directions in a shuffled order, and either adds the
// first free neighbor as a new tip or drops the tip. No part of that can be predicted, so it's done
// with tables and no branches.
import ./dice { Dice }
import ./sheet { Direction, Square, max_extent }

pub const spot_count = max_extent * max_extent

// A square's number in reading order, with 32 to a row whatever the grid's width.
pub type Spot = Int where 0 <= it < spot_count

type ShortSpot = u16 where it < spot_count

// One byte for each spot of a row.
pub type Lanes = [u8; max_extent]

// The walls at the ends of a row, which keep a step from wrapping around to the next.
pub const border = make_border()

// A spot's entry has the `bit` of each direction in which a step may still lead to it, and this
// flag if the tree should list it when it gets there.
pub const is_end: u8 = 16

// The entries have an empty row above and below them, so that every spot has four neighbors.
const margin = max_extent

pub type Tree {
  entries: [u8; spot_count + 2 * margin] = [0; spot_count + 2 * margin],
  // The stride of the step that reached each spot, or 0. It has margins too.
  arrivals: [i8; spot_count + 2 * margin] = [0; spot_count + 2 * margin],
  // A step writes just past the end of these two before it knows whether it has anything to add.
  tips: [ShortSpot; spot_count + 1] = [0; spot_count + 1],
  ends: [ShortSpot; spot_count + 1] = [0; spot_count + 1],
}

// How far a tree has grown. It's apart from the tree so that it can stay in registers.
pub type Growth { pub readonly tip_count: Count, pub readonly end_count: Count, order: Order = 0 }

type Count = Int where 0 <= it <= spot_count

// One of the 24 orders of the four directions, times the size of a row of `order_table`.
type Order = u16 where it <= 23 * row_size

// The three picks that shuffle four things, as one number.
pub type Shuffle = Int where 0 <= it < 24

type Stride = i8 where -max_extent <= it <= max_extent

const row_size = 24

// `after` is indexed by an order plus a shuffle. `stride` is indexed by an order plus the bits of
// the free directions, and has the stride of the first of them, or 0.
data OrderTable { after: [Order; 24 * row_size], stride: [Stride; 24 * row_size] }

const order_table = make_order_table()

pub fn spot_of(square: Square) -> Spot { square.y * max_extent + square.x }

pub fn square_at(spot: Spot) -> Square { Square { x: spot % max_extent, y: spot / max_extent } }

// Returns what a step adds to a spot's number.
pub table stride_of(direction: Direction) -> Int {
  :up    => -max_extent
  :right => 1
  :down  => max_extent
  :left  => -1
}

pub inline fn shuffle_of(of_four: Int, of_three: Int, of_two: Int) -> Shuffle {
  6 * of_four + 2 * of_three + of_two
}

fn make_border() -> Lanes {
  var walls = [u8(0); max_extent]
  walls[0] = Direction.left.bit
  walls[max_extent - 1] = Direction.right.bit
  walls
}

fn shuffled(take order: [Direction; 4], shuffle: Shuffle) -> [Direction; 4] {
  order.swap(3, shuffle / 6)
  order.swap(2, shuffle / 2 % 3)
  order.swap(1, shuffle % 2)
  order
}

fn make_order_table() -> OrderTable {
  // The last shuffle moves nothing, so this starts with the directions in their own order.
  orders = List.filled_by(24, number => shuffled([:up, :right, :down, :left], 23 - number))
  var made = OrderTable { after: [0; 24 * row_size], stride: [0; 24 * row_size] }
  for number, order in orders {
    for shuffle in 0..24 {
      next = orders.find(shuffled(order, shuffle)) else panic("every order is listed")
      made.after[number * row_size + shuffle] = u16(next * row_size)
    }

    for free in 0..16 {
      if order.first_where(direction => u8(free) & direction.bit != 0) is some(first) {
        made.stride[number * row_size + free] = i8(stride_of(first))
      }
    }
  }

  made
}

pub fn Tree.new() -> Tree { Tree {} }

// Readies a row for a new tree.
pub inline fn Tree.set_row(edit self, y: sheet.Coordinate, entries: Lanes) {
  first = margin + y * max_extent
  for x in 0..max_extent { @entries[first + x] = entries[x] }
  for x in 0..max_extent { @arrivals[first + x] = 0 }
}

pub inline fn Tree.row(self, y: sheet.Coordinate) -> Lanes {
  var entries = [u8(0); max_extent]
  for x in 0..max_extent { entries[x] = @entries[margin + y * max_extent + x] }
  entries
}

// Lets a step in one more direction lead to a spot.
pub inline fn Tree.allow(edit self, spot: Spot, bit: u8) { @entries[margin + spot] |= bit }

// Starts to grow from these tips, which no step may lead back to.
pub inline fn Tree.plant(edit self, tips: [u16]) -> Growth {
  var end_count = 0
  for index, tip in tips {
    @tips[index] = tip
    @ends[end_count] = tip
    end_count += @entries[margin + Int(tip)] / is_end
    @entries[margin + Int(tip)] = 0
  }

  Growth { tip_count: tips.size, end_count }
}

// Takes one step from the tip at this index.
pub inline fn Tree.step(edit self, edit growth: Growth, index: Int, shuffle: Shuffle) {
  growth.order = order_table.after[Int(growth.order) + shuffle]
  tip = @tips[index]
  newest = @tips[growth.tip_count - 1]
  at = margin + Int(tip)
  free = (@entries[at - max_extent] & Direction.up.bit)
    | (@entries[at + 1] & Direction.right.bit)
    | (@entries[at + max_extent] & Direction.down.bit)
    | (@entries[at - 1] & Direction.left.bit)

  // If nothing is free, `next` is the tip itself, whose entry is empty, and these change nothing.
  stride = order_table.stride[Int(growth.order) + free]
  next = Spot(Int(tip) + stride)
  @ends[growth.end_count] = u16(next)
  growth.end_count += @entries[margin + next] / is_end
  @entries[margin + next] = 0
  @arrivals[margin + next] |= stride
  @tips[growth.tip_count] = u16(next)

  // The count goes up by one if anything is free, and otherwise down by one.
  @tips[index] = if free != 0 { tip } else { newest }
  growth.tip_count += 2 * ((Int(free) + 15) >> 4) - 1
}

// Grows the tree until it can't, and returns how many ends it has. It goes on from the newest tip
// whenever a draw is below `stay_limit`, and otherwise from a random one.
pub simd fn Tree.grow(edit self, planted: Growth, stay_limit: u64, edit dice: Dice) -> Int {
  var growth = planted, rolling = dice
  while growth.tip_count > 0 {
    stays = rolling.draw() < stay_limit

    // The pick is made either way, and then kept or forgotten, which costs less than a branch.
    var picking = copy rolling
    picked = picking.below(growth.tip_count)
    index = if stays { growth.tip_count - 1 } else { picked }
    rolling.a = if stays { rolling.a } else { picking.a }
    rolling.b = if stays { rolling.b } else { picking.b }
    rolling.c = if stays { rolling.c } else { picking.c }
    rolling.d = if stays { rolling.d } else { picking.d }

    @step(
      edit growth,
      index,
      shuffle_of(Int(rolling.draw() >> 62), rolling.below(3), Int(rolling.draw() >> 63)),
    )
  }

  dice = rolling
  growth.end_count
}

// Returns the end that was reached after this many others.
pub inline fn Tree.end(self, number: Int) -> Spot { @ends[number] }

// Returns the stride of the step that reached a spot, or 0 if none did. The spot may be a row off
// the grid.
pub inline fn Tree.arrival(self, spot: Int) -> i8 { @arrivals[margin + spot] }
