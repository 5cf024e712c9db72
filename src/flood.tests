import random
import ./dice { Dice }
import ./sheet { largest_grid }
import ./tree { spot_count, square_at }

test "a flood wets just the spots that a tree reaches" (seed: u64, root: Spot) {
  var rng = random.new(seed), tree = Tree(), dice = Dice(seed)
  openness = 0.4 + 0.6 * rng.float()
  for spot in 0..spot_count {
    if rng.chance(0.5) { tree.allow(spot, is_end) }
    for direction in Direction.all {
      has_origin = largest_grid.neighbor(square_at(spot), direction.opposite()) is not none
      if has_origin and rng.chance(openness) { tree.allow(spot, direction.bit) }
    }
  }

  var flood = Flood(tree), reached = 0
  flood.pour(root / max_extent, u32(1) << (root % max_extent))
  flood.spread()
  end_count = tree.grow(tree.plant([u16(root)]), 0, edit dice)
  for spot in 0..spot_count {
    is_reached = spot == root or tree.arrival(spot) != 0
    expect ((flood.wet_in_row(spot / max_extent) >> (spot % max_extent)) & 1 == 1) == is_reached
    reached += Int(is_reached)
  }

  expect flood.counts() == (reached, end_count)
}
