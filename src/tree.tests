import random
import ./sheet { largest_grid }

// The plain version. It lists the steps that it takes, as a spot and the stride that reached it.
fn plain_steps(
  entries: [u8],
  root: Spot,
  stay_chance: F64,
  edit rng: random.Rng,
) -> List<(Int, Int)> {
  var tips: List<Spot> = [root], steps: List<(Int, Int)> = [(root, 0)], reached = Set.of(tips)
  var directions = [Direction.up, :right, :down, :left]
  while not tips.is_empty() {
    index = if rng.chance(stay_chance) { tips.size - 1 } else { rng.below(tips.size) }
    rng.shuffle(edit directions)
    free = directions.first_where(direction => {
      next = largest_grid.neighbor(square_at(tips[index]), direction) else return false
      entries[spot_of(next)] & direction.bit != 0 and not reached.has(spot_of(next))
    })

    if free is some(direction) {
      next = tips[index] + stride_of(direction)
      tips.push(next)
      reached.add(next)
      steps.push((next, stride_of(direction)))
    } else {
      _ = tips.swap_remove(index)
    }
  }

  steps
}

test "a tree grows as the plain one does, and uses as many draws" (
  seed: u64,
  root: Spot,
  percent: u8,
) {
  var rng = random.new(seed), entries = List.filled(spot_count, u8(0)), tree = Tree()
  for spot in 0..spot_count {
    if rng.chance(0.5) { entries[spot] = is_end }
    for direction in Direction.all {
      has_origin = largest_grid.neighbor(square_at(spot), direction.opposite()) is not none
      if has_origin and rng.chance(0.7) { entries[spot] |= direction.bit }
    }

    tree.allow(spot, entries[spot])
  }

  stay_chance = F64(percent % 100) / 100.0
  var rolled = Dice(seed), plain = random.new(seed)
  steps = plain_steps(entries, root, stay_chance, edit plain)
  end_count = tree.grow(tree.plant([u16(root)]), dice.limit_for(stay_chance), edit rolled)

  ends = steps.filter_map(((spot, _)) => if entries[spot] & is_end != 0 { spot } else { none })
  expect List.filled_by(end_count, number => Int(tree.end(number))) == ends
  expect steps.all(((spot, stride)) => tree.arrival(spot) == stride)
  expect rolled.draw() == plain.next()
}
