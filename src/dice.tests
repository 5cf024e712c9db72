import random

test "dice give the numbers of the standard generator" (seed: u64, count: u16) {
  var dice = Dice(seed), rng = random.new(seed)
  for probability in [0.0, 0.085, 0.5, 0.85] {
    expect dice.draw() == rng.next()
    expect dice.below(Int(count) + 1) == rng.below(Int(count) + 1)
    expect (dice.draw() < limit_for(probability)) == rng.chance(probability)
  }
}

test "an unfair draw is replaced, as it is there" (seed: u64) {
  // A quarter of all draws are unfair for this count.
  count = 3 << 61
  var dice = Dice(seed), rng = random.new(seed)
  for _ in 0..20 { expect dice.below(count) == rng.below(count) }
}

test "a chance turns at the same draw as it does there" (seed: u64) {
  var dice = Dice(seed), rng = random.new(seed)
  drawn = dice.draw()
  fraction = rng.float()
  expect drawn >= limit_for(fraction)
  if fraction < 0.5 { expect drawn < limit_for(fraction + F64.epsilon() / 4.0) }
}
