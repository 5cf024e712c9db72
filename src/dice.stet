// The numbers that make a maze from its seed. They're the ones that `random.new(seed)` gives, which
// is xoshiro256**, but here the state is in the open, so that a hot loop can keep it in registers.

pub data Dice { a: u64, b: u64, c: u64, d: u64 }

pub fn Dice.new(seed: u64) -> Dice {
  Dice {
    a: split_mix(seed, 1),
    b: split_mix(seed, 2),
    c: split_mix(seed, 3),
    d: split_mix(seed, 4),
  }
}

fn split_mix(seed: u64, round: u64) -> u64 {
  var mixed = seed +% round *% 0x9e37_79b9_7f4a_7c15
  mixed = (mixed ^ (mixed >> 30)) *% 0xbf58_476d_1ce4_e5b9
  mixed = (mixed ^ (mixed >> 27)) *% 0x94d0_49bb_1331_11eb
  mixed ^ (mixed >> 31)
}

// Returns 64 random bits, which are called a draw.
pub inline fn Dice.draw(edit self) -> u64 {
  drawn = (@b *% 5).rotate_left(7) *% 9
  shifted = @b <<% 17
  @c ^= @a
  @d ^= @b
  @b ^= @c
  @a ^= @d
  @c ^= shifted
  @d = @d.rotate_left(45)
  drawn
}

// Returns a number from 0 to `count - 1`. Fewer than `count` of the 2^64 draws would favor some
// numbers, and are drawn again.
pub inline fn Dice.below(edit self, count: Int) -> Int {
  require count >= 1
  claim 0 <= result < count

  range = u64(count)
  var drawn = @draw()

  // The first test keeps the division out of a hot loop.
  if drawn *% range < range {
    while drawn *% range < (0 -% range) % range { drawn = @draw() }
  }

  Int(drawn.mul_high(range))
}

// Returns the limit that a draw stays below with this probability.
pub fn limit_for(probability: F64) -> u64 {
  require 0.0 <= probability < 1.0

  steps = (probability * F64(1 << 53)).ceil().to_int() else panic("a probability is a number")
  u64(steps) << 11
}
