// A close guess at the draws that some dice are about to give, made eight at a time.
//
// Each of eight vector lanes runs its own copy of the dice over one stretch of the draws. A guess
// is only a draw's top 32 bits, and may be out by 22 in the last place. So about one decision in
// ten million that's made from these is wrong, and nothing may rely on them.
import masks
import ./dice { Dice }

const lane_count = 8
const stretch = 2048
const block = lane_count * stretch

// Two blocks are kept, so that there's always a whole one behind the newest to read again.
const ring = 2 * block

// The ring's first guesses are repeated after its end, so that a step's draws are side by side.
const overlap = 16

// A step of a tree takes one draw to decide whether to stay, one more to pick a tip if it doesn't,
// and three to shuffle the directions.
pub const max_step_draws = 5

// The dice are linear in their bits, so their state after n draws is an XOR of some of their next
// 256 states. These say which: x^n modulo the generator's characteristic polynomial.
type Jump = [u64; 4]

const over_stretch: Jump = [
  0x876c_2301_125a_85c0, 0x15fe_8226_28b1_6f04, 0x3c8c_a36e_c9a7_4fa7, 0x51ed_ef31_819e_01ff,
]

const over_block: Jump = [
  0x4f20_eb91_5e78_0231, 0x3886_af21_9b88_5248, 0x023e_cbee_3f71_7fce, 0x3cec_2c37_5bef_249c,
]

type Words = [u64; lane_count]

// The states of eight dice.
data Lanes { a: Words, b: Words, c: Words, d: Words }

pub type Forecast {
  guesses: [u32; ring + overlap],
  // Where the lanes began each block of the ring, and where they'll begin the next.
  starts: [Lanes; 2],
  upcoming: Lanes,
  made: Size = 0,
  // How many draws have been used.
  pub readonly position: Size = 0,
}

// A place among the draws. It takes a little work to get the exact dice from it.
pub data Bookmark { earlier: Dice, draws_since: Size = 0 }

pub fn Bookmark.dice(self) -> Dice {
  var dice = @earlier
  for _ in 0..@draws_since { _ = dice.draw() }
  dice
}

const no_lanes = Lanes {
  a: [0; lane_count],
  b: [0; lane_count],
  c: [0; lane_count],
  d: [0; lane_count],
}

// Call `restart` before anything else.
pub fn Forecast.empty() -> Forecast {
  Forecast { guesses: [0; ring + overlap], starts: [no_lanes; 2], upcoming: no_lanes }
}

pub fn Forecast.restart(edit self, dice: Dice) {
  var lanes = Lanes {
    a: [dice.a; lane_count],
    b: [dice.b; lane_count],
    c: [dice.c; lane_count],
    d: [dice.d; lane_count],
  }

  for k in 0..lane_count {
    if k > 0 { lanes = jumped(lanes, over_stretch) }
    (@upcoming.a[k], @upcoming.b[k]) = (lanes.a[k], lanes.b[k])
    (@upcoming.c[k], @upcoming.d[k]) = (lanes.c[k], lanes.d[k])
  }

  (@made, @position) = (0, 0)
}

pub fn Forecast.bookmark(edit self) -> Bookmark {
  @look_ahead(1)
  lanes = @starts[@position / block % 2]
  k = @position / stretch % lane_count
  earlier = Dice { a: lanes.a[k], b: lanes.b[k], c: lanes.c[k], d: lanes.d[k] }
  Bookmark { earlier, draws_since: @position % stretch }
}

// Guesses what `Dice.below` returns.
pub inline fn Forecast.below(edit self, count: Int) -> Int {
  @look_ahead(1)
  guess = @guesses[@position % ring]
  @position += 1
  scale(guess, count)
}

// Returns the number below `count` that a guess stands for.
pub inline fn scale(guess: u32, count: Int) -> Int { (Int(guess) * count) >> 32 }

pub fn Forecast.skip(edit self, draws: Size) { @position += draws }

// Returns the guesses for a step, which has to be among those that were skipped last.
pub inline fn Forecast.step_at(self, position: Size) -> [u32] {
  @guesses[position % ring..][..max_step_draws]
}

// Skips the draws that a tree would take for this many steps, which only depends on how often it
// stays.
pub simd fn Forecast.skip_steps(edit self, count: Size, stay_limit: u32) {
  require count * max_step_draws < block - 32

  @look_ahead(count * max_step_draws + 1)
  var position = @position, left: Int = count
  while left > 0 and position % 32 >= max_step_draws {
    position += 4 + Int(@guesses[position % ring] >= stay_limit)
    left -= 1
  }

  // No more than eight steps begin among 32 draws.
  var first: Size = position - position % 32, field = u64(position % 32 * field_bits)
  if left >= 8 {
    while left >= 8 {
      group = @guesses[first % ring / 32 * 32..][..32]
      var begun: u64 = 0
      for half in 0..2 {
        var row = [u32(0); 16]
        for k in 0..16 { row[k] = group[16 * half + k] }
        moves_on = masks.bitmask_x16(k => row[k] >= stay_limit)
        field = step_table[moves_on & 255] >> Int(field % 64)
        begun += field & (63 << 6)
        field = step_table[moves_on >> 8] >> Int(field % 64)
        begun += field & (63 << 6)
      }

      left -= Int(begun >> 6)
      first += 32
    }

    position = first + Int(field % 64) / field_bits
  }

  for _ in 0..left { position += 4 + Int(@guesses[position % ring] >= stay_limit) }
  @position = position
}

const field_bits = 12

// This is indexed by a bit for each of eight draws, which is set if a step that began there
// wouldn't stay. It has a field for each draw at which the first step may begin. A field's low six
// bits say where to find the field for the next eight draws, and its high six how many steps began.
const step_table = make_step_table()

fn make_step_table() -> [u64; 256] {
  var fields = [u64(0); 256]
  for moves_on in 0..256 {
    for first in 0..max_step_draws {
      var at = first, begun = 0
      while at < 8 {
        at += 4 + ((moves_on >> at) & 1)
        begun += 1
      }

      fields[moves_on] |= u64((at - 8) * field_bits + (begun << 6)) << (first * field_bits)
    }
  }

  fields
}

inline fn Forecast.look_ahead(edit self, draws: Size) {
  while @made < @position + draws { @make_block() }
}

simd fn Forecast.make_block(edit self) {
  half = @made / block % 2
  var lanes = copy @upcoming
  @starts[half] = lanes
  edit room = @guesses[half * block..][..block]
  for group in 0..stretch / 16 {
    // Each word gets two draws in a row of its lane.
    var pairs = [[u64(0); lane_count]; 8]
    for pair in 0..8 {
      for k in 0..lane_count { pairs[pair][k] = (lanes.b[k] >> 25) & 0xffff_ffff }
      lanes.advance()
      for k in 0..lane_count { pairs[pair][k] |= (lanes.b[k] >> 25) <<% 32 }
      lanes.advance()
    }

    for k in 0..lane_count {
      var words = [u64(0); 8], halves = [u32(0); 16]
      for pair in 0..8 { words[pair] = pairs[pair][k] }
      for at in 0..16 { halves[at] = u32.wrap(words[at / 2] >> (at % 2 * 32)) }

      // A draw is b * 5, rotated left by 7, times 9. This leaves out the carries, which add 0
      // to 44.
      for at in 0..16 { room[k * stretch + group * 16 + at] = halves[at] *% 45 +% 22 }
    }
  }

  if half == 0 { @guesses.copy_items(0, ring, overlap) }
  @upcoming = jumped(@upcoming, over_block)
  @made += block
}

simd fn jumped(from: Lanes, jump: Jump) -> Lanes {
  var lanes = from, sum = no_lanes
  for word in jump {
    for bit in 0..64 {
      mask = 0 -% ((word >> bit) & 1)
      for k in 0..lane_count {
        sum.a[k] ^= lanes.a[k] & mask
        sum.b[k] ^= lanes.b[k] & mask
        sum.c[k] ^= lanes.c[k] & mask
        sum.d[k] ^= lanes.d[k] & mask
      }

      lanes.advance()
    }
  }

  sum
}

inline fn Lanes.advance(edit self) {
  for k in 0..lane_count {
    var dice = Dice { a: @a[k], b: @b[k], c: @c[k], d: @d[k] }
    _ = dice.draw()
    (@a[k], @b[k], @c[k], @d[k]) = (dice.a, dice.b, dice.c, dice.d)
  }
}
