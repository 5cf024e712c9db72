import random
import ./design { Design }
import ./samples

// A scout is wrong about once in a thousand large tries, so these tests have fixed seeds.
fn expect_right_guesses(design: Design, seed: u64, tries: Int) {
  site = Site(design)
  var dice = Dice(seed), scout = Scout.boxed(), tree = Tree()
  scout.restart(dice)
  for number in 0..tries {
    sprawl = 1.0 / F64(1 + number % 4)
    _ = site.build(sprawl, edit tree, edit dice)
    expect scout.pass_try(site, sprawl).dice() == dice
  }
}

test "it guesses where each try leaves the dice" {
  var rng = random.new(each(0..30))
  expect_right_guesses(samples.random_design(12, edit rng), rng.next(), 8)
}

test "it does so on the largest sheet" {
  var rng = random.new(each(0..3))
  drawn = samples.random_sheet(sheet.largest_grid, rng.between(4, 20), edit rng)
  expect_right_guesses(Design { drawn, creases: samples.largest_creases }, rng.next(), 6)
}
