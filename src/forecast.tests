import random

fn forecast_of(dice: Dice) -> Box<Forecast> {
  var forecast = Box.of(Forecast.empty())
  forecast.restart(dice)
  forecast
}

test "each guess is close to its draw, and a bookmark gives the exact dice" {
  var dice = Dice(each(u64(0), 1, u64.max_value())), forecast = forecast_of(dice)
  for number in 0..ring + block + 10 {
    if number % 1000 == 0 or number % block == 0 { expect forecast.bookmark().dice() == dice }
    forecast.look_ahead(1)
    expect forecast.guesses[number % ring] -% u32(dice.draw() >> 32) +% 22 <= 44
    forecast.skip(1)
  }
}

test "skipping steps ends where taking them one by one does" {
  var rng = random.new(each(0..4)), forecast = forecast_of(Dice(7))
  for _ in 0..60 {
    forecast.skip(rng.below(40))
    count =
      rng.choice([0, 1, 7, 8, 9, rng.below(40), rng.below(2048), 2048]) else panic("no choice")
    stay_limit =
      rng.choice([u32(0), u32.wrap(rng.next()), u32.wrap(rng.next())]) else panic("no choice")

    var position = forecast.position
    forecast.skip_steps(count, stay_limit)
    for _ in 0..count {
      step = forecast.step_at(position)
      expect step[4] == forecast.guesses[(position + 4) % ring]
      position += if step[0] < stay_limit { 4 } else { 5 }
    }

    expect forecast.position == position
  }
}

test "a restart forgets what came before" {
  var forecast = forecast_of(Dice(1)), dice = Dice(2)
  forecast.skip_steps(2000, 0)
  forecast.restart(dice)
  for _ in 0..20 { expect forecast.below(1000) == dice.below(1000) }
}
