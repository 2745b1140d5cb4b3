fn count_in(night: Night, from_minute: Int, until_minute: Int, wanted: Crossing) -> Int {
  var count = 0
  for at in from_minute * ticks_per_minute..until_minute * ticks_per_minute {
    if night.crossing(at) == wanted { count += 1 }
  }

  count
}

expect brightness(0) == 1000 and brightness(260) == 500 and brightness(480) == 351

test "collisions thin out as the beam fades" {
  // Jets peak at 54 a minute. The beam averages 90% in the first hour, and 37% in the last.
  expect (count_in(Night(1), 0, 60, :collision(:jet)) - 2916).abs() < 160
  expect (count_in(Night(1), 420, 480, :collision(:jet)) - 1188).abs() < 100
}

test "the first night's noisy channel fires the Photon trigger, and only while it lasts" {
  night = Night(1)
  noise = night.mishaps[0]
  expect noise.fault == :noisy_channel(:photon)
  expect count_in(night, 0, noise.from, :false_alarm(:photon)) == 0
  expect (count_in(night, noise.until - 10, noise.until, :false_alarm(:photon)) - 2400).abs() < 120
  expect count_in(night, noise.until, night_minutes, :false_alarm(:photon)) == 0
}

test "a lost link slows the readout for just its own minutes" {
  night = Night(1)
  (from, until) = (night.mishaps[1].from * 600, night.mishaps[1].until * 600)
  rates = [from - 1, from, until - 1, until].map(at => Int(night.conditions(at).readout_rate))
  expect rates == [100, 40, 40, 100]
}

test "every night has three mishaps, one at a time, all over before dawn" {
  [first, second, third] = Night(each(1..=night_count)).mishaps else panic("there aren't three")
  expect 60 < first.from < first.until < second.from < second.until < third.from < third.until < 460
}

test "no minute asks for more events than it has ticks" {
  for rates in Night(each(1..=night_count)).minutes {
    total = rates.dull_rate + rates.collision_rates.sum() + rates.false_rates.sum()
    expect total <= ticks_per_minute * rate_scale
  }
}
