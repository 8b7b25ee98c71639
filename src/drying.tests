const start = Moment.from_seconds(1_800_000_000)

test "wrapping and weather each count only while they last" {
  var air = Air {}
  var drying = Drying.start(:open, 2h, air, start)
  air = air.with_weather(:dry, start + 10h)
  drying = drying.rewrapped(:tight, air, start + 14h)
  air = air.with_weather(:humid, start + 24h)

  expect drying.amount_at(air, start + 34h) == 2h + 10h + 6h + 90m + 36m
  expect drying.reaches(20h + 6m, air) == start + 34h
  expect drying.reaches(1h, air) == start + 24h
}

test "a clock that's set back doesn't make a piece wetter than it was" {
  air = Air {}.with_weather(:dry, start)
  drying = Drying.start(:open, 2h, air, start)
  expect drying.amount_at(air, start - 5h) == 3h
  expect drying.amount_at(air.with_weather(:dry, start - 5h), start + 2h) == 6h
}

type Change { after_minutes: u16, weather: Weather, wrapping: Wrapping }

test "the meter agrees with adding up each stretch of time" (changes: List<Change>, more: u16) {
  var air = Air {}, now = start, total = 0s
  var drying = Drying.start(:open, 0s, air, now)
  for change in changes {
    stretch = Int(change.after_minutes) * 1m
    total += stretch * air.weather.speed * drying.wrapping.speed / 10_000
    now += stretch
    air = air.with_weather(change.weather, now)
    if change.wrapping != drying.wrapping { drying = drying.rewrapped(change.wrapping, air, now) }
  }

  expect drying.amount_at(air, now) == total
  target = total + Int(more) * 1m
  expect (drying.amount_at(air, drying.reaches(target, air)) - target).abs() < 1ms
}

// The proof that wrapping a kept piece isn't at once undone takes this as given.
test "at whole milliseconds, a cover that comes straight off leaves the forecast as it was" (
  changes: List<(u32, Weather, Wrapping)>,
  seconds: u32,
) {
  var air = Air {}, now = start
  var drying = Drying.start(:open, 0s, air, now)
  amount = Duration.from_seconds(Int(seconds) % 1_000_000)
  for (ms, weather, wrapping) in changes {
    now += Duration.from_ms(Int(ms) % 100_000_000)
    again = drying.rewrapped(:tight, air, now).rewrapped(drying.wrapping, air, now)
    expect again.reaches(amount, air) == max(drying.reaches(amount, air), now)
    air = air.with_weather(weather, now)
    if wrapping != drying.wrapping { drying = drying.rewrapped(wrapping, air, now) }
  }
}
