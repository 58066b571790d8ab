const plan = Plan { target: 60.0, move: 5.0, band: 0.5, period: 100s }

// Gives the same reading every `gap` from `start`, and returns the time at which the leg settles.
fn settles_at(edit meter: LegMeter, start: Duration, gap: Duration, reading: F64) -> Duration? {
  for count in 0..1000 {
    time = start + count * gap
    if meter.add(plan, time, reading, 40.0) is not none { return time }
  }

  none
}

test "a stretch needs both three periods and 30 readings" {
  (gap, expected) = each((1s, 300s), (7s, 301s), (10s, 300s), (11s, 319s), (100s, 2900s))
  var meter = LegMeter.new(:first, 0s)
  expect settles_at(edit meter, 0s, gap, 60.0) == expected
}

test "the band includes its edges, and nothing beyond them" {
  (reading, is_within) = each((64.5, true), (65.5, true), (64.499, false), (65.501, false))
  var meter = LegMeter.new(:second, 0s)
  expect (settles_at(edit meter, 1s, 1s, reading) is not none) == is_within
}

test "a reading at a repeated time can break a stretch, but doesn't add to one" {
  (repeated, expected) = each((60.0, 2900s), (60.6, 3000s))
  var meter = LegMeter.new(:first, 0s)
  _ = meter.add(plan, 0s, 60.0, 40.0)
  meter.add_repeat(plan, repeated)
  expect settles_at(edit meter, 100s, 100s, 60.0) == expected
}

test "the outputs are those of the stretch that settled, and the overshoot is the whole leg's" {
  (leg, move, overshoot) = each(
    (Leg.second, 5.0, 1.0),
    (Leg.second, -5.0, 2.0),
    (Leg.third, 5.0, 2.0),
    (Leg.third, -5.0, 1.0),
  )

  moved = Plan { ..plan, move }
  target = moved.target_of(leg)
  var meter = LegMeter.new(leg, 500s)
  _ = meter.add(moved, 501s, target, 99.0)
  _ = meter.add(moved, 502s, target + 1.0, 1.0)
  _ = meter.add(moved, 503s, target - 2.0, 1.0)
  for count in 0..29 {
    expect meter.add(moved, 504s + count * 1m, target, 40.0) is none
  }

  expect meter.add(moved, 1h, target, 70.0) == SettledLeg {
    leg,
    target,
    settling_time: 4s,
    lowest_output: 40.0,
    highest_output: 70.0,
    mean_output: 41.0,
    overshoot,
  }
}

test "a mean of the largest outputs doesn't overflow" {
  var stretch = Stretch.new(0s, F64.max_value())
  stretch.add(-F64.max_value())
  expect stretch.mean_output == 0.0
}
