import ./samples { for_tuner }

type Percent = Int where 0 <= it <= 100

test "after any corrections, the last center is in the middle half of the new levels" (
  original: Percent,
  step: Percent,
  duties: List<Percent>,
) {
  settings = Settings { ..for_tuner, original_output: F64(original), step: F64(step + 1) }
  var relay = Relay.new(settings, 0.0, settings.target)
  for duty in duties {
    center = (relay.levels.low + relay.levels.high) / 2.0
    relay.recenter(settings, F64(duty) / 100.0)
    Range { low, high } = relay.levels
    expect center.is_near((low + high) / 2.0, (high - low) / 4.0 + 1e-9)
  }
}

// The safety limits are 20 from the target.
test "widening triples the hysteresis, or takes a quarter of the height, up to its limit" {
  (before, height, after) = each(
    (0.5, 2.0, 1.5),
    (0.0, 2.0, 0.5),
    (2.0, 8.0, 5.0),
    (0.0, F64.infinity(), 5.0),
    (5.0, 12.0, 5.0),
    (6.0, 14.0, 6.0),
  )

  var relay = Relay.new(for_tuner, before, for_tuner.target)
  expect relay.widen(for_tuner, height) == (after != before) and relay.hysteresis == after

  noise = before / 4.0
  expect relay.is_widened(for_tuner, noise) == (after != before)
  relay.narrow(for_tuner, noise)
  expect relay.hysteresis == before
}
