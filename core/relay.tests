import ./samples { oven }

type Percent = Int where 0 <= it <= 100

test "after any corrections, the last center is in the middle half of the new levels" (
  original: Percent,
  step: Percent,
  duties: List<Percent>,
) {
  settings = Settings { ..oven, original_output: F64(original), step: F64(step + 1) }
  var relay = Relay.new(settings, 0.0, settings.target)
  for duty in duties {
    center = (relay.levels.low + relay.levels.high) / 2.0
    relay.recenter(settings, F64(duty) / 100.0)
    Range { low, high } = relay.levels
    expect center.is_near((low + high) / 2.0, (high - low) / 4.0 + 1e-9)
  }
}
