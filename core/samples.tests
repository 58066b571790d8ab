// Values that the tests of several modules start from.
import ./settings { Range, Settings }

pub const oven = Settings {
  target: 60.0,
  safe_readings: Range { low: 40.0, high: 80.0 },
  original_output: 40.0,
  permitted_outputs: Range { low: 0.0, high: 100.0 },
  step: 10.0,
  time_limit: 1h,
}
