import ./samples { for_tuner }

expect for_tuner.mistake() is none
expect "{BadSetting.step}" == "step must be finite and above 0"

test "the original output may be at either end of its range" {
  expect Settings { ..for_tuner, original_output: each(0.0, 100.0) }.mistake() is none
}

test "a range is refused if it's empty, backward or endless" {
  range = Range { low: 40.0, high: each(40.0, 0.0, F64.infinity(), F64.nan()) }
  expect Settings { ..for_tuner, safe_readings: range }.mistake() == :safe_readings
  expect Settings { ..for_tuner, permitted_outputs: range }.mistake() == :permitted_outputs
}

test "the target needs room on both sides" {
  expect Settings { ..for_tuner, target: each(40.0, 80.0, F64.nan()) }.mistake() == :target
  expect Settings { ..for_tuner, min_hysteresis: each(-1.0, 20.0, F64.nan()) }.mistake()
    == :min_hysteresis
}

test "the hysteresis has to fit on the nearer side of the target" {
  near_a_limit = Settings { ..for_tuner, target: each(45.0, 75.0) }
  expect Settings { ..near_a_limit, min_hysteresis: 4.9 }.mistake() is none
  expect Settings { ..near_a_limit, min_hysteresis: 5.0 }.mistake() == :min_hysteresis
}

test "a number that's out of range is named" {
  expect Settings { ..for_tuner, original_output: each(-1.0, 101.0, F64.nan()) }.mistake()
    == :original_output
  expect Settings { ..for_tuner, step: each(0.0, F64.infinity(), F64.nan()) }.mistake() == :step
  expect Settings { ..for_tuner, tolerance: each(0.0, 1.0, F64.nan()) }.mistake() == :tolerance
  expect Settings { ..for_tuner, required_cycles: 1 }.mistake() == :required_cycles
  expect Settings { ..for_tuner, noise_time: -1s }.mistake() == :noise_time
  expect Settings { ..for_tuner, time_limit: 10s }.mistake() == :time_limit
  expect Settings { ..for_tuner, min_period: each(-1s, -1us) }.mistake() == :min_period
}
