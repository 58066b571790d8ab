import ./core/samples { oven }

expect Tuner.new(Settings { ..oven, step: 0.0 }) fails :step

test "an unsafe reading ends the experiment for good" {
  var tuner = Tuner.new(oven)
  expect tuner.update(0s, each(39.9, 80.1, F64.infinity(), F64.nan())) == 40.0
  expect not tuner.is_running()
  expect tuner.update(1s, 60.0) == 40.0 and tuner.cancel() == 40.0
  expect tuner.tuning() fails :unsafe_reading(_)
}

test "a reading exactly at a safety limit is safe" {
  var tuner = Tuner.new(oven)
  _ = tuner.update(0s, each(40.0, 80.0))
  expect tuner.tuning() fails :still_running
}

test "the time limit counts from the first reading" {
  var tuner = Tuner.new(oven)
  start = each(-5h, 0s, 500_000h)
  _ = tuner.update(start, 60.0)
  _ = tuner.update(start + 1h - 1us, 60.0)
  expect tuner.is_running()
  expect tuner.update(start + 1h, 60.0) == 40.0
  expect tuner.tuning() fails :timed_out
}

test "the clock may repeat a time, but may not go backward" {
  var tuner = Tuner.new(oven)
  _ = tuner.update(2s, 60.0)
  _ = tuner.update(2s, 60.0)
  expect tuner.is_running()
  expect tuner.update(1s, 60.0) == 40.0
  expect tuner.tuning() fails :clock_went_backward
}

test "the caller can cancel" {
  var tuner = Tuner.new(oven)
  expect tuner.cancel() == 40.0
  expect tuner.tuning() fails :canceled
}
