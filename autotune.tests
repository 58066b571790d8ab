import ./core/samples { for_tuner, widest }

expect Tuner.new(Settings { ..for_tuner, step: 0.0 }) fails :step

test "an unsafe reading ends the experiment for good" {
  var tuner = Tuner.new(for_tuner)
  expect tuner.update(0s, each(39.9, 80.1, F64.infinity(), F64.nan())) == 40.0
  expect not tuner.is_running()
  expect tuner.update(1s, 60.0) == 40.0 and tuner.cancel() == 40.0
  expect tuner.tuning() fails :unsafe_reading(_)
}

test "a reading exactly at a safety limit is safe" {
  var tuner = Tuner.new(for_tuner)
  _ = tuner.update(0s, each(40.0, 80.0))
  expect tuner.tuning() fails :still_running
}

test "the time limit counts from the first reading" {
  var tuner = Tuner.new(for_tuner)
  start = each(-5h, 0s, 500_000h)
  _ = tuner.update(start, 60.0)
  _ = tuner.update(start + 1h - 1us, 60.0)
  expect tuner.is_running()
  expect tuner.update(start + 1h, 60.0) == 40.0
  expect tuner.tuning() fails :timed_out(:too_few_readings)
}

test "the clock may repeat a time, but may not go backward" {
  var tuner = Tuner.new(for_tuner)
  _ = tuner.update(2s, 60.0)
  _ = tuner.update(2s, 60.0)
  expect tuner.is_running()
  expect tuner.update(1s, 60.0) == 40.0
  expect tuner.tuning() fails :clock_went_backward
}

test "the caller can cancel" {
  var tuner = Tuner.new(for_tuner)
  expect tuner.cancel() == 40.0
  expect tuner.tuning() fails :canceled
}

// A tuner that has just measured 10 seconds of readings, which jitter around the target.
fn after_noise(settings: Settings, jitter: F64) -> Tuner {
  var tuner = Tuner.new(settings)
  for tick in 0..100 {
    reading = settings.target + (if tick % 2 == 0 { jitter } else { -jitter })
    expect tuner.update(tick * 100ms, reading) == settings.original_output
  }

  _ = tuner.update(10s, settings.target)
  tuner
}

fn outputs_for(edit tuner: Tuner, readings: [F64]) -> List<F64> {
  List.filled_by(readings.size, i => tuner.update(11s + i * 1s, readings[i]))
}

test "the output flips when the reading crosses the target" {
  var heater = after_noise(for_tuner, 0.0)
  expect outputs_for(edit heater, [60.0, 60.1, 60.0, 59.9]) == [50.0, 30.0, 30.0, 50.0]
  var cooler = after_noise(Settings { ..for_tuner, effect: :lowers }, 0.0)
  expect outputs_for(edit cooler, [60.0, 60.1, 60.0, 59.9]) == [30.0, 50.0, 50.0, 30.0]
}

test "a crossing has to clear the noise, and the least hysteresis" {
  (jitter, min_hysteresis) = each((0.25, 0.0), (0.0, 1.0), (0.25, 0.5))
  var tuner = after_noise(Settings { ..for_tuner, min_hysteresis }, jitter)
  expect outputs_for(edit tuner, [60.9, 61.1, 59.1, 58.9]) == [50.0, 30.0, 30.0, 50.0]
}

test "a step is cut short at the ends of the permitted range" {
  var tuner = after_noise(Settings { ..for_tuner, step: each(70.0, F64.max_value()) }, 0.0)
  expect outputs_for(edit tuner, [59.0, 61.0]) == [100.0, 0.0]
}

test "an unsafe reading in mid-swing restores the output, even at a repeated time" {
  var tuner = after_noise(for_tuner, 0.0)
  expect tuner.update(each(10s, 11s), 81.0) == 40.0
  expect outputs_for(edit tuner, [59.0, 61.0]) == [40.0, 40.0]
  expect tuner.tuning() fails :unsafe_reading(_)
}

test "a slow sensor's noise is measured for 20 readings" {
  var tuner = Tuner.new(for_tuner)
  for tick in 0..19 { expect tuner.update(tick * 5s, 60.0) == 40.0 }
  expect tuner.update(95s, 60.0) == 50.0
}

test "the output never moves if the noise leaves no room to swing" {
  tuner = after_noise(for_tuner, 6.0)
  expect tuner.output() == 40.0
  expect tuner.tuning() fails :too_noisy(_)
}

// Swings the reading as told, whatever the output does. Each swing is a triangle above the target
// and one below, given as their lengths in seconds and then their peak.
fn after_swings(swings: [(Int, Int, F64)], settings: Settings = for_tuner) -> Tuner {
  var tuner = after_noise(settings, 0.0), now = 10s
  while tuner.is_running() {
    for (above, below, peak) in swings {
      for (length, sign) in [(above, 1.0), (below, -1.0)] {
        for second in 0..length {
          now += 1s
          share = 1.0 - (F64(2 * second + 1) / F64(length) - 1.0).abs()
          _ = tuner.update(now, for_tuner.target + sign * peak * share)
        }
      }
    }
  }

  tuner
}

test "swings that never settle are explained by what's wrong with them" {
  expect after_swings([(20, 20, 1.0)]).tuning().period == 40s
  expect after_swings([(20, 30, 1.0)]).tuning() fails :timed_out(:lopsided)
  expect after_swings([(20, 20, 1.0), (22, 22, 1.0)]).tuning() fails :timed_out(:period_unsettled)
  expect after_swings([(20, 20, 1.0), (20, 20, 1.1)]).tuning() fails :timed_out(:height_unsettled)
}

test "a failure says what happened and what to try" {
  expect "{Failure.timed_out(:too_few_cycles)}"
    == "time ran out, and there were too few cycles: allow more time"
  expect "{Failure.unsafe_reading(81.5)}".starts_with(
    "the reading 81.5 was outside safe_readings: "
  )
}

test "no readings, however wild, get a forbidden output or keep the original one back" (
  readings: List<(u16, F64)>,
  is_huge: Bool,
) {
  var settings = Settings { ..for_tuner, safe_readings: widest }
  if is_huge {
    settings = Settings { ..settings, permitted_outputs: widest, step: widest.high }
  }

  var tuner = after_noise(settings, 0.0), now = 10s
  for _ in 0..10 {
    for (gap, reading) in readings {
      now += Int(gap) * 1ms
      output = tuner.update(now, reading)
      expect settings.permitted_outputs.low <= output <= settings.permitted_outputs.high
    }
  }

  expect tuner.update(now + 1h, 60.0) == 40.0 and not tuner.is_running()
}

test "even a tiny or a vast swing gets finite gains that push the right way" {
  settings = Settings { ..for_tuner, safe_readings: widest }
  found = after_swings([(20, 20, each(1e-12, 1.0, 1e300))], settings).tuning()
  for offered in [found.cautious, found.brisk] {
    expect offered.kp > 0.0 and offered.ki > 0.0 and offered.kd >= 0.0
    expect [offered.kp, offered.ki, offered.kd].all(gain => gain.is_finite())
  }
}

// With so small a step, the rounding in a mean is as large as the gap between the two outputs.
test "the holding output is permitted, even at the very end of the range" {
  limit = F64(each(1..=100))
  settings = Settings {
    ..for_tuner,
    original_output: limit,
    permitted_outputs: Range { low: 0.0, high: limit },
    step: limit * F64.epsilon(),
    required_cycles: each(3, 5, 7),
  }

  expect after_swings([(20, 20, 1.0)], settings).tuning().holding_output <= limit
}

test "a reading at a repeated time neither flips the output nor counts toward the noise" {
  var swinging = after_noise(for_tuner, 0.0)
  expect swinging.update(11s, 60.0) == 50.0
  expect swinging.update(11s, 70.0) == 50.0 and swinging.update(12s, 60.0) == 50.0

  var measuring = Tuner.new(for_tuner)
  for tick in 0..19 {
    expect measuring.update(tick * 1s, 60.0) == 40.0 and measuring.update(tick * 1s, 79.0) == 40.0
  }

  expect measuring.update(19s, 60.0) == 50.0 and measuring.update(20s, 60.001) == 30.0
}

// The swing has 4,000 seconds, so its last quarter starts at 3,010.
test "a swing has stopped once the output has been still for more than its last quarter" {
  (last_flip, expected) =
    each((3010s - 1us, Obstacle.no_crossing), (3010s, Obstacle.too_few_cycles))
  var tuner = after_noise(Settings { ..for_tuner, time_limit: 4010s }, 0.0)
  if each(false, true) { _ = tuner.update(20s, 61.0) }
  _ = tuner.update(last_flip, if tuner.output() == 50.0 { 61.0 } else { 59.0 })
  _ = tuner.update(4010s, 60.0)
  expect tuner.tuning() fails :timed_out(obstacle) and obstacle == expected
}

test "a lopsided cycle is corrected only if it has ten readings" {
  expect after_swings([(2, 7, 1.0)]).latest_cycles()[0].outputs == Range { low: 30.0, high: 50.0 }
  expect after_swings([(2, 8, 1.0)]).latest_cycles()[0].outputs.low > 50.0
}

test "noise too large to square is too noisy, and doesn't start a swing" {
  tuner = after_noise(Settings { ..for_tuner, safe_readings: widest }, each(1e200, widest.high))
  expect tuner.output() == 40.0
  expect tuner.tuning() fails :too_noisy(_)
}

test "the caller can cancel in mid-swing, but can't cancel gains that were found" {
  var swinging = after_noise(for_tuner, 0.0)
  expect swinging.output() == 50.0 and swinging.cancel() == 40.0
  expect swinging.update(11s, 59.0) == 40.0

  var tuned = after_swings([(20, 20, 1.0)])
  found = tuned.tuning()
  expect tuned.cancel() == 40.0 and tuned.update(2h, 99.0) == 40.0 and tuned.tuning() == found
}
