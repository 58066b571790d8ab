// Sensors that smooth their readings, so that their noise wanders.
import autotune { Range, Settings }
import random
import ./margins { worst_peak }
import ./process { Model, at_rest, experiment, spread_between, tick, tick_seconds }

// A water bath that's read once a second. Here a tick stands for a second, and a reading of 0 for
// 60 degrees.
const bath = Model {
  gain: 1.5,
  delay: 5.0 * tick_seconds,
  lags: [1800.0 * tick_seconds, 20.0 * tick_seconds],
  rest_output: 25.0,
  noise: 0.1,
  smoothing: 20.0 * tick_seconds,
}

const hour = 3600 * tick

const for_bath = Settings {
  ..at_rest,
  safe_readings: Range { low: -50.0, high: 20.0 },
  original_output: 25.0,
  step: 20.0,
  time_limit: 4 * hour,
  noise_time: 10 * tick,
}

test "a bath whose sensor smooths its readings gets sound gains with the default settings" {
  model = each(bath, Model { ..bath, noise: 0.05, smoothing: 10.0 * tick_seconds })
  var tuned = 0
  for seed in 0..200 {
    tuner = experiment(model, for_bath, u16(seed))
    _ = tuner.tuning() catch :timed_out(_) { continue }
    expect worst_peak(model, tuner) is some(peak) and peak < 2.0
    tuned += 1
  }

  expect tuned >= 180
}

test "whatever its sensor's smoothing, a slow process needs no guess at min_hysteresis" {
  settings = Settings { ..for_bath, time_limit: 12 * hour }
  var rng = random.new(1), refused = 0
  for seed in 0..200 {
    model = Model {
      ..bath,
      delay: spread_between(edit rng, 1.0, 30.0) * tick_seconds,
      lags: [
        spread_between(edit rng, 300.0, 3000.0) * tick_seconds,
        spread_between(edit rng, 5.0, 60.0) * tick_seconds,
      ],
      noise: spread_between(edit rng, 0.02, 0.2),
      smoothing: spread_between(edit rng, 3.0, 100.0) * tick_seconds,
    }

    match worst_peak(model, experiment(model, settings, u16(seed))) {
      some(peak) => expect peak < 3.0
      none => refused += 1
    }
  }

  expect refused == 0
}
