// Sensors that hide the true shape of a swing.
import autotune { Range, Settings }
import random
import ./margins { worst_peak }
import ./settling { errors_after_load, settles }
import ./simulators/chain { Chain, Sampling, at_rest, draw_chain, tick }
import ./simulators/draws { spread_between }

// It measures only four times in each cycle, so its rounded swing looks square.
const slowly_measured = Chain { delay: 0.1, lags: [2.0, 8.0], noise: 0.001, sampling: :held(100) }

test "a sensor that seldom measures is refused, however often it's read" {
  model = Chain { ..slowly_measured, sampling: each(Sampling.held(100), Sampling.bursts(100)) }
  expect model.tune().tuning() fails :timed_out(:too_coarse)
}

test "however seldom a sensor measures, any gains that are offered are sound" {
  is_held = each(true, false)
  var rng = random.new(1), peaks = List<F64>()
  for seed in 0..200 {
    perfect = draw_chain(edit rng)
    swing = perfect.tune().tuning()
    interval = 1 + swing.period / tick * rng.between(1, 50) / 100
    model = Chain {
      ..perfect,
      noise: 0.01 * swing.height,
      sampling: if is_held { :held(interval) } else { :bursts(interval) },
    }

    if worst_peak(model, model.tune(seed: seed)) is some(peak) { peaks.push(peak) }
  }

  expect peaks.count(peak => peak >= 3.0) == 0

  // About a third of these sensors measure eight times in a cycle.
  expect peaks.size > 70
}

// Its swing is less than a step high, so the sensor only ever says 0 or 4.
const coarse_tank = Chain { delay: 0.1, lags: [0.05], integrates: true, sensor_step: 4.0 }
const between_steps = Settings { ..at_rest, target: 1.0 }

test "a filter or a jitter doesn't get a coarse sensor false gains" {
  model = each(Chain { ..coarse_tank, filter: 0.02 }, Chain { ..coarse_tank, jitter: 0.001 })
  expect (worst_peak(model, model.tune(between_steps)) else 0.0) < 3.0
}

test "a sensor that only says two values is explained, and the advice works" {
  model = Chain { ..coarse_tank, filter: 0.02 }
  expect model.tune(between_steps).tuning() fails :timed_out(:two_valued)

  advised = Settings { ..between_steps, min_hysteresis: 8.0 }
  expect worst_peak(model, model.tune(advised)) is some(peak) and peak < 2.0
}

test "a true dead time needs that advice only if it started near the top or bottom of its swing" {
  conveyor = Chain { delay: 2.0, lags: [0.2], noise: 0.01 }
  side = each(-1.0, 1.0)
  expect conveyor.tune(Settings { ..at_rest, target: 7.0 * side }).tuning().period < 5s

  one_sided = Settings {
    ..at_rest,
    target: 10.0 * side,
    step: 20.0,
    permitted_outputs: Range { low: 40.0 + 10.0 * side, high: 60.0 + 10.0 * side },
  }

  expect conveyor.tune(one_sided).tuning() fails :timed_out(:two_valued)
  advised = Settings { ..one_sided, min_hysteresis: 1e-6 }
  expect worst_peak(conveyor, conveyor.tune(advised)) is some(peak) and peak < 2.0
}

test "however coarse a sensor is, and however its steps are hidden, any gains are stable" {
  is_filtered = each(true, false)
  var rng = random.new(1), peaks = List<F64>()
  for seed in 0..200 {
    perfect = draw_chain(edit rng)
    step = min(perfect.tune().tuning().height * spread_between(edit rng, 0.1, 10.0), 100.0)
    model = Chain {
      ..perfect,
      sensor_step: step,
      filter: if is_filtered { spread_between(edit rng, 0.02, 0.2) } else { 0.0 },
      jitter: if is_filtered { 0.0 } else { step * spread_between(edit rng, 1e-4, 0.1) },
    }

    settings = Settings {
      ..at_rest,
      target: if rng.chance(0.5) { step * rng.float() } else { 0.0 },
    }

    if worst_peak(model, model.tune(settings, seed)) is some(peak) { peaks.push(peak) }
  }

  expect peaks.count(peak => not peak.is_finite()) == 0

  // The steps still blur the swing's height, so a few of these may ring.
  expect peaks.count(peak => peak >= 3.0) <= 2 and peaks.size > 100
}

test "a coarse sensor gets advice and not false gains, and the advice works" {
  model = Chain { delay: 0.04, lags: [0.4, 12.0], sensor_step: 0.44, noise: 0.012 }
  expect model.tune().tuning() fails :timed_out(:too_coarse)

  tuning = model.tune(Settings { ..at_rest, min_hysteresis: 0.88 }).tuning()
  expect settles(errors_after_load(model, tuning, each(tuning.cautious, tuning.brisk)))
}

test "a flawless square wave is refused, since a sensor with two values gives the same readings" {
  expect Chain { delay: 2.0 }.tune().tuning() fails :timed_out(:too_coarse)
}
