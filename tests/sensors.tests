// Sensors that hide the true shape of a swing.
import autotune { Settings }
import random
import ./margins { worst_peak }
import ./process { Model, Sampling, at_rest, draw_model, experiment, tick }

// It measures only four times in each cycle, so its rounded swing looks square.
const slowly_measured = Model { delay: 0.1, lags: [2.0, 8.0], noise: 0.001, sampling: :held(100) }

test "a sensor that seldom measures is refused, however often it's read" {
  model = Model { ..slowly_measured, sampling: each(Sampling.held(100), Sampling.bursts(100)) }
  expect experiment(model).tuning() fails :timed_out(:too_coarse)
}

test "however seldom a sensor measures, any gains that are offered are sound" {
  is_held = each(true, false)
  var rng = random.new(1), peaks = List<F64>()
  for seed in 0..200 {
    perfect = draw_model(edit rng)
    swing = experiment(perfect).tuning()
    interval = 1 + swing.period / tick * rng.between(1, 50) / 100
    model = Model {
      ..perfect,
      noise: 0.01 * swing.height,
      sampling: if is_held { :held(interval) } else { :bursts(interval) },
    }

    if worst_peak(model, experiment(model, seed: u16(seed))) is some(peak) { peaks.push(peak) }
  }

  expect peaks.count(peak => peak >= 3.0) == 0

  // About a third of these sensors measure eight times in a cycle.
  expect peaks.size > 70
}

// Its swing is less than a step high, so the sensor only ever says 0 or 4.
const coarse_tank = Model { delay: 0.1, lags: [0.05], integrates: true, sensor_step: 4.0 }
const between_steps = Settings { ..at_rest, target: 1.0 }

test "a filter or a jitter doesn't get a coarse sensor false gains" {
  model = each(Model { ..coarse_tank, filter: 0.02 }, Model { ..coarse_tank, jitter: 0.001 })
  expect (worst_peak(model, experiment(model, between_steps)) else 0.0) < 3.0
}
