// Processes that first move the wrong way, along a quick path beside their main one or, like a
// boiler, by their rate of change.
import autotune { Settings }
import random
import ./margins { worst_peak }
import ./settling { errors_after_load, settles }
import ./simulators/chain { Chain, draw_chain }
import ./simulators/draws { spread_between }
import ./simulators/multipath { Multipath, Path, lag_closing, usual }

test "both choices hold a process that jumps the wrong way and then waits out a dead time" {
  model = Multipath {
    paths: [
      Path { delay: each(15s, 30s, 60s), lags: [40.0] },
      Path { gain: each(-0.1, -0.2, -0.25, -0.3, -0.4), lags: [lag_closing(0.5)] },
    ],
  }

  expect model.is_held_by_both(model.tune().tuning())
}

fn draw_multipath(edit rng: random.Rng) -> Multipath {
  main = Path {
    delay: rng.between(5, 100) * 1s,
    lags: [spread_between(edit rng, 5.0, 200.0), spread_between(edit rng, 0.1, 30.0)],
  }

  jump = Path {
    gain: -spread_between(edit rng, 0.04, 0.7),
    delay: if rng.chance(0.3) { main.delay * rng.below(50) / 100 } else { 0s },
    lags: [spread_between(edit rng, 0.2, 6.0)],
  }

  Multipath { paths: [main, jump] }
}

test "whatever the size and timing of a wrong-way jump, it gets gains that hold it" {
  noise = each(0.0, 0.05)
  var rng = random.new(1), unheld = 0
  for seed in 0..400 {
    model = Multipath { ..draw_multipath(edit rng), noise }
    tuning = model.tune(Settings { ..usual, time_limit: 10h }, seed).tuning()
    if not model.is_held_by_both(tuning) { unheld += 1 }
  }

  expect unheld == 0
}

const boiler = Chain { delay: 2.0, lags: [0.2], lead: -3.5, integrates: true }

test "both choices hold a process that first moves the wrong way" {
  tuning = boiler.tune().tuning()
  expect settles(errors_after_load(boiler, tuning, each(tuning.cautious, tuning.brisk)))
}

test "whichever way a process first jumps, it gets gains that hold it" {
  // One process's jump is too small to sharpen its swing, and rings with a triangle's `kd`.
  (direction, ringing) = each((-1.0, 0), (1.0, 1))
  var rng = random.new(1), peaks = List<F64>()
  for _ in 0..200 {
    lead = direction * spread_between(edit rng, 0.05, 10.0)
    model = Chain { ..draw_chain(edit rng), lead }
    if worst_peak(model, model.tune()) is some(peak) { peaks.push(peak) }
  }

  expect peaks.count(peak => peak >= 3.0) <= ringing and peaks.all(peak => peak < 5.0)
  expect peaks.size > 180
}
