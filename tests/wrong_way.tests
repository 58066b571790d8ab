// Processes that first move the wrong way, along a quick path beside their main one.
import autotune { Settings }
import random
import ./simulators/draws { spread_between }
import ./simulators/multipath { Multipath, Path, lag_closing, usual }

test "both choices hold a process that jumps the wrong way and then waits out a dead time" {
  model = Multipath {
    paths: [
      Path { delay: each(15s, 30s, 60s), lags: [40.0] },
      Path { gain: each(-0.1, -0.2, -0.25, -0.3, -0.4), lags: [lag_closing(0.5)] },
    ],
  }

  expect model.is_held_by_both(model.tune().tuning())
}

fn draw_multipath(edit rng: random.Rng) -> Multipath {
  main = Path {
    delay: rng.between(5, 100) * 1s,
    lags: [spread_between(edit rng, 5.0, 200.0), spread_between(edit rng, 0.1, 30.0)],
  }

  jump = Path {
    gain: -spread_between(edit rng, 0.04, 0.7),
    delay: if rng.chance(0.3) { main.delay * rng.below(50) / 100 } else { 0s },
    lags: [spread_between(edit rng, 0.2, 6.0)],
  }

  Multipath { paths: [main, jump] }
}

test "whatever the size and timing of a wrong-way jump, it gets gains that hold it" {
  noise = each(0.0, 0.05)
  var rng = random.new(1), unheld = 0
  for seed in 0..400 {
    model = Multipath { ..draw_multipath(edit rng), noise }
    tuning = model.tune(Settings { ..usual, time_limit: 10h }, seed).tuning()
    if not model.is_held_by_both(tuning) { unheld += 1 }
  }

  expect unheld == 0
}
