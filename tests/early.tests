// Processes with a small, quick response ahead of their main one.
import autotune { Settings }
import ./simulators/multipath { Multipath, Path, lag_closing, ordinary, usual }

// A probe that's near its heater, so that this share of the output reaches it in seconds.
fn probe(early: F64) -> Multipath {
  Multipath {
    paths: [
      Path { delay: 60s, lags: [100.0, 20.0] },
      Path { gain: early, delay: 4s, lags: [lag_closing(1.0 / 6.0)] },
    ],
  }
}

const patient = Settings { ..usual, min_period: 60s }

test "with min_period, a probe's quick cycles don't get it unstable gains" {
  model = probe(0.05)
  tuning = model.tune(patient).tuning() catch :timed_out(_) { return }
  expect model.is_held_by_both(tuning)
}

test "a probe that only has quick cycles is told to raise min_hysteresis" {
  expect probe(0.2).tune(patient).tuning() fails reason
    and "{reason}".starts_with("time ran out")
    and "{reason}".contains("min_period")
    and "{reason}".contains("raise min_hysteresis")
}

test "that advice gets it gains that hold" {
  (early, period) = each((0.05, 308s), (0.2, 264s))
  tuning = probe(early).tune(Settings { ..patient, min_hysteresis: 5.0 }).tuning()
  expect tuning.period == period and probe(early).is_held_by_both(tuning)
}

test "a cycle may be exactly as long as min_period, but no shorter" {
  expect ordinary.tune(Settings { ..usual, min_period: 56s }).tuning() == ordinary.tune().tuning()
  expect ordinary.tune(Settings { ..usual, min_period: 57s }).tuning() fails reason
    and "{reason}".starts_with("time ran out")
    and "{reason}".contains("min_period")
}

test "min_period is named only once there are enough cycles to judge" {
  settings = Settings { ..usual, min_period: 57s }
  expect ordinary.tune(Settings { ..settings, time_limit: 200s }).tuning() fails :timed_out(
    :too_few_cycles
  )
  expect ordinary.tune(Settings { ..settings, time_limit: 250s }).tuning() fails :timed_out(
    :below_min_period
  )
}
