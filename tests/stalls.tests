// Swings whose corrections go too far, so that one output can't carry the reading past the target.
import autotune { Settings }
import ./plant { Path, Plant, ordinary, usual }

test "two glitches don't stop an ordinary swing" {
  plant = Plant { ..ordinary, glitches: [39s, 51s] }
  expect plant.is_held_by_both(plant.tune().tuning())
}

test "nearly every run with occasional glitches gets gains, and they all hold" {
  set_time_limit(120s)
  plant = Plant { ..ordinary, tick: 100ms, noise: 0.02, glitch_chance: 0.003 }
  var tuned = 0
  for seed in 0..200 {
    tuning = plant.tune(usual, seed).tuning() catch :timed_out(_) { continue }
    expect plant.is_held_by_both(tuning)
    tuned += 1
  }

  expect tuned >= 180
}

test "a process that cools ten times as slowly as it heats gets gains that hold it" {
  plant = Plant { paths: [Path { delay: 10s, lags: [100.0], slower_falling: 10.0 }] }
  settings = Settings { ..usual, step: each(5.0, 20.0, 50.0), time_limit: 10h }
  expect plant.is_held_by_both(plant.tune(settings).tuning())
}
