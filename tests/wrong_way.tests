// Processes that first move the wrong way, along a quick path beside their main one.
import ./plant { Path, Plant, lag_closing }

test "both choices hold a process that jumps the wrong way and then waits out a dead time" {
  plant = Plant {
    paths: [
      Path { delay: each(15s, 30s, 60s), lags: [40.0] },
      Path { gain: each(-0.1, -0.2, -0.25, -0.3, -0.4), lags: [lag_closing(0.5)] },
    ],
  }

  expect plant.is_held_by_both(plant.tune().tuning())
}
