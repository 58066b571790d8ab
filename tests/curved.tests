// Processes whose reading isn't in proportion to the output.
import autotune { Range, Settings, Trial, TrialFailure }
import random
import ./simulators/draws { spread_between }
import ./simulators/multipath { Multipath, MultipathSimulator, Path, usual }
import ./simulators/simulator { run_experiment, run_trial }

const acid = Multipath {
  paths: [Path { delay: 10s, lags: [100.0, 5.0] }],
  noise: 0.005,
  ph_knee: 0.03,
}

const neutral = Settings { ..usual, target: 7.0, safe_readings: Range { low: 0.0, high: 14.0 } }

// Tunes the process, and tries the cautious gains straight away.
fn tried(model: Multipath, step: F64, seed: Int) -> Trial {
  settings = Settings { ..neutral, step }
  var simulator = MultipathSimulator.new(model, seed)
  tuning = run_experiment(edit simulator, settings).tuning()
  run_trial(edit simulator, settings, tuning, tuning.cautious, move: 0.5, band: 0.1)
}

test "a pH loop whose gains ring is told to use a smaller step, and that works" {
  seed = each(0..10)
  expect tried(acid, 20.0, seed).verdict() fails failure
    and failure is TrialFailure { reason: :ringing, .. }
    and "{failure}".contains("smaller step")
  expect tried(acid, 2.0, seed).verdict().size == 3
}

test "however curved a reading is, following a ringing trial's advice leads to a pass" {
  var rng = random.new(1), rang = 0, misled = 0
  for seed in 0..100 {
    path = Path {
      delay: rng.between(4, 20) * 1s,
      lags: [spread_between(edit rng, 50.0, 300.0), spread_between(edit rng, 2.0, 10.0)],
    }

    model = Multipath { ..acid, paths: [path], ph_knee: spread_between(edit rng, 0.01, 0.3) }
    var step = 20.0
    loop {
      trial = tried(model, step, seed)
      _ = trial.verdict() catch failure {
        rang += 1
        if not "{failure}".contains("smaller step") {
          misled += 1
          break
        }

        step /= 3.0
        continue
      }

      break
    }
  }

  expect rang > 20
  expect misled == 0
}
