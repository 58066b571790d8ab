// Processes whose reading isn't in proportion to the output.
import autotune { Range, Settings, Trial, TrialFailure }
import ./plant { Path, Plant, Run, usual }

const acid = Plant { paths: [Path { delay: 10s, lags: [100.0, 5.0] }], noise: 0.005, ph_knee: 0.03 }
const neutral = Settings { ..usual, target: 7.0, safe_readings: Range { low: 0.0, high: 14.0 } }

// Tunes the plant, and tries the cautious gains straight away.
fn tried(plant: Plant, step: F64, seed: Int) -> Trial {
  settings = Settings { ..neutral, step }
  var run = Run.new(plant, seed)
  tuning = run.tune(settings).tuning()
  var trial = Trial.new(settings, tuning, tuning.cautious, move: 0.5, band: 0.1)
  while trial.is_running() {
    reading = run.reading()
    run.apply(trial.update(run.now, reading))
  }

  trial
}

test "a pH loop whose gains ring is told to use a smaller step, and that works" {
  seed = each(0..10)
  expect tried(acid, 20.0, seed).verdict() fails failure
    and failure is TrialFailure { reason: :ringing, .. }
    and "{failure}".contains("smaller step")
  expect tried(acid, 2.0, seed).verdict().size == 3
}
