// Tunes simulated processes, and then tries the gains straight away.
import autotune { Gains, Range, Settings, Trial, TrialFailure, Tuning }
import ./margins { peak_sensitivity }
import ./simulators/chain { Chain, ChainSimulator, at_rest }
import ./simulators/oven { OvenSimulator, oven_settings }
import ./simulators/simulator { Simulator, run_experiment, run_trial }

// Returns the trial once it has ended, and how long it took.
fn try_on_oven(seed: Int, choose: fn(Tuning) -> Gains) -> (Trial, Duration) {
  var oven = OvenSimulator.new(50.0, seed)
  tuning = run_experiment(edit oven, oven_settings).tuning()
  start = oven.now()
  trial = run_trial(edit oven, oven_settings, tuning, choose(tuning), move: 5.0, band: 0.5)
  (trial, oven.now() - start)
}

test "both of an oven's choices pass within an hour, and the brisk one overshoots more" {
  (is_brisk, least, most) = each((false, 1.0, 2.0), (true, 1.5, 3.0))
  for seed in 0..200 {
    (trial, took) =
      try_on_oven(seed, tuning => if is_brisk { tuning.brisk } else { tuning.cautious })
    overshoots = trial.verdict().filter_map(leg => leg.overshoot)
    expect took <= 1h
    expect overshoots.size == 2 and overshoots.all(overshoot => least <= overshoot <= most)
  }
}

fn times_fifty(gains: Gains) -> Gains {
  Gains { ..gains, kp: 50.0 * gains.kp, ki: 50.0 * gains.ki, kd: 50.0 * gains.kd }
}

test "gains that are fifty times too strong fail as ringing within ten minutes" {
  for seed in 0..200 {
    (trial, took) = try_on_oven(seed, tuning => times_fifty(tuning.brisk))
    expect trial.verdict() fails TrialFailure { reason: :ringing, .. }
    expect took <= 10m
  }
}

test "a lightly damped spring gets unstable gains, and neither choice passes" {
  model = Chain { delay: 4.0, damping: 0.05, noise: 0.01 }
  settings = Settings { ..at_rest, safe_readings: Range { low: -500.0, high: 500.0 } }
  var spring = ChainSimulator.new(model, 50.0, seed: each(1..=10))
  tuning = run_experiment(edit spring, settings).tuning()
  gains = each(tuning.cautious, tuning.brisk)
  expect not peak_sensitivity(model, gains).is_finite()

  trial = run_trial(edit spring, settings, tuning, gains, move: 5.0, band: 0.5)
  expect trial.verdict() fails TrialFailure { leg: :first, reason: :ringing }
  expect trial.output() == 50.0
}
