// Judges the gains that simulated processes get, by their margins and by whether they settle.
import autotune { Gains, Settings }
import random
import /core/gains as recipes
import ./margins { peak_sensitivity }
import ./settling { errors_after_load, settles }
import ./simulators/chain { Chain, at_rest }
import ./simulators/draws { spread_between }
import ./simulators/typical { dead_time, eight_lags, tank, typical_chains }

test "both choices hold the target, and the brisk one strays less" {
  model = each(typical_chains)
  tuning = model.tune().tuning()
  cautious = errors_after_load(model, tuning, tuning.cautious)
  brisk = errors_after_load(model, tuning, tuning.brisk)
  expect settles(cautious) and settles(brisk)
  expect brisk.sum() < cautious.sum()
}

test "the peak sensitivity is under 1.5 when cautious and 2 when brisk, but not timidly so" {
  model = each(typical_chains)
  tuning = model.tune().tuning()
  expect 1.25 < peak_sensitivity(model, tuning.cautious) < 1.5
  expect 1.35 < peak_sensitivity(model, tuning.brisk) < 2.0
}

// These have a square, a triangular and a sine-shaped swing.
test "the hardest processes use up most of the limits on peak sensitivity" {
  model = each(dead_time, tank, eight_lags)
  tuning = model.tune().tuning()
  expect peak_sensitivity(model, tuning.cautious) > 1.39
  expect peak_sensitivity(model, tuning.brisk) > 1.75
}

test "nearly all of a grid of 96 processes peak under 1.5 and 2, and the rest come close" {
  var cautious = List<F64>(), brisk = List<F64>()
  for delay in [0.2, 0.6, 2.0] {
    for lag in [0.2, 0.6, 2.0, 6.0] {
      for lags in [[lag, 0.0, 0.0], [lag, lag / 4.0, 0.0], [lag, lag, 0.0], [lag, lag, lag]] {
        for integrates in [false, true] {
          model = Chain { delay, lags, integrates }
          tuning = model.tune().tuning()
          cautious.push(peak_sensitivity(model, tuning.cautious))
          brisk.push(peak_sensitivity(model, tuning.brisk))
        }
      }
    }
  }

  expect cautious.count(peak => peak >= 1.5) <= 2 and cautious.all(peak => peak < 1.55)
  expect brisk.count(peak => peak >= 2.0) <= 7 and brisk.all(peak => peak < 2.3)
}

test "cautious gains survive a process that's become half or twice as strong" {
  model = each(typical_chains)
  tuning = model.tune().tuning()
  expect settles(
    errors_after_load(Chain { ..model, gain: each(0.5, 2.0) }, tuning, tuning.cautious)
  )
}

test "brisk gains survive a process that's become half as strong again" {
  model = each(typical_chains)
  tuning = model.tune().tuning()
  expect settles(errors_after_load(Chain { ..model, gain: 1.5 }, tuning, tuning.brisk))
}

test "gains that were found through noise hold the target too" {
  model = each(typical_chains)
  noise = model.tune().tuning().height * each(0.01, 0.04)
  tuning = Chain { ..model, noise }.tune().tuning()
  expect settles(errors_after_load(model, tuning, tuning.cautious))
  expect settles(errors_after_load(model, tuning, tuning.brisk))
}

test "both choices hold a process that overshoots by itself" {
  model = Chain { delay: each(0.2, 2.0), damping: 0.5, integrates: each(false, true) }
  tuning = model.tune().tuning()
  expect settles(errors_after_load(model, tuning, each(tuning.cautious, tuning.brisk)))
}

// A time from 0.02 to 23 seconds, on a logarithmic scale.
type Scale = Int where 0 <= it <= 21
type Offset = Int where -8 <= it <= 8

fn seconds(scale: Scale) -> F64 { 0.02 * 1.4.powi(scale) }

test "whatever the process, any gains that are offered hold the target" (
  times: [Scale; 4],
  integrates: Bool,
  offset: Offset,
  noise: Scale?,
  smoothing: Scale?,
  seed: u16,
) {
  model = Chain {
    delay: seconds(times[0]) / 4.0,
    lags: [seconds(times[1]), seconds(times[2]) / 2.0, seconds(times[3]) / 10.0],
    integrates,
    rest_output: 50.0 + F64(offset),
    noise: noise.map(scale => seconds(scale) / 10.0) else 0.0,
    smoothing: smoothing.map(scale => seconds(scale) / 10.0) else 0.0,
  }

  tuning = model.tune(at_rest, seed).tuning() catch _ { return }

  // Noise is a matter of chance, and now and then it takes a peak past 3.
  expect peak_sensitivity(model, tuning.cautious) < if noise is none { 2.0 } else { 5.0 }
  expect peak_sensitivity(model, tuning.brisk) < if noise is none { 3.0 } else { 5.0 }
  expect settles(errors_after_load(model, tuning, tuning.cautious))
  expect settles(errors_after_load(model, tuning, tuning.brisk))
}

// The generated test above found this test's processes and those of the next three, each with its
// seed. Here the cautious gains have peak sensitivities of 2.2 and 2.4.
test "noise can eat into the margins, but the gains still hold the target" {
  (model, seed) = each(
    (
      Chain { delay: seconds(5) / 4.0, lags: [seconds(18), 0.01, 0.002], noise: seconds(9) / 10.0 },
      29,
    ),
    (
      Chain {
        delay: 0.005,
        lags: [seconds(1), seconds(2) / 2.0, seconds(7) / 10.0],
        integrates: true,
        noise: seconds(19) / 10.0,
        smoothing: seconds(7) / 10.0,
      },
      24,
    ),
  )

  tuning = model.tune(at_rest, seed).tuning()
  gains = each(tuning.cautious, tuning.brisk)
  expect peak_sensitivity(model, gains) < 3.0 and settles(errors_after_load(model, tuning, gains))
}

// Its cycles have few readings, and a tenth of their height is noise.
test "a fast and noisy process is held, though its brisk gains ring" {
  model = Chain {
    delay: seconds(5) / 4.0,
    lags: [seconds(1), seconds(1) / 2.0, 0.002],
    rest_output: 58.0,
    noise: seconds(19) / 10.0,
  }

  tuning = model.tune(at_rest, 40).tuning()
  expect peak_sensitivity(model, tuning.cautious) < 2.0
  expect peak_sensitivity(model, tuning.brisk) < 3.1
  expect settles(errors_after_load(model, tuning, each(tuning.cautious, tuning.brisk)))
}

// With this seed, noise makes one of its three cycles look jagged.
test "a noisy dead time isn't given a jagged swing's slow gains" {
  model = Chain {
    delay: seconds(20) / 4.0,
    lags: [0.02, 0.01, 0.002],
    noise: seconds(18) / 10.0,
    smoothing: seconds(13) / 10.0,
  }

  tuning = model.tune(at_rest, 0).tuning()
  expect settles(errors_after_load(model, tuning, tuning.cautious))
}

// With this seed, noise makes even its mean shape look jagged.
test "a fast process isn't left far from its target if noise makes it look jagged" {
  model = Chain {
    delay: seconds(0) / 4.0,
    lags: [seconds(1), seconds(1) / 2.0, seconds(2) / 10.0],
    noise: seconds(21) / 10.0,
  }

  tuning = model.tune(at_rest, 0).tuning()
  expect settles(errors_after_load(model, tuning, tuning.cautious))
}

test "a dead time settles whether or not it's taken to be jagged" {
  tuning = dead_time.tune().tuning()
  response = recipes.Response {
    period: tuning.period,
    gain: dead_time.gain,
    sharpness: 1.0,
    is_jagged: each(false, true),
  }

  gains = each(response.cautious_gains(), response.brisk_gains())
  expect settles(errors_after_load(dead_time, tuning, gains))
}

test "however noisy a dead time is, its gains settle it promptly" {
  var rng = random.new(1), slow = 0
  for seed in 0..100 {
    model = Chain {
      delay: spread_between(edit rng, 0.5, 4.0),
      noise: spread_between(edit rng, 0.3, 1.5),
      smoothing: spread_between(edit rng, 0.02, 1.0),
    }

    tuning = model.tune(at_rest, seed).tuning()
    if not settles(errors_after_load(model, tuning, tuning.cautious)) { slow += 1 }
  }

  expect slow == 0
}

test "a cooler's gains are a heater's, negated" {
  model = Chain { delay: 1.0, lags: [5.0] }
  heater = model.tune().tuning().brisk
  cooler = Chain { ..model, gain: -1.0 }.tune(Settings { ..at_rest, effect: :lowers })
  expect cooler.tuning().brisk == Gains { ..heater, kp: -heater.kp, ki: -heater.ki, kd: -heater.kd }
}

test "gains follow the reading's units, until they can't be represented" {
  model = Chain { delay: 1.0, lags: [5.0] }
  kp = model.tune().tuning().brisk.kp
  expect (Chain { ..model, gain: 1e-100 }.tune().tuning().brisk.kp / 1e100).is_near(kp, 1e-9)
  expect Chain { ..model, gain: 1e-310 }.tune().tuning() fails :out_of_scale
}
