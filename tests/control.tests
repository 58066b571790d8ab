// Tunes simulated processes, and then controls them with the gains that were offered.
import autotune { Gains, Settings, Tuning }
import random
import /core/gains as recipes
import ./margins { peak_sensitivity, worst_peak }
import ./simulators/chain { Chain, ChainSimulator, at_rest, draw_chain, tick, tick_seconds }
import ./simulators/draws { spread_between }
import ./simulators/simulator { Simulator }

const models: List<Chain> = [
  Chain { delay: 2.0, noise: 0.001 },
  Chain { delay: 2.0, lags: [0.2] },
  Chain { delay: 2.0, lags: [0.4, 0.4] },
  Chain { delay: 1.0, lags: [1.0] },
  Chain { delay: 1.0, lags: [50.0] },
  Chain { delay: 1.0, lags: [2.0, 2.0] },
  Chain { delay: 0.2, lags: [20.0, 20.0] },
  Chain { lags: [1.0, 1.0, 1.0] },
  Chain { lags: [1.0, 1.0, 1.0, 1.0, 1.0, 1.0, 1.0, 1.0] },
  Chain { delay: 1.0, integrates: true },
  Chain { delay: 1.0, lags: [1.0], integrates: true },
  Chain { delay: 0.2, lags: [10.0], integrates: true },
]

// The size of the error at each tick, for 40 periods after a sudden load.
fn errors_after_load(model: Chain, tuning: Tuning, gains: Gains) -> List<F64> {
  var simulator = ChainSimulator.new(Chain { ..model, noise: 0.0 }, model.rest_output)
  var errors = List<F64>()
  var integral = 0.0, filtered = 0.0
  for _ in 0..tuning.period * 40 / tick {
    error = -simulator.value
    integral += error * tick_seconds
    rate = (error - filtered) / (gains.filter_time + tick).float_seconds()
    filtered += rate * tick_seconds
    simulator.apply(
      model.rest_output + 1.0 + gains.kp * error + gains.ki * integral + gains.kd * rate
    )
    errors.push(error.abs())
  }

  errors
}

// Whether the last quarter of the errors are under 1% of the largest.
fn settles(errors: [F64]) -> Bool {
  peak = errors.max() else return false
  errors.last_items(errors.size / 4).all(error => error < 0.01 * peak)
}

test "both choices hold the target, and the brisk one strays less" {
  model = each(models)
  tuning = model.tune().tuning()
  cautious = errors_after_load(model, tuning, tuning.cautious)
  brisk = errors_after_load(model, tuning, tuning.brisk)
  expect settles(cautious) and settles(brisk)
  expect brisk.sum() < cautious.sum()
}

test "the peak sensitivity is under 1.5 when cautious and 2 when brisk, but not timidly so" {
  model = each(models)
  tuning = model.tune().tuning()
  expect 1.25 < peak_sensitivity(model, tuning.cautious) < 1.5
  expect 1.35 < peak_sensitivity(model, tuning.brisk) < 2.0
}

// These have a square, a triangular and a sine-shaped swing.
test "the hardest processes use up most of those limits" {
  model = each(models[0], models[9], models[8])
  tuning = model.tune().tuning()
  expect peak_sensitivity(model, tuning.cautious) > 1.39
  expect peak_sensitivity(model, tuning.brisk) > 1.75
}

test "those limits hold for nearly all of a grid of 96 processes, and the rest come close" {
  var cautious = List<F64>(), brisk = List<F64>()
  for delay in [0.2, 0.6, 2.0] {
    for lag in [0.2, 0.6, 2.0, 6.0] {
      for lags in [[lag, 0.0, 0.0], [lag, lag / 4.0, 0.0], [lag, lag, 0.0], [lag, lag, lag]] {
        for integrates in [false, true] {
          model = Chain { delay, lags, integrates }
          tuning = model.tune().tuning()
          cautious.push(peak_sensitivity(model, tuning.cautious))
          brisk.push(peak_sensitivity(model, tuning.brisk))
        }
      }
    }
  }

  expect cautious.count(peak => peak >= 1.5) <= 2 and cautious.all(peak => peak < 1.55)
  expect brisk.count(peak => peak >= 2.0) <= 7 and brisk.all(peak => peak < 2.3)
}

fn stronger(model: Chain, factor: F64) -> Chain { Chain { ..model, gain: model.gain * factor } }

// This checks margins.tests, and not the package.
test "a simulated loop goes unstable just where its peak sensitivity says" {
  model = each(models[3], models[7], models[10], Chain { delay: 0.2, damping: 0.5 })
  tuning = model.tune().tuning()
  var factor = 1.0
  while peak_sensitivity(stronger(model, factor), tuning.brisk).is_finite() { factor *= 1.05 }

  for (share, is_stable) in [(0.9, true), (1.05, false)] {
    errors = errors_after_load(stronger(model, factor * share), tuning, tuning.brisk)
    quarter = errors.size / 4
    expect (errors.last_items(quarter).sum() < errors.first_items(quarter).sum()) == is_stable
  }
}

// With a dead time of one tick and only integral action, the sensitivity peaks at the highest
// frequency, where it's 1 / (1 - ki * tick / 2).
test "the peak sensitivity of the simplest loop is what the theory says" {
  gains = Gains { kp: 0.0, ki: 1.0 / tick_seconds, kd: 0.0, filter_time: 0s }
  expect peak_sensitivity(Chain {}, gains).is_near(2.0, 1e-6)
}

test "cautious gains survive a process that's become half or twice as strong" {
  model = each(models)
  tuning = model.tune().tuning()
  expect settles(
    errors_after_load(Chain { ..model, gain: each(0.5, 2.0) }, tuning, tuning.cautious)
  )
}

test "brisk gains survive a process that's become half as strong again" {
  model = each(models)
  tuning = model.tune().tuning()
  expect settles(errors_after_load(Chain { ..model, gain: 1.5 }, tuning, tuning.brisk))
}

test "gains that were found through noise hold the target too" {
  model = each(models)
  noise = model.tune().tuning().height * each(0.01, 0.04)
  tuning = Chain { ..model, noise }.tune().tuning()
  expect settles(errors_after_load(model, tuning, tuning.cautious))
  expect settles(errors_after_load(model, tuning, tuning.brisk))
}

test "both choices hold a process that overshoots by itself" {
  model = Chain { delay: each(0.2, 2.0), damping: 0.5, integrates: each(false, true) }
  tuning = model.tune().tuning()
  expect settles(errors_after_load(model, tuning, each(tuning.cautious, tuning.brisk)))
}

const boiler = Chain { delay: 2.0, lags: [0.2], lead: -3.5, integrates: true }

test "both choices hold a process that first moves the wrong way" {
  tuning = boiler.tune().tuning()
  expect settles(errors_after_load(boiler, tuning, each(tuning.cautious, tuning.brisk)))
}

test "whichever way a process first jumps, it gets gains that hold it" {
  // One process's jump is too small to sharpen its swing, and rings with a triangle's `kd`.
  (direction, ringing) = each((-1.0, 0), (1.0, 1))
  var rng = random.new(1), peaks = List<F64>()
  for _ in 0..200 {
    lead = direction * spread_between(edit rng, 0.05, 10.0)
    model = Chain { ..draw_chain(edit rng), lead }
    if worst_peak(model, model.tune()) is some(peak) { peaks.push(peak) }
  }

  expect peaks.count(peak => peak >= 3.0) <= ringing and peaks.all(peak => peak < 5.0)
  expect peaks.size > 180
}

// A time from 0.02 to 23 seconds, on a logarithmic scale.
type Scale = Int where 0 <= it <= 21
type Offset = Int where -8 <= it <= 8

fn seconds(scale: Scale) -> F64 { 0.02 * 1.4.powi(scale) }

test "whatever the process, any gains that are offered hold the target" (
  times: [Scale; 4],
  integrates: Bool,
  offset: Offset,
  noise: Scale?,
  smoothing: Scale?,
  seed: u16,
) {
  model = Chain {
    delay: seconds(times[0]) / 4.0,
    lags: [seconds(times[1]), seconds(times[2]) / 2.0, seconds(times[3]) / 10.0],
    integrates,
    rest_output: 50.0 + F64(offset),
    noise: noise.map(scale => seconds(scale) / 10.0) else 0.0,
    smoothing: smoothing.map(scale => seconds(scale) / 10.0) else 0.0,
  }

  tuning = model.tune(at_rest, seed).tuning() catch _ { return }

  // Noise is a matter of chance, and now and then it takes a peak past 3.
  expect peak_sensitivity(model, tuning.cautious) < if noise is none { 2.0 } else { 5.0 }
  expect peak_sensitivity(model, tuning.brisk) < if noise is none { 3.0 } else { 5.0 }
  expect settles(errors_after_load(model, tuning, tuning.cautious))
  expect settles(errors_after_load(model, tuning, tuning.brisk))
}

// The test above found these. Their cautious gains have peak sensitivities of 2.2 and 2.4.
test "noise can eat into the margins, but the gains still hold the target" {
  (model, seed) = each(
    (
      Chain { delay: seconds(5) / 4.0, lags: [seconds(18), 0.01, 0.002], noise: seconds(9) / 10.0 },
      29,
    ),
    (
      Chain {
        delay: 0.005,
        lags: [seconds(1), seconds(2) / 2.0, seconds(7) / 10.0],
        integrates: true,
        noise: seconds(19) / 10.0,
        smoothing: seconds(7) / 10.0,
      },
      24,
    ),
  )

  tuning = model.tune(at_rest, seed).tuning()
  gains = each(tuning.cautious, tuning.brisk)
  expect peak_sensitivity(model, gains) < 3.0 and settles(errors_after_load(model, tuning, gains))
}

// The generated test found this too. Its cycles have few readings, and a tenth of their height is
// noise.
test "a fast and noisy process is held, though its brisk gains ring" {
  model = Chain {
    delay: seconds(5) / 4.0,
    lags: [seconds(1), seconds(1) / 2.0, 0.002],
    rest_output: 58.0,
    noise: seconds(19) / 10.0,
  }

  tuning = model.tune(at_rest, 40).tuning()
  expect peak_sensitivity(model, tuning.cautious) < 2.0
  expect peak_sensitivity(model, tuning.brisk) < 3.1
  expect settles(errors_after_load(model, tuning, each(tuning.cautious, tuning.brisk)))
}

// And this. Noise makes one of its three cycles look jagged.
test "a noisy dead time isn't given a jagged swing's slow gains" {
  model = Chain {
    delay: seconds(20) / 4.0,
    lags: [0.02, 0.01, 0.002],
    noise: seconds(18) / 10.0,
    smoothing: seconds(13) / 10.0,
  }

  tuning = model.tune(at_rest, 0).tuning()
  expect settles(errors_after_load(model, tuning, tuning.cautious))
}

// The generated test found this as well. Noise makes even its mean shape look jagged.
test "nor is a fast process left far from its target if noise makes it look jagged" {
  model = Chain {
    delay: seconds(0) / 4.0,
    lags: [seconds(1), seconds(1) / 2.0, seconds(2) / 10.0],
    noise: seconds(21) / 10.0,
  }

  tuning = model.tune(at_rest, 0).tuning()
  expect settles(errors_after_load(model, tuning, tuning.cautious))
}

test "a dead time settles whether or not it's taken to be jagged" {
  model = models[0]
  tuning = model.tune().tuning()
  response = recipes.Response {
    period: tuning.period,
    gain: model.gain,
    sharpness: 1.0,
    is_jagged: each(false, true),
  }

  gains = each(response.cautious_gains(), response.brisk_gains())
  expect settles(errors_after_load(model, tuning, gains))
}

test "however noisy a dead time is, its gains settle it promptly" {
  var rng = random.new(1), slow = 0
  for seed in 0..100 {
    model = Chain {
      delay: spread_between(edit rng, 0.5, 4.0),
      noise: spread_between(edit rng, 0.3, 1.5),
      smoothing: spread_between(edit rng, 0.02, 1.0),
    }

    tuning = model.tune(at_rest, seed).tuning()
    if not settles(errors_after_load(model, tuning, tuning.cautious)) { slow += 1 }
  }

  expect slow == 0
}

test "a cooler's gains are a heater's, negated" {
  model = Chain { delay: 1.0, lags: [5.0] }
  heater = model.tune().tuning().brisk
  cooler = Chain { ..model, gain: -1.0 }.tune(Settings { ..at_rest, effect: :lowers })
  expect cooler.tuning().brisk == Gains { ..heater, kp: -heater.kp, ki: -heater.ki, kd: -heater.kd }
}

test "gains follow the reading's units, until they can't be represented" {
  model = Chain { delay: 1.0, lags: [5.0] }
  kp = model.tune().tuning().brisk.kp
  expect (Chain { ..model, gain: 1e-100 }.tune().tuning().brisk.kp / 1e100).is_near(kp, 1e-9)
  expect Chain { ..model, gain: 1e-310 }.tune().tuning() fails :out_of_scale
}

test "a coarse sensor gets advice and not false gains, and the advice works" {
  model = Chain { delay: 0.04, lags: [0.4, 12.0], sensor_step: 0.44, noise: 0.012 }
  expect model.tune().tuning() fails :timed_out(:too_coarse)

  tuning = model.tune(Settings { ..at_rest, min_hysteresis: 0.88 }).tuning()
  expect settles(errors_after_load(model, tuning, each(tuning.cautious, tuning.brisk)))
}

test "a flawless square wave is refused, since a sensor with two values gives the same readings" {
  expect Chain { delay: 2.0 }.tune().tuning() fails :timed_out(:too_coarse)
}

// Counted in readings, its lags are 250, 105 and 4, its dead time is 2, and its noise is smoothed
// over 17. The first 20 readings show only about half of that noise.
const smoothed = Chain {
  gain: 1.4,
  delay: 0.04,
  lags: [5.0, 2.1, 0.08],
  noise: 0.1,
  smoothing: 0.34,
}

const lenient = Settings { ..at_rest, noise_time: 10 * tick, tolerance: 0.2, time_limit: 5m }

// Whether there were gains. If there were, they have to be sound.
fn is_tuned_soundly(model: Chain, settings: Settings, seed: Int) -> Bool {
  tuning = model.tune(settings, seed).tuning() catch :timed_out(_) { return false }
  expect peak_sensitivity(model, tuning.cautious) < 2.0
  expect peak_sensitivity(model, tuning.brisk) < 3.0
  true
}

// With these seeds, three cycles agree in period and height while noise makes them look sharp.
// Their brisk gains would have a peak sensitivity over 7, and the first seed's would be unstable.
test "noise that wanders isn't mistaken for the swing's shape" {
  _ = is_tuned_soundly(smoothed, lenient, each(659, 3733, 2967, 3972, 3741, 3462))
}

// The same goes for these, if two cycles are held only to the limit that suits three.
test "nor is it when only two cycles are required" {
  settings = Settings { ..lenient, required_cycles: 2 }
  _ = is_tuned_soundly(smoothed, settings, each(6688, 7024, 6592, 2843))
}

test "through noise that wanders, many experiments still get gains, and all of those are sound" {
  expect List.filled_by(200, seed => is_tuned_soundly(smoothed, lenient, seed)).count(it => it) > 90
}

test "a swing that's bent by wandering noise is explained, and the advice works" {
  // With more time, a wider hysteresis would tune it.
  hurried = Settings { ..lenient, time_limit: 30s }
  expect smoothed.tune(hurried, 659).tuning() fails :timed_out(:shape_unsettled)
  expect is_tuned_soundly(smoothed, lenient, 659)

  settings = each(
    Settings { ..lenient, step: 30.0 },
    Settings { ..lenient, min_hysteresis: 0.6 },
    Settings { ..lenient, noise_time: 170 * tick },
  )

  expect is_tuned_soundly(smoothed, settings, each(0..20))
}

// The noise runs from a fiftieth of the swing that the process has without it, to twice that swing.
test "gains are sound on hundreds of other processes whose noise wanders" {
  var rng = random.new(1), tuned = 0
  for seed in 0..300 {
    quiet = Chain {
      delay: spread_between(edit rng, 0.01, 1.0),
      lags: [spread_between(edit rng, 0.5, 10.0), spread_between(edit rng, 0.1, 4.0)],
      integrates: rng.chance(0.25),
    }

    height = quiet.tune(lenient).tuning().height catch _ { continue }
    noise = height * spread_between(edit rng, 0.02, 2.0)
    model = Chain { ..quiet, noise, smoothing: spread_between(edit rng, 0.02, 1.0) }
    if is_tuned_soundly(model, lenient, seed) { tuned += 1 }
  }

  expect tuned > 170
}
