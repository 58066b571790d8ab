// Sensors that smooth their readings, so that their noise wanders.
import autotune { Range, Settings, Tuner }
import random
import ./margins { peak_sensitivity, worst_peak }
import ./simulators/chain { Chain, ChainSimulator, at_rest, draw_chain, tick, tick_seconds }
import ./simulators/draws { spread_between }
import ./simulators/simulator { Simulator, checked_update }

// A water bath that's read once a second. Here a tick stands for a second, and a reading of 0 for
// 60 degrees.
const bath = Chain {
  gain: 1.5,
  delay: 5.0 * tick_seconds,
  lags: [1800.0 * tick_seconds, 20.0 * tick_seconds],
  rest_output: 25.0,
  noise: 0.1,
  smoothing: 20.0 * tick_seconds,
}

const hour = 3600 * tick

const for_bath = Settings {
  ..at_rest,
  safe_readings: Range { low: -50.0, high: 20.0 },
  original_output: 25.0,
  step: 20.0,
  time_limit: 4 * hour,
  noise_time: 10 * tick,
}

test "a bath whose sensor smooths its readings gets sound gains with the default settings" {
  model = each(bath, Chain { ..bath, noise: 0.05, smoothing: 10.0 * tick_seconds })
  var tuned = 0
  for seed in 0..200 {
    tuner = model.tune(for_bath, seed)
    tuning = tuner.tuning() catch :timed_out(_) { continue }
    expect 4.0 * tuning.noise <= tuning.hysteresis <= 5.0
    expect worst_peak(model, tuner) is some(peak) and peak < 2.0
    tuned += 1
  }

  expect tuned >= 180
}

test "whatever its sensor's smoothing, a slow process needs no guess at min_hysteresis" {
  settings = Settings { ..for_bath, time_limit: 12 * hour }
  var rng = random.new(1), refused = 0
  for seed in 0..200 {
    model = Chain {
      ..bath,
      delay: spread_between(edit rng, 1.0, 30.0) * tick_seconds,
      lags: [
        spread_between(edit rng, 300.0, 3000.0) * tick_seconds,
        spread_between(edit rng, 5.0, 60.0) * tick_seconds,
      ],
      noise: spread_between(edit rng, 0.02, 0.2),
      smoothing: spread_between(edit rng, 3.0, 100.0) * tick_seconds,
    }

    match worst_peak(model, model.tune(settings, seed)) {
      some(peak) => expect peak < 3.0
      none => refused += 1
    }
  }

  expect refused == 0
}

const low_floor = Settings { ..for_bath, safe_readings: Range { low: -2.0, high: 20.0 } }

test "the hysteresis stops a quarter of the way to the nearer safety limit" {
  settings =
    each(low_floor, Settings { ..for_bath, safe_readings: Range { low: -50.0, high: 2.0 } })
  var tuned = 0
  for seed in 0..200 {
    tuning = bath.tune(settings, seed).tuning() catch :timed_out(_) { continue }
    expect tuning.hysteresis <= 0.5 or tuning.hysteresis == 4.0 * tuning.noise
    tuned += 1
  }

  expect tuned > 0
}

test "a hysteresis that starts beyond that stays as it is" {
  settings = Settings {
    ..for_bath,
    safe_readings: Range { low: -4.0, high: 4.0 },
    min_hysteresis: 1.5,
  }

  for seed in 0..200 {
    var simulator = ChainSimulator.new(bath, 25.0, seed), tuner = Tuner.new(settings)
    while tuner.is_running() {
      before = tuner.output()
      reading = simulator.reading()
      output = checked_update(edit tuner, simulator.now(), reading)
      if before != 25.0 {
        is_past = if before > 25.0 { reading > 1.5 } else { reading < -1.5 }
        expect (output != before) == is_past
      }

      simulator.apply(output)
    }

    expect tuner.tuning().hysteresis == 1.5
  }
}

// `run_experiment` checks that it ends in time, with the original output.
test "a dead heater gets no gains, however its sensor's noise wanders" {
  for seed in 0..200 {
    expect Chain { ..bath, gain: 0.0 }.tune(for_bath, seed).tuning() fails :timed_out(_)
  }
}

test "the hysteresis that was found makes the next experiment quicker" {
  var first_time = 0s, next_time = 0s
  for seed in 0..20 {
    first = bath.tune(for_bath, seed).tuning()
    settings = Settings { ..for_bath, min_hysteresis: first.hysteresis }
    next = bath.tune(settings, seed + 20).tuning()
    expect next.hysteresis >= first.hysteresis
    first_time += first.cycles[0].start
    next_time += next.cycles[0].start
  }

  expect next_time * 2 < first_time
}

// Its reading can't get more than 10 from the target, but for the noise.
test "a swing isn't left stalled by a hysteresis that its outputs can't reach" {
  conveyor = Chain { delay: 1.0, lags: [0.2], noise: 1.5, smoothing: 0.4 }
  settings = Settings { ..at_rest, min_hysteresis: 6.0, noise_time: 10 * tick, time_limit: 5m }
  for seed in 0..50 {
    _ = conveyor.tune(settings, seed).tuning() catch reason {
      expect reason is :timed_out(obstacle) and obstacle != :no_crossing
    }
  }
}

test "a bath that has too little room to widen is told about min_hysteresis" {
  var refused = 0
  for seed in 0..200 {
    _ = bath.tune(low_floor, seed).tuning() catch reason {
      if reason is :timed_out(:lopsided | :shape_unsettled) {
        expect "{reason}".contains("min_hysteresis")
        refused += 1
      }
    }
  }

  expect refused > 0
}

test "whatever runs out of time only because of noise is told how to get a larger swing" {
  settings = Settings { ..at_rest, noise_time: 10 * tick, time_limit: 5m }
  var rng = random.new(1), refused = 0, misled = 0
  for seed in 0..200 {
    quiet = draw_chain(edit rng)
    height = quiet.tune(settings).tuning().height catch _ { continue }
    noise = height * spread_between(edit rng, 0.1, 1.0)
    model = Chain { ..quiet, noise, smoothing: spread_between(edit rng, 0.05, 1.0) }
    tuner = model.tune(settings, seed)
    _ = tuner.tuning() catch reason {
      if reason is :timed_out(obstacle) and obstacle != :too_few_cycles {
        refused += 1
        if not ["step", "min_hysteresis"].any(name => "{reason}".contains(name)) { misled += 1 }
      }
    }
  }

  expect refused > 20
  expect misled == 0
}

// Counted in readings, its lags are 250, 105 and 4, its dead time is 2, and its noise is smoothed
// over 17. The first 20 readings show only about half of that noise.
const smoothed = Chain {
  gain: 1.4,
  delay: 0.04,
  lags: [5.0, 2.1, 0.08],
  noise: 0.1,
  smoothing: 0.34,
}

const lenient = Settings { ..at_rest, noise_time: 10 * tick, tolerance: 0.2, time_limit: 5m }

// Whether there were gains. If there were, they have to be sound.
fn is_tuned_soundly(model: Chain, settings: Settings, seed: Int) -> Bool {
  tuning = model.tune(settings, seed).tuning() catch :timed_out(_) { return false }
  expect peak_sensitivity(model, tuning.cautious) < 2.0
  expect peak_sensitivity(model, tuning.brisk) < 3.0
  true
}

// With these seeds, three cycles agree in period and height while noise makes them look sharp.
// Their brisk gains would have a peak sensitivity over 7, and the first seed's would be unstable.
test "noise that wanders isn't mistaken for the swing's shape" {
  _ = is_tuned_soundly(smoothed, lenient, each(659, 3733, 2967, 3972, 3741, 3462))
}

// These seeds would get bad gains, if two cycles were held only to the limit that suits three.
test "noise that wanders isn't mistaken for the shape when only two cycles are required" {
  settings = Settings { ..lenient, required_cycles: 2 }
  _ = is_tuned_soundly(smoothed, settings, each(6688, 7024, 6592, 2843))
}

test "through noise that wanders, many experiments still get gains, and all of those are sound" {
  expect List.filled_by(200, seed => is_tuned_soundly(smoothed, lenient, seed)).count(it => it) > 90
}

test "a swing that's bent by wandering noise is explained, and the advice works" {
  // With more time, a wider hysteresis would tune it.
  hurried = Settings { ..lenient, time_limit: 30s }
  expect smoothed.tune(hurried, 659).tuning() fails :timed_out(:shape_unsettled)
  expect is_tuned_soundly(smoothed, lenient, 659)

  settings = each(
    Settings { ..lenient, step: 30.0 },
    Settings { ..lenient, min_hysteresis: 0.6 },
    Settings { ..lenient, noise_time: 170 * tick },
  )

  expect is_tuned_soundly(smoothed, settings, each(0..20))
}

// The noise runs from a fiftieth of the swing that the process has without it, to twice that swing.
test "gains are sound on hundreds of other processes whose noise wanders" {
  var rng = random.new(1), tuned = 0
  for seed in 0..300 {
    quiet = Chain {
      delay: spread_between(edit rng, 0.01, 1.0),
      lags: [spread_between(edit rng, 0.5, 10.0), spread_between(edit rng, 0.1, 4.0)],
      integrates: rng.chance(0.25),
    }

    height = quiet.tune(lenient).tuning().height catch _ { continue }
    noise = height * spread_between(edit rng, 0.02, 2.0)
    model = Chain { ..quiet, noise, smoothing: spread_between(edit rng, 0.02, 1.0) }
    if is_tuned_soundly(model, lenient, seed) { tuned += 1 }
  }

  expect tuned > 170
}
