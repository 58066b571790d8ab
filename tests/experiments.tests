// Whole experiments on simulated processes.
import autotune { Effect, Gains, Range, Settings, Tuner }
import math { pi }
import random
import ./simulators/chain { Chain, Load, at_rest, draw_chain }
import ./simulators/typical { tank }

const heater = Chain { delay: 1.0, lags: [5.0] }

// Its swing is a triangle, which lasts four dead times and reaches one step to each side.
test "a tank swings as the theory says" {
  tuning = tank.tune().tuning()
  expect tuning.cycles.map(cycle => cycle.number) == [2, 3, 4]
  expect tuning.period.float_seconds().is_near(4.0, 0.1)
  expect tuning.height.is_near(20.0 * 8.0 / (pi * pi), 0.4)
  expect tuning.holding_output.is_near(50.0, 0.1)
}

test "a heater's period is what the theory says, and so is a cooler's" {
  (gain, effect) = each((1.0, Effect.raises), (-1.0, Effect.lowers))
  tuning = Chain { ..heater, gain }.tune(Settings { ..at_rest, effect }).tuning()
  expect tuning.period.float_seconds().is_near(10.0 * (2.0 * 0.2.exp() - 1.0).ln(), 0.1)
}

test "the supporting cycles follow each other with no gap" {
  cycles = heater.tune(Settings { ..at_rest, required_cycles: 8 }).tuning().cycles
  expect cycles.size == 8
  for i in 1..8 {
    expect cycles[i].start == cycles[i - 1].start + cycles[i - 1].period
  }
}

test "a swing that builds up slowly is waited for" {
  expect Chain { delay: 0.5, lags: [30.0, 30.0] }.tune().tuning().cycles[0].number > 4
}

test "a noisy process is measured too" {
  tuning = Chain { ..heater, noise: 0.1 }.tune(seed: each(0..20)).tuning()
  expect tuning.noise.is_near(0.1, 0.015)
  expect tuning.period.float_seconds().is_near(4.3, 0.3)
}

test "a disconnected output never gets gains" {
  model = Chain { gain: 0.0, noise: each(0.0, 1.0) }
  settings = Settings { ..at_rest, noise_time: 0s, required_cycles: 2, tolerance: 0.9 }
  expect model.tune(settings, each(0..10)).tuning() fails :timed_out(_)
}

test "a target that's out of reach is explained, and so is the wrong effect" {
  settings = each(Settings { ..at_rest, target: 11.0 }, Settings { ..at_rest, effect: :lowers })
  expect heater.tune(settings).tuning() fails :timed_out(:no_crossing)
}

const narrow = Settings { ..at_rest, safe_readings: Range { low: -40.0, high: 10.0 } }

test "a process that's still warming up isn't just told to filter its perfect sensor" {
  tuner = Chain { delay: 1.0, lags: [2.0], earlier_output: 20.0 }.tune(narrow)
  expect tuner.tuning() fails reason and "{reason}".contains("let the process settle")
}

test "whatever fails only because it was warming up gets advice that works" {
  var rng = random.new(1), misled = 0
  for _ in 0..100 {
    settled = Chain { ..draw_chain(edit rng), integrates: false }
    warming = Chain { ..settled, earlier_output: 20.0 }
    _ = warming.tune(narrow).tuning() catch reason {
      if "{reason}".contains("let the process settle") {
        _ = settled.tune(narrow).tuning()
      } else if "{reason}".contains("set min_hysteresis") {
        _ = warming.tune(Settings { ..narrow, min_hysteresis: 1e-6 }).tuning()
      } else {
        misled += 1
      }
    }
  }

  expect misled == 0
}

test "a tank that can't be drained is stopped at its safety limit" {
  settings = Settings { ..at_rest, safe_readings: Range { low: -500.0, high: 500.0 } }
  expect Chain { ..tank, rest_output: 35.0 }.tune(settings).tuning() fails :unsafe_reading(_)
}

test "a process that's faster than its sensor is explained, and the advice works" {
  model = Chain { lags: [1.0] }
  expect model.tune().tuning() fails :timed_out(:too_fast)
  expect model.tune(Settings { ..at_rest, min_hysteresis: 2.0 }).tuning().height > 3.0
}

test "too short an experiment is explained, and its cycles can still be seen" {
  tuner = tank.tune(Settings { ..at_rest, time_limit: 24s })
  expect tuner.tuning() fails :timed_out(:too_few_cycles)
  expect tuner.latest_cycles().map(cycle => cycle.number) == [2, 3]
}

test "a lopsided swing is corrected, whichever way it leans" {
  (gain, effect) = each((1.0, Effect.raises), (-1.0, Effect.lowers))
  model = Chain { ..each(heater, tank), gain, rest_output: each(41.0, 46.0, 58.0) }
  tuning = model.tune(Settings { ..at_rest, effect }).tuning()
  expect tuning.holding_output.is_near(model.rest_output, 0.5)
  for cycle in tuning.cycles {
    expect cycle.outputs == tuning.cycles[0].outputs
    expect (cycle.outputs.high - cycle.outputs.low).is_near(20.0, 1e-9)
    expect (cycle.high_time * 2 - cycle.period).abs() <= cycle.period / 10
  }
}

test "from a cold start at full power, the levels close in on what's needed" {
  model = Chain { delay: 0.5, lags: [10.0, 2.0], rest_output: each(3.0, 20.0, 80.0, 97.0) }
  tuning = model.tune(Settings { ..at_rest, original_output: 0.0, step: 100.0 }).tuning()
  expect tuning.holding_output.is_near(model.rest_output, 0.5)
}

test "a brief disturbance doesn't stall a swing that's near the end of the permitted range" {
  model = Chain { ..heater, rest_output: 10.0, load: Load { amount: 8.0, start: 16s, length: 6s } }
  tuning = model.tune(Settings { ..at_rest, original_output: 10.0 }).tuning()
  expect tuning.holding_output.is_near(10.0, 0.5)
}

test "wherever a swing is in the permitted range, it outlasts a brief disturbance" {
  holding = each(3.0, 10.0, 14.0, 50.0, 90.0, 97.0)
  step = min(10.0, min(holding, 100.0 - holding))
  settings = Settings { ..at_rest, original_output: holding, step, time_limit: 1h }
  var rng = random.new(1), stalls = 0
  for _ in 0..100 {
    calm = Chain { ..draw_chain(edit rng), rest_output: holding }
    cycle = calm.tune(settings).tuning().cycles[0]
    load = Load {
      amount: step * if rng.chance(0.5) { 0.9 } else { -0.9 },
      start: cycle.start + cycle.period * rng.below(100) / 100,
      length: cycle.period,
    }

    _ = Chain { ..calm, load }.tune(settings).tuning() catch reason {
      if reason is :timed_out(:no_crossing) | :unsafe_reading(_) { stalls += 1 }
    }
  }

  expect stalls == 0
}

test "a swing that only needs correcting keeps the hysteresis that it started with" {
  var rng = random.new(1)
  for _ in 0..100 {
    model = Chain { ..draw_chain(edit rng), rest_output: 41.0 + 18.0 * rng.float() }
    tuning = model.tune().tuning() catch :timed_out(:height_unsettled) { continue }
    expect tuning.hysteresis == 4.0 * tuning.noise
  }
}

test "the first cycle isn't used for a correction" {
  settings = Settings { ..at_rest, required_cycles: 1000, time_limit: 2m }
  tuner = Chain { ..tank, rest_output: 55.0 }.tune(settings)
  [second, third, ..] = tuner.latest_cycles() else panic("too few cycles")
  expect second.number == 2 and second.outputs == Range { low: 40.0, high: 60.0 }
  expect third.outputs.low.is_near(45.0, 0.1) and third.outputs.high.is_near(65.0, 0.1)
}

// This is the README's heater. Its cycles last 77, 78 and 79 readings in turn, for ever.
test "the default tolerance allows for flips that fall between readings" {
  var tuner = Tuner.new(Settings { ..at_rest, target: 60.0, original_output: 40.0, step: 20.0 })
  var now = 0s, element = 60.0, water = 60.0, reading = 60.0
  while tuner.is_running() {
    element += (20.0 + tuner.update(now, reading) - element) / 20.0
    water += (element - water) / 200.0
    reading += (water - reading) / 10.0
    now += 1s
  }

  expect 77s <= tuner.tuning().period <= 80s
  Gains { kp, ki, kd, .. } = tuner.tuning().cautious
  expect "{kp.to_fixed(2)}, {ki.to_fixed(3)}, {kd.to_fixed(1)}" == "7.59, 0.106, 144.0"
}
