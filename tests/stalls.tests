// Swings whose corrections go too far, so that one output can't carry the reading past the target.
import autotune { Effect, Settings, Tuner }
import random
import ./simulators/draws { spread_between }
import ./simulators/multipath { Multipath, MultipathSimulator, Path, ordinary, usual }
import ./simulators/simulator { Simulator, checked_update }

test "two glitches don't stop an ordinary swing" {
  model = Multipath { ..ordinary, glitches: [39s, 51s] }
  expect model.is_held_by_both(model.tune().tuning())
}

test "nearly every run with occasional glitches gets gains, and they all hold" {
  set_time_limit(120s)
  model = Multipath { ..ordinary, tick: 100ms, noise: 0.02, glitch_chance: 0.003 }
  var tuned = 0
  for seed in 0..200 {
    tuning = model.tune(usual, seed).tuning() catch :timed_out(_) { continue }
    expect model.is_held_by_both(tuning)
    tuned += 1
  }

  expect tuned >= 180
}

test "a process that cools ten times as slowly as it heats gets gains that hold it" {
  model = Multipath { paths: [Path { delay: 10s, lags: [100.0], slower_falling: 10.0 }] }
  settings = Settings { ..usual, step: each(5.0, 20.0, 50.0), time_limit: 10h }
  expect model.is_held_by_both(model.tune(settings).tuning())
}

test "that process gets its gains at 1,000 seconds, and so does its mirror image" {
  (effect, kp) = each((Effect.raises, "25.78"), (Effect.lowers, "-25.78"))
  path = Path { gain: effect.sign, delay: 10s, lags: [100.0], slower_falling: 10.0 }
  tuning = Multipath { paths: [path] }.tune(Settings { ..usual, effect }).tuning()
  expect tuning.cycles.map(cycle => cycle.number) == [7, 8, 9]
  expect tuning.cycles[2].start + tuning.cycles[2].period == 1000s
  expect tuning.cautious.kp.to_fixed(2) == kp
}

test "however unequally a process rises and falls, it keeps swinging" {
  var rng = random.new(1), stalled = 0, tuned = 0
  for _ in 0..200 {
    slower_falling = spread_between(edit rng, 0.1, 10.0)
    lag = spread_between(edit rng, 30.0, 300.0) / min(slower_falling, 1.0)
    model = Multipath {
      paths: [Path { delay: rng.between(4, 30) * 1s, lags: [lag], slower_falling }],
    }

    settings = Settings { ..usual, step: spread_between(edit rng, 5.0, 50.0), time_limit: 10h }
    _ = model.tune(settings).tuning() catch :timed_out(obstacle) {
      if obstacle == :no_crossing { stalled += 1 }
      continue
    }

    tuned += 1
  }

  expect stalled == 0
  expect tuned >= 195
}

type Seconds = Int where 1 <= it <= 40
type Percent = Int where 1 <= it <= 99

// How long the reading is above the target and then below it, in each cycle.
type FalseCycles = List<(Seconds, Seconds)> where it.size <= 12

// Gives the tuner cycles that have nothing to do with its output. Returns the time after them, and
// the middle of each pair of outputs that the tuner used.
fn mislead(edit tuner: Tuner, cycles: FalseCycles) -> (Duration, List<F64>) {
  for second in 0..20 { _ = tuner.update(second * 1s, 50.0) }
  var now = 20s, middles = List<F64>()
  for (above, below) in [(10, 10)] + cycles {
    var middle = 0.0
    for (length, reading) in [(above, 51.0), (below, 49.0)] {
      for _ in 0..length {
        _ = tuner.update(now, reading)
        now += 1s
      }

      middle += tuner.output() / 2.0
    }

    middles.push(middle)
  }

  (now, middles)
}

test "whatever the corrections, a swing carries on if any earlier outputs would carry it" (
  cycles: FalseCycles,
  choice: u8,
  original: Percent,
  step: Percent,
  effect: Effect,
) {
  var tuner =
    Tuner.new(Settings { ..usual, original_output: F64(original), step: F64(step), effect })
  (start, middles) = mislead(edit tuner, cycles)
  holding = middles[Int(choice) % middles.size]

  var simulator = MultipathSimulator.new(Multipath {
    paths: [Path { gain: 0.4 * effect.sign, delay: 5s, lags: [20.0] }],
  })

  while tuner.is_running() {
    output = checked_update(edit tuner, start + simulator.now(), simulator.reading())
    simulator.apply(50.0 + output - holding)
  }

  _ = tuner.tuning() catch reason {
    expect reason is :timed_out(obstacle) and obstacle != :no_crossing
  }
}
