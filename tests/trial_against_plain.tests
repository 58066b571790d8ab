// Gives a trial drawn readings, and checks all that it says against a controller that's run beside
// it. The answers are worked out plainly from the whole of each leg, with none of the trial's code.
import autotune {
  Controller, Effect, Gains, Leg, Settings, SettledLeg, Trial, TrialFailure, TrialReason, Tuning,
}
import random
import /core/samples { Few, clock_start, for_controller, plain_tuning }

data Script {
  effect: Effect,
  moves_up: Bool,
  // Whether the readings stay below the target, which takes the output to an end.
  stays_low: Bool,
  // How strong the gains are, how long the period is, and how often a reading leaves the band.
  strength: Few,
  period: Few,
  strays: Few,
  seed: u16,
}

// The time is counted from the first reading.
data Sample { time: Duration, reading: F64, output: F64, is_repeat: Bool }

const time_limit = 10m

// The samples since the last one that was outside the band, without those at repeated times.
fn stretch_of(samples: [Sample], target: F64) -> List<Sample> {
  stray = samples.find_last_where(it => (it.reading - target).abs() > 0.5) else -1
  samples[stray + 1..].filter(it => not it.is_repeat)
}

// `side_of` is -1 or 1 for the two sides, and 0 between them.
fn swings(samples: [Sample], side_of: fn(Sample) -> Int) -> Int {
  var sides = samples.filter(it => not it.is_repeat).map(side_of).filter(side => side != 0)
  sides.dedup()
  max(sides.size - 1, 0)
}

fn side(is_low: Bool, is_high: Bool) -> Int {
  if is_low { -1 } else if is_high { 1 } else { 0 }
}

fn is_ringing(samples: [Sample], target: F64) -> Bool {
  swings(samples, it => side(it.reading < target - 0.5, it.reading > target + 0.5)) >= 6
    or swings(samples, it => side(it.output == 0.0, it.output == 100.0)) >= 6
}

// Checks a leg that has just settled. `moved` is how far the target moved as it began.
fn check_leg(leg: SettledLeg, samples: [Sample], began: Duration, target: F64, moved: F64) {
  stretch = stretch_of(samples, target)
  outputs = stretch.map(it => it.output)
  expect leg.target == target and leg.settling_time == stretch[0].time - began
  expect leg.lowest_output == outputs.min() and leg.highest_output == outputs.max()
  expect leg.mean_output.is_near(outputs.sum() / F64(outputs.size), 1e-9)
  expect leg.lowest_output <= leg.mean_output <= leg.highest_output

  past = samples.filter(it => not it.is_repeat).map(it => (it.reading - target) * moved / 5.0)
  expect leg.overshoot == if moved == 0.0 { none } else { (past + [0.0]).max() }
}

// Runs a trial to its end, and returns the reason that it failed, if it did.
fn watch(script: Script) -> TrialReason? {
  settings = Settings { ..for_controller, effect: script.effect, time_limit }
  strength = script.effect.sign * 4.0.powi(script.strength)
  gains = Gains { kp: 0.5 * strength, ki: 0.1 * strength, kd: strength, filter_time: 2s }
  tuning = Tuning { ..plain_tuning, period: script.period * 10s }
  move = if script.moves_up { 5.0 } else { -5.0 }
  var trial = Trial.new(settings, tuning, gains, move, 0.5)
  var controller = Controller.new(settings, gains, 40.0)
  var rng = random.new(script.seed), time = 0s, is_repeat = false

  for index, (target, moved) in [(60.0, 0.0), (60.0 + move, move), (60.0, -move)] {
    controller.set_target(target)
    began = time
    var samples = List<Sample>()
    loop {
      expect trial.is_running() and trial.settled_legs().size == index
      if index > 0 or not samples.is_empty() {
        gap = rng.below(5) * 500ms
        time += gap
        is_repeat = gap == 0s
      }

      reach = if rng.chance(0.02 * F64(script.strays)) { 8 } else { 2 }
      offset = 0.25 * F64(rng.below(2 * reach + 1) - reach)
      reading = target + if script.stays_low { -offset.abs() } else { offset }
      was_at_an_end = controller.output() == 0.0 or controller.output() == 100.0
      output = controller.update(clock_start + time, reading)
      given = trial.update(clock_start + time, reading)
      expect given == if trial.is_running() { output } else { 30.0 }
      samples.push(Sample { time, reading, output, is_repeat })

      if time >= time_limit or is_ringing(samples, target) {
        reason: TrialReason = if time < time_limit {
          :ringing
        } else if was_at_an_end {
          :timed_out_at_an_end
        } else {
          :timed_out
        }

        expect trial.verdict() fails failure
          and failure == TrialFailure { leg: Leg.all[index], reason }
        expect trial.settled_legs().size == index
        return reason
      }

      stretch = stretch_of(samples, target)
      if stretch.size >= 30 and time - stretch[0].time >= tuning.period * 3 { break }
    }

    check_leg(trial.settled_legs()[index], samples, began, target, moved)
  }

  expect trial.verdict().map(it => it.leg) == [Leg.first, Leg.second, Leg.third]
  none
}

test "a trial gives the controller's outputs, and reports just what its caller saw" (
  script: Script,
) {
  _ = watch(script)
}

test "those drawn trials end in every way" {
  ends = List.filled_by(125, i => {
    watch(Script {
      effect: :raises,
      moves_up: true,
      stays_low: i % 2 == 0,
      strength: i % 5,
      period: i / 5 % 5,
      strays: i / 25,
      seed: u16(i),
    })
  })

  expect ends.count(end => end is none) >= 10
  expect ends.has(:ringing) and ends.has(:timed_out) and ends.has(:timed_out_at_an_end)
}
