// What a successful experiment found.

import math { pi }
import ./cycles { Cycle }
import ./failure { Failure }
import ./gains { Gains, Response }
import ./settings { Effect, Settings }

pub data Tuning {
  // These leave a wide margin for a process that changes. Start with them.
  cautious: Gains,
  // These recover from a disturbance sooner, with more ringing and a busier output.
  brisk: Gains,
  // The consecutive cycles that agreed, oldest first. The means below are of these.
  cycles: List<Cycle>,
  period: Duration,
  height: F64,
  // The mean output, which is roughly what holds the process at its target.
  holding_output: F64,
  // The standard deviation of the readings before the output first moved.
  noise: F64,
}

pub fn tuning_from(cycles: [Cycle], noise: F64, settings: Settings) -> Tuning fails Failure {
  require not cycles.is_empty()

  effect = settings.effect
  var total_time = 0s
  for cycle in cycles { total_time += cycle.period }
  period = total_time / cycles.size

  gain = mean(cycles, cycle => gain_at(cycle, 1.0, cycle.height))
  third_gain = mean(cycles, cycle => gain_at(cycle, 3.0, cycle.third_harmonic))
  response = Response { period, gain: effect.sign * gain, sharpness: third_gain / gain }
  cautious = response.cautious_gains()
  brisk = response.brisk_gains()
  if not (is_usable(cautious, effect) and is_usable(brisk, effect)) { fail :out_of_scale }

  // Rounding can take the mean of outputs at the end of their range just past it.
  permitted = settings.permitted_outputs
  holding_output = mean(cycles, cycle => cycle.mean_output()).clamp(permitted.low, permitted.high)
  if holding_output.is_nan() { fail :out_of_scale }

  Tuning {
    cautious,
    brisk,
    cycles: copy cycles,
    period,
    height: mean(cycles, cycle => cycle.height),
    holding_output,
    noise,
  }
}

// The height of one harmonic of the readings, over that of the output's rectangular wave.
fn gain_at(cycle: Cycle, harmonic: F64, height: F64) -> F64 {
  share = 4.0 * (harmonic * pi * cycle.duty()).sin().abs() / (harmonic * pi)
  height / (share * (cycle.outputs.high - cycle.outputs.low))
}

fn is_usable(proposed: Gains, effect: Effect) -> Bool {
  Gains { kp, ki, kd, .. } = proposed
  kp.is_finite()
    and ki.is_finite()
    and kd.is_finite()
    and kp * effect.sign > 0.0
    and ki * effect.sign > 0.0
}

fn mean(cycles: [Cycle], value_of: fn(Cycle) -> F64) -> F64 {
  cycles.sum(cycle => value_of(cycle) / F64(cycles.size))
}
