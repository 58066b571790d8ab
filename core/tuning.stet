// What a successful experiment found.

import math { pi }
import ./cycles { Cycle, mean }
import ./failure { Failure }
import ./gains { Gains, Response }
import ./settings { Effect, Settings }
import ./shape { are_jagged, jump_in }

// This is the longest Duration, about 36,000 years. A sum of Durations stops there and doesn't
// overflow, so the proof about the mean period has to allow for that.
const longest_micros = 1 << 60

pub data Tuning {
  // These leave a wide margin for a process that changes. Start with them.
  cautious: Gains,
  // These recover from a disturbance sooner, with more ringing and a busier output.
  brisk: Gains,
  // The consecutive cycles that agreed, oldest first. The means below are of these.
  cycles: List<Cycle>,
  period: Duration,
  height: F64,
  // The mean output, which is roughly what holds the process at its target.
  holding_output: F64,
  // The standard deviation of the readings before the output first moved.
  noise: F64,
  // How far the reading had to pass the target, in all of the cycles. As the next experiment's
  // `min_hysteresis`, it saves the time that any widening took.
  hysteresis: F64,
}

pub fn tuning_from(cycles: [Cycle], noise: F64, hysteresis: F64, settings: Settings) -> Tuning
    fails Failure {
  require not cycles.is_empty()
  proved require settings.mistake() is none

  claim if fails { fails :out_of_scale }
  claim if succeeds {
    identical(result.cycles, cycles)
      and identical(result.noise, noise)
      and identical(result.hysteresis, hysteresis)
      and result.follows_from_its_cycles(settings)
      and result.is_safe_to_try(settings)
  }

  effect = settings.effect
  var total_time = 0s
  for at, cycle in cycles {
    invariant if every done in cycles { done.period >= 0s } {
      total_time.micros() == min(cycles[..at].sum(done => done.period.micros()), longest_micros)
    }

    total_time += cycle.period
  }

  period = total_time / cycles.size

  gain = mean(cycles, cycle => gain_at(cycle, 1.0, cycle.height))
  third_gain = mean(cycles, cycle => gain_at(cycle, 3.0, cycle.third_harmonic))
  response = Response {
    period,
    gain: effect.sign * gain,
    sharpness: third_gain / gain,
    is_jagged: are_jagged(cycles),
    jump: jump_in(cycles, noise),
  }

  cautious = response.cautious_gains()
  brisk = response.brisk_gains()
  if not (is_usable(cautious, effect) and is_usable(brisk, effect)) { fail :out_of_scale }

  // Rounding can take the mean of outputs at the end of their range just past it.
  permitted = settings.permitted_outputs
  holding_output = mean(cycles, cycle => cycle.mean_output()).clamp(permitted.low, permitted.high)
  if holding_output.is_nan() { fail :out_of_scale }

  Tuning {
    cautious,
    brisk,
    cycles: copy cycles,
    period,
    height: mean(cycles, cycle => cycle.height),
    holding_output,
    noise,
    hysteresis,
  }
}

// The height of one harmonic of the readings, over that of the output's rectangular wave.
fn gain_at(cycle: Cycle, harmonic: F64, height: F64) -> F64 {
  share = 4.0 * (harmonic * pi * cycle.duty()).sin().abs() / (harmonic * pi)
  height / (share * (cycle.outputs.high - cycle.outputs.low))
}

fn is_usable(proposed: Gains, effect: Effect) -> Bool {
  Gains { kp, ki, kd, .. } = proposed
  kp.is_finite()
    and ki.is_finite()
    and kd.is_finite()
    and kp * effect.sign > 0.0
    and ki * effect.sign > 0.0
}

// The period, height and holding output are means over all of the tuning's cycles, and the gains
// are the recipes' for the mean response of those cycles.
pub spec fn Tuning.follows_from_its_cycles(self, settings: Settings) -> Bool {
  opaque

  count = F64(@cycles.size)
  permitted = settings.permitted_outputs
  gain = @cycles.sum(cycle => gain_at(cycle, 1.0, cycle.height) / count)
  third_gain = @cycles.sum(cycle => gain_at(cycle, 3.0, cycle.third_harmonic) / count)
  response = Response {
    period: @period,
    gain: settings.effect.sign * gain,
    sharpness: third_gain / gain,
    is_jagged: are_jagged(@cycles),
    jump: jump_in(@cycles, @noise),
  }

  identical(@height, @cycles.sum(cycle => cycle.height / count))
    and identical(
      @holding_output,
      @cycles.sum(cycle => cycle.mean_output() / count).clamp(permitted.low, permitted.high),
    )
    and identical(@cautious, response.cautious_gains())
    and identical(@brisk, response.brisk_gains())
    and @cycles.size > 0
    and if every cycle in @cycles { cycle.period >= 0s } {
      @period.micros()
        == min(@cycles.sum(cycle => cycle.period.micros()), longest_micros) / @cycles.size
    }
}

// A controller that's built from the tuning starts at a permitted output, and never pushes the
// reading away from its target.
pub spec fn Tuning.is_safe_to_try(self, settings: Settings) -> Bool {
  settings.permitted_outputs.low <= @holding_output <= settings.permitted_outputs.high
    and pushes_toward_target(@cautious, settings.effect)
    and pushes_toward_target(@brisk, settings.effect)
}

spec fn pushes_toward_target(offered: Gains, effect: Effect) -> Bool {
  offered.kp.is_finite() and offered.ki.is_finite() and offered.kd.is_finite() and match effect {
    :raises => offered.kp > 0.0 and offered.ki > 0.0
    :lowers => offered.kp < 0.0 and offered.ki < 0.0
  }
}
