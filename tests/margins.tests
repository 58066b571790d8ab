// How near a controlled process is to instability, worked out from how it answers sine waves.
//
// Every signal changes once a tick, as in a `ChainSimulator`, so the formulas are exact for its
// processes. The tests below check them against a simulation. A sensor that measures less often
// is approximated, by the mean age of its measurements.
import autotune { Gains, Tuner }
import math { pi, tau }
import ./settling { errors_after_load }
import ./simulators/chain { Chain, tick_seconds }
import ./simulators/typical { dead_time_and_lag, tank_with_lag, three_lags }

data Complex { real: F64, imaginary: F64 = 0.0 }

Complex is vector

const one = Complex { real: 1.0 }

fn Complex.times(self, other: Complex) -> Complex {
  Complex {
    real: @real * other.real - @imaginary * other.imaginary,
    imaginary: @real * other.imaginary + @imaginary * other.real,
  }
}

fn Complex.over(self, other: Complex) -> Complex {
  self * Complex { ..other, imaginary: -other.imaginary } / other.size().powi(2)
}

fn Complex.size(self) -> F64 { @real.hypot(@imaginary) }

fn Complex.angle(self) -> F64 { @imaginary.atan2(@real) }

// Each of these gives the factor that a sine wave is multiplied by. `frequency` is in radians a
// second.
fn delayed(frequency: F64, ticks: Int = 1) -> Complex {
  angle = -frequency * F64(ticks) * tick_seconds
  Complex { real: angle.cos(), imaginary: angle.sin() }
}

fn rate_of_change(frequency: F64) -> Complex { (one - delayed(frequency)) / tick_seconds }

fn through_process(model: Chain, frequency: F64) -> Complex {
  rate = rate_of_change(frequency)

  // An output first shows in the next tick's reading.
  var factor = delayed(frequency, model.delay_ticks() + 1) * model.gain
  for lag in model.lags { factor = factor / (one + rate * lag) }
  factor = factor * (one + rate * model.lead) / (one + rate * model.filter)
  if model.damping is some(damping) {
    factor = factor / (rate * rate + (one + rate * (2.0 * damping)) * delayed(frequency))
  }

  if model.sampling is :held(interval) | :bursts(interval) {
    factor = factor * delayed(frequency, interval / 2)
  }

  if model.integrates { factor / rate } else { factor }
}

fn through_controller(gains: Gains, frequency: F64) -> Complex {
  rate = rate_of_change(frequency)
  filtered_rate = rate / (one + rate * gains.filter_time.float_seconds())
  one * gains.kp + one * gains.ki / rate + filtered_rate * gains.kd
}

const lowest_frequency = 1e-4
const frequencies = 1500

// The most that the controller magnifies a disturbance by, at any frequency. Under 2 is the usual
// aim, and over 3 rings badly. It's infinite if the loop is unstable.
pub fn peak_sensitivity(model: Chain, gains: Gains) -> F64 {
  ratio = (pi / tick_seconds / lowest_frequency).pow(1.0 / F64(frequencies))
  var peak = 0.0

  // At first, the angle is a quarter turn behind for each integrator.
  var angle = if model.integrates { -pi } else { -pi / 2.0 }
  for index in 0..=frequencies {
    frequency = lowest_frequency * ratio.powi(index)
    reduction = one + through_process(model, frequency) * through_controller(gains, frequency)
    peak = max(peak, 1.0 / reduction.size())
    angle += (reduction.angle() - angle + pi).floor_mod(tau) - pi
  }

  // Nyquist's criterion: a stable loop ends with no turns left over.
  if angle.abs() < pi / 2.0 { peak } else { F64.infinity() }
}

// The larger of the two choices' peak sensitivities, or none if there are no gains.
pub fn worst_peak(model: Chain, tuner: Tuner) -> F64? {
  tuning = tuner.tuning() catch _ { return none }
  max(peak_sensitivity(model, tuning.cautious), peak_sensitivity(model, tuning.brisk))
}

fn stronger(model: Chain, factor: F64) -> Chain { Chain { ..model, gain: model.gain * factor } }

test "a simulated loop goes unstable just where its peak sensitivity says" {
  model = each(dead_time_and_lag, three_lags, tank_with_lag, Chain { delay: 0.2, damping: 0.5 })
  tuning = model.tune().tuning()
  var factor = 1.0
  while peak_sensitivity(stronger(model, factor), tuning.brisk).is_finite() { factor *= 1.05 }

  for (share, is_stable) in [(0.9, true), (1.05, false)] {
    errors = errors_after_load(stronger(model, factor * share), tuning, tuning.brisk)
    quarter = errors.size / 4
    expect (errors.last_items(quarter).sum() < errors.first_items(quarter).sum()) == is_stable
  }
}

// With a dead time of one tick and only integral action, the sensitivity peaks at the highest
// frequency, where it's 1 / (1 - ki * tick / 2).
test "the peak sensitivity of the simplest loop is what the theory says" {
  gains = Gains { kp: 0.0, ki: 1.0 / tick_seconds, kd: 0.0, filter_time: 0s }
  expect peak_sensitivity(Chain {}, gains).is_near(2.0, 1e-6)
}
