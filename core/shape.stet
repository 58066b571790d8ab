// What the shapes of cycles show about the process and its sensor.

import ./cycles { Cycle, mean }
import ./settings { Range }
import ./wave { Harmonic }

// The gains depend on the swing's shape. A sensor that smooths its readings has noise that wanders,
// which looks small when it's measured and yet bends each cycle out of shape. Unlike the true shape
// it doesn't repeat, so the overtones have to stay within this share of the height. At 0.05, about
// one in 1,000 of the tests' smoothed experiments gets gains that ring badly.
const max_scatter_per_height = 0.04

// Two cycles look alike by chance far more often than three do.
const max_scatter_per_height_of_two = 0.025

// Noise that doesn't wander scatters an overtone by 4 times itself, over the square root of the
// readings in a cycle. The hysteresis has allowed for that noise, so half as much again is let by.
const scatter_per_noise = 4.0
const max_scatter_per_noise = 1.5 * scatter_per_noise

// Lags make a swing peak late, which gives its corners a cosine from 0 to 0.41. This leaves some
// room for noise.
const lean_of_lags = Range { low: -0.25, high: 0.5 }

// A square wave's top and bottom are 0.39 of its height from its mean. A reading has to be well
// inside that to show that the sensor has a value between them.
const max_shift_per_height = 0.3

// A harmonic as a share of a square wave's, timed from where the fundamental rises through 0.
fn against_square(cycle: Cycle, harmonic: Harmonic, multiple: F64) -> Harmonic {
  harmonic.advanced(-multiple * cycle.fundamental.phase()) / cycle.height * multiple
}

// Its sine is 1 for a square wave and -1/3 for a triangle, and both have a cosine of 0.
fn corners_of(cycle: Cycle) -> Harmonic {
  [_, third, _, _] = cycle.overtones
  against_square(cycle, third, 3.0)
}

// Its sine is 1 for a square wave and 1/5 for a triangle.
fn ripple_of(cycle: Cycle) -> Harmonic {
  [_, _, _, fifth] = cycle.overtones
  against_square(cycle, fifth, 5.0)
}

fn mean_harmonic(cycles: [Cycle], harmonic_of: fn(Cycle) -> Harmonic) -> Harmonic {
  Harmonic {
    sine: mean(cycles, cycle => harmonic_of(cycle).sine),
    cosine: mean(cycles, cycle => harmonic_of(cycle).cosine),
  }
}

// Whether the swing has teeth or spikes, which no dead time and lags could give it. Noise can bend
// one cycle that way, so this goes by their mean shape.
pub fn are_jagged(cycles: [Cycle]) -> Bool {
  corners = mean_harmonic(cycles, corners_of)
  corners.sine < -1.0 / 3.0 or not lean_of_lags.has(corners.cosine)
}

// Roughly how far the reading jumps when the output flips, as a share of the swing. A jump can
// cancel the third harmonic and make a swing look smooth, but the fifth then no longer follows from
// the third. So this is how much of the fifth neither lags nor noise explain.
pub fn jump_in(cycles: [Cycle], noise: F64) -> F64 {
  corners = mean_harmonic(cycles, corners_of)
  ripple = mean_harmonic(cycles, ripple_of)

  // Lags turn the fifth twice as far as the third, and leave 1/5^n of it if they leave 1/3^n of
  // that. This is exact for a square, a triangle and a parabola, and is close between them.
  size = corners.height().pow(5.0.ln() / 3.0.ln())
  from_lags = Harmonic { sine: size }.advanced(2.0 * corners.phase())
  height = mean(cycles, cycle => cycle.height)
  readings = mean(cycles, cycle => F64(cycle.readings))
  from_noise = 5.0 * scatter_per_noise * noise / height / readings.sqrt()
  max((ripple - from_lags).height() - from_noise, 0.0)
}

// A sensor that only ever says two values gives any process a flat-topped swing, like a dead
// time's, and a filter or a little jitter hides its steps. But it can't have rested between them.
pub fn may_be_two_valued(cycle: Cycle) -> Bool {
  corners_of(cycle).sine > 1.0 / 3.0 and cycle.shift.abs() > max_shift_per_height * cycle.height
}

// Whether the overtones' standard deviation, from one cycle to another, is small enough.
pub fn have_same_shape(cycles: [Cycle], noise: F64) -> Bool {
  count = F64(cycles.size)
  height = mean(cycles, cycle => cycle.height)
  readings = mean(cycles, cycle => F64(cycle.readings))

  // This is in shares of the height, since the square of a vast or a tiny swing wouldn't fit.
  var squares = 0.0
  for index in 0..4 {
    typical = mean_harmonic(cycles, cycle => cycle.overtones[index])
    squares += cycles.sum(cycle => ((cycle.overtones[index] - typical).height() / height).powi(2))
  }

  scatter = (squares / (4.0 * (count - 1.0))).sqrt()
  limit = if cycles.size == 2 { max_scatter_per_height_of_two } else { max_scatter_per_height }
  scatter <= max(limit, max_scatter_per_noise * noise / height / readings.sqrt())
}
