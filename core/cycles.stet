// What's measured of one completed cycle.

import ./settings { Range }
import ./wave { Harmonic }

// With fewer readings, a cycle shows how often the sensor is read, and not how the process behaves.
const min_readings = 10

// A cycle is lopsided unless the output is high for this share of it.
const balanced_duty = Range { low: 0.45, high: 0.55 }

// One swing there and back, from a flip of the output to the next flip in the same direction.
pub data Cycle {
  // The experiment's first cycle is number 1.
  number: Int,
  // Counted from the experiment's first reading.
  start: Duration,
  period: Duration,
  // How long the higher of the two outputs was in use.
  high_time: Duration,
  outputs: Range,
  // The peak-to-peak height of the sine wave that best fits the readings.
  height: F64,
  // The same at three times the frequency, which is larger the sharper the swing's corners are.
  third_harmonic: F64,
  // The sine wave whose height is `height`, with its phase.
  fundamental: Harmonic,
  // The second to fifth harmonics, in that order, which give the swing its shape.
  overtones: [Harmonic; 4],
  // The cycle's mean reading, less the mean from before the output first moved.
  shift: F64,
  readings: Int,
  // How many times the reading changed. Changes within 1/64 of the period count as one.
  changes: Int,
  // The least that the reading changed by. For a sensor that reads in steps, that's one step.
  finest_change: F64,
  // Whether an output was changed in mid-cycle, because its flip was overdue. `outputs` are then
  // the ones that the cycle ended with.
  has_stalled: Bool = false,
}

// The share of the cycle for which the output was high. Dividing whole numbers rounds only once, so
// a share of exactly 45% isn't taken for less.
pub fn Cycle.duty(self) -> F64 { F64(@high_time.micros()) / F64(@period.micros()) }

pub fn Cycle.mean_output(self) -> F64 { @outputs.high * @duty() + @outputs.low * (1.0 - @duty()) }

pub fn Cycle.is_measurable(self) -> Bool { @readings >= min_readings }

internal fn Cycle.is_balanced(self) -> Bool { balanced_duty.has(@duty()) }

// Unlike `not is_balanced()`, this is false for a NaN, so no correction is ever made from one.
pub fn Cycle.is_lopsided(self) -> Bool {
  @duty() < balanced_duty.low or @duty() > balanced_duty.high
}

// Whether the cycle starts at the flip that its number says, and ends two flips later.
pub spec fn Cycle.lies_between(self, flips: [Duration]) -> Bool {
  first = 2 * (@number - 1)
  0 <= first
    and first + 2 < flips.size
    and @start == flips[first]
    and @period == flips[first + 2] - flips[first]
}

// Whether none of the times falls between the cycle's first flip and its last.
pub spec fn Cycle.avoids(self, times: [Duration]) -> Bool {
  every time in times { time <= @start or time >= @start + @period }
}

// Each value is divided first, since their sum could overflow.
pub fn mean(cycles: [Cycle], value_of: fn(Cycle) -> F64) -> F64 {
  cycles.sum(cycle => value_of(cycle) / F64(cycles.size))
}
