// Completed cycles, and the rule for when they're good enough to take gains from.

import ./failure { Obstacle }
import ./settings { Range, Settings }
import ./wave { Harmonic }

// With fewer readings, a cycle shows how often the sensor is read, and not how the process behaves.
const min_readings = 10

// A cycle is lopsided unless the output is high for this share of it.
const balanced_duty = Range { low: 0.45, high: 0.55 }

// A swing has to be this many standard deviations of noise high. Noise can flip the output by
// itself, but the sine wave that fits it is much lower.
const min_height_per_noise = 4.0

// A swing has to be this many of its sensor's steps high. Any smaller one looks like a square wave
// of a step or two, whatever its real height and shape.
const min_height_per_change = 3.0

// A sensor that seldom measures turns any swing into a few flat steps, however often it's read.
const min_changes = 8

// The gains depend on the swing's shape. A sensor that smooths its readings has noise that wanders,
// which looks small when it's measured and yet bends each cycle out of shape. Unlike the true shape
// it doesn't repeat, so the overtones have to stay within this share of the height. At 0.05, about
// one in 1,000 of the tests' smoothed experiments gets gains that ring badly.
const max_scatter_per_height = 0.04

// Two cycles look alike by chance far more often than three do.
const max_scatter_per_height_of_two = 0.025

// Noise that doesn't wander scatters an overtone by 4 times itself, over the square root of the
// readings in a cycle. The hysteresis has allowed for that noise, so half as much again is let by.
const scatter_per_noise = 4.0
const max_scatter_per_noise = 1.5 * scatter_per_noise

// Lags make a swing peak late, which gives its `corners` a cosine from 0 to 0.41. This leaves some
// room for noise.
const lean_of_lags = Range { low: -0.25, high: 0.5 }

// A square wave's top and bottom are 0.39 of its height from its mean. A reading has to be well
// inside that to show that the sensor has a value between them.
const max_shift_per_height = 0.3

// One swing there and back, from a flip of the output to the next flip in the same direction.
pub data Cycle {
  // The experiment's first cycle is number 1.
  number: Int,
  // Counted from the experiment's first reading.
  start: Duration,
  period: Duration,
  // How long the output was at `outputs.high`.
  high_time: Duration,
  outputs: Range,
  // The peak-to-peak height of the sine wave that best fits the readings.
  height: F64,
  // The same at three times the frequency, which is larger the sharper the swing's corners are.
  third_harmonic: F64,
  // The sine wave whose height is `height`, with its phase.
  fundamental: Harmonic,
  // The sine waves at two to five times the frequency, which give the swing its shape.
  overtones: [Harmonic; 4],
  // The cycle's mean reading, less the mean from before the output first moved.
  shift: F64,
  readings: Int,
  // How many times the reading changed. Changes within 1/64 of the period count as one.
  changes: Int,
  // The least that the reading changed by. For a sensor that reads in steps, that's one step.
  finest_change: F64,
  // Whether an output was changed in mid-cycle, because its flip was overdue. `outputs` are then
  // the ones that the cycle ended with.
  has_stalled: Bool = false,
}

// The share of the cycle for which the output was high. Dividing whole numbers rounds only once, so
// a share of exactly 45% isn't taken for less.
pub fn Cycle.duty(self) -> F64 { F64(@high_time.micros()) / F64(@period.micros()) }

pub fn Cycle.mean_output(self) -> F64 { @outputs.high * @duty() + @outputs.low * (1.0 - @duty()) }

pub fn Cycle.is_measurable(self) -> Bool { @readings >= min_readings }

fn Cycle.is_clear_of(self, noise: F64) -> Bool { @height > min_height_per_noise * noise }

fn Cycle.is_resolved(self) -> Bool {
  @changes >= min_changes and @height >= min_height_per_change * @finest_change
}

fn Cycle.is_balanced(self) -> Bool { balanced_duty.has(@duty()) }

// Unlike `not is_balanced()`, this is false for a NaN, so no correction is ever made from one.
pub fn Cycle.is_lopsided(self) -> Bool {
  @duty() < balanced_duty.low or @duty() > balanced_duty.high
}

// The third harmonic as a share of a square wave's, timed from where the fundamental rises through
// 0. Its sine is 1 for a square wave and -1/3 for a triangle, and both have a cosine of 0.
fn Cycle.corners(self) -> Harmonic {
  @overtones[1].advanced(-3.0 * @fundamental.phase()) / @height * 3.0
}

// The same for the fifth harmonic, whose sine is 1 for a square wave and 1/5 for a triangle.
fn Cycle.ripple(self) -> Harmonic {
  @overtones[3].advanced(-5.0 * @fundamental.phase()) / @height * 5.0
}

fn mean_of(cycles: [Cycle], harmonic_of: fn(Cycle) -> Harmonic) -> Harmonic {
  var mean = Harmonic {}
  for cycle in cycles { mean += harmonic_of(cycle) / F64(cycles.size) }
  mean
}

// Whether the swing has teeth or spikes, which no dead time and lags could give it. Noise can bend
// one cycle that way, so this goes by their mean shape.
pub fn are_jagged(cycles: [Cycle]) -> Bool {
  corners = mean_of(cycles, cycle => cycle.corners())
  corners.sine < -1.0 / 3.0 or not lean_of_lags.has(corners.cosine)
}

// Roughly how far the reading jumps when the output flips, as a share of the swing. A jump can
// cancel the third harmonic and make a swing look smooth, but the fifth then no longer follows from
// the third. So this is how much of the fifth neither lags nor noise explain.
pub fn jump_in(cycles: [Cycle], noise: F64) -> F64 {
  corners = mean_of(cycles, cycle => cycle.corners())
  ripple = mean_of(cycles, cycle => cycle.ripple())

  // Lags turn the fifth twice as far as the third, and leave 1/5^n of it if they leave 1/3^n of
  // that. This is exact for a square, a triangle and a parabola, and is close between them.
  size = corners.height().pow(5.0.ln() / 3.0.ln())
  from_lags = Harmonic { sine: size }.advanced(2.0 * corners.phase())
  from_noise = 5.0 * scatter_per_noise * noise / mean_height(cycles) / mean_readings(cycles).sqrt()
  max((ripple - from_lags).height() - from_noise, 0.0)
}

// A sensor that only ever says two values gives any process a flat-topped swing, like a dead
// time's, and a filter or a little jitter hides its steps. But it can't have rested between them.
fn Cycle.may_be_two_valued(self) -> Bool {
  @corners().sine > 1.0 / 3.0 and @shift.abs() > max_shift_per_height * @height
}

// Whether the cycle starts at the flip that its number says, and ends two flips later.
pub spec fn Cycle.lies_between(self, flips: [Duration]) -> Bool {
  first = 2 * (@number - 1)
  0 <= first
    and first + 2 < flips.size
    and @start == flips[first]
    and @period == flips[first + 2] - flips[first]
}

// Whether none of the times falls between the cycle's first flip and its last.
pub spec fn Cycle.avoids(self, times: [Duration]) -> Bool {
  every time in times { time <= @start or time >= @start + @period }
}

// The cycles that gains would come from, which are the latest `required_cycles` after the first.
pub type History { pub readonly completed: Int = 0, pub readonly latest: List<Cycle> = [] }
  claim @completed >= 0 and (@latest.is_empty() or @latest.size < @completed)
  claim every i, cycle in @latest { cycle.number == @completed - @latest.size + 1 + i }

pub fn History.new() -> History { History {} }

pub fn History.add(edit self, cycle: Cycle, settings: Settings) {
  require cycle.number == @completed + 1

  claim if old @latest.size <= settings.required_cycles { @latest.size <= settings.required_cycles }

  @completed += 1
  if cycle.number == 1 { return }
  @latest.push(cycle)
  if @latest.size > settings.required_cycles { _ = @latest.remove(0) }
}

// Whether there are as many cycles as required, and they all began after `time`.
fn History.has_enough_after(self, time: Duration, settings: Settings) -> Bool {
  @latest.size >= settings.required_cycles and @latest.all(cycle => cycle.start > time)
}

// Whether the latest cycles differ in shape, though their hysteresis was the same. A cycle that's
// too short, too low or too coarse to count has no shape to speak of, and gets advice of its own.
pub fn History.has_unlike_shapes(
  self,
  settings: Settings,
  noise: F64,
  hysteresis_changed_at: Duration,
) -> Bool {
  @has_enough_after(hysteresis_changed_at, settings)
    and @latest.all(
      cycle => cycle.is_measurable() and cycle.is_clear_of(noise) and cycle.is_resolved()
    )
    and not have_same_shape(@latest, noise)
}

// Returns none if the latest cycles support gains.
pub fn History.obstacle(
  self,
  settings: Settings,
  noise: F64,
  hysteresis_changed_at: Duration,
) -> Obstacle? {
  claim (result is none)
    == (@latest.size >= settings.required_cycles
      and (every cycle in @latest { cycle.start > hysteresis_changed_at })
      and are_steady(@latest, settings)
      and are_well_measured(@latest, settings, noise))

  if @latest.size < settings.required_cycles { return :too_few_cycles }
  if @latest.any(cycle => cycle.period < settings.min_period) { return :below_min_period }
  if not @latest.all(cycle => cycle.is_measurable()) { return :too_fast }
  if not @latest.all(cycle => cycle.is_clear_of(noise)) { return :lost_in_noise }
  if not @latest.all(cycle => cycle.is_resolved()) { return :too_coarse }
  if not @latest.all(cycle => cycle.is_balanced() and not cycle.has_stalled) { return :lopsided }

  // A caller who sets `min_hysteresis` has allowed for the sensor's steps.
  if settings.min_hysteresis == 0.0 and @latest.any(cycle => cycle.may_be_two_valued()) {
    return :two_valued
  }

  // The hysteresis changed because the shapes disagreed, so that's the reason until there are
  // enough new cycles to judge.
  if not @has_enough_after(hysteresis_changed_at, settings) { return :shape_unsettled }

  // Noise that bends the shape unsettles the period and height too, and no tolerance would cure it.
  if not have_same_shape(@latest, noise) { return :shape_unsettled }
  if not agree(@latest.map(cycle => cycle.period.float_seconds()), settings.tolerance) {
    return :period_unsettled
  }

  if not agree(@latest.map(cycle => cycle.height), settings.tolerance) { return :height_unsettled }
  none
}

pub fn mean_height(cycles: [Cycle]) -> F64 { cycles.sum(cycle => cycle.height / F64(cycles.size)) }

fn mean_readings(cycles: [Cycle]) -> F64 {
  cycles.sum(cycle => F64(cycle.readings) / F64(cycles.size))
}

// Whether the overtones' standard deviation, from one cycle to another, is small enough.
fn have_same_shape(cycles: [Cycle], noise: F64) -> Bool {
  count = F64(cycles.size)
  height = mean_height(cycles)
  readings = mean_readings(cycles)

  // This is in shares of the height, since the square of a vast or a tiny swing wouldn't fit.
  var squares = 0.0
  for index in 0..4 {
    mean = mean_of(cycles, cycle => cycle.overtones[index])
    squares += cycles.sum(cycle => ((cycle.overtones[index] - mean).height() / height).powi(2))
  }

  scatter = (squares / (4.0 * (count - 1.0))).sqrt()
  limit = if cycles.size == 2 { max_scatter_per_height_of_two } else { max_scatter_per_height }
  scatter <= max(limit, max_scatter_per_noise * noise / height / readings.sqrt())
}

// Every value is compared with the largest, and not with its neighbor, which would let a slow
// drift through.
fn agree(values: [F64], tolerance: F64) -> Bool {
  claim result == every a in values {
    every b in values { a <= b * (1.0 + tolerance) }
  }

  largest = values.max() else return true
  values.all(value => largest <= value * (1.0 + tolerance))
}

// Gains need cycles that pass both this and `are_well_measured`, which have no condition in common.
// This is about how the process swung: no cycle is lopsided or shorter than the caller allows, and
// each agrees with every other in period and height. The numbers in both are those in NOTES.md.
pub spec fn are_steady(cycles: [Cycle], settings: Settings) -> Bool {
  limit = 1.0 + settings.tolerance
  (every cycle in cycles {
    cycle.period >= settings.min_period
      and 0.45 <= F64(cycle.high_time.micros()) / F64(cycle.period.micros()) <= 0.55
  })
    and every a in cycles {
      every b in cycles {
        a.height <= b.height * limit
          and a.period.float_seconds() <= b.period.float_seconds() * limit
      }
    }
}

// Whether the readings show the cycles' true shape, unspoiled by a stall, the sensor or its noise.
pub spec fn are_well_measured(cycles: [Cycle], settings: Settings, noise: F64) -> Bool {
  have_same_shape(cycles, noise) and every cycle in cycles {
    not cycle.has_stalled
      and cycle.readings >= 10
      and cycle.changes >= 8
      and cycle.height > 4.0 * noise
      and cycle.height >= 3.0 * cycle.finest_change
      and (settings.min_hysteresis != 0.0 or not cycle.may_be_two_valued())
  }
}
