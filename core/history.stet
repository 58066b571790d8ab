// The latest cycles, and the rule for when they're good enough to take gains from.

import ./cycles { Cycle }
import ./failure { Obstacle }
import ./settings { Settings }
import ./shape { have_same_shape, may_be_two_valued }

// A swing has to be this many standard deviations of noise high. Noise can flip the output by
// itself, but the sine wave that fits it is much lower.
const min_height_per_noise = 4.0

// A swing has to be this many of its sensor's steps high. Any smaller one looks like a square wave
// of a step or two, whatever its real height and shape.
const min_height_per_change = 3.0

// A sensor that seldom measures turns any swing into a few flat steps, however often it's read.
const min_changes = 8

// The cycles that gains would come from, which are the latest `required_cycles` after the first.
pub type History { pub readonly completed: Int = 0, pub readonly latest: List<Cycle> = [] }
  claim @completed >= 0 and (@latest.is_empty() or @latest.size < @completed)
  claim every i, cycle in @latest { cycle.number == @completed - @latest.size + 1 + i }

pub fn History.new() -> History { History {} }

pub fn History.add(edit self, cycle: Cycle, settings: Settings) {
  require cycle.number == @completed + 1

  claim if old @latest.size <= settings.required_cycles { @latest.size <= settings.required_cycles }

  @completed += 1
  if cycle.number == 1 { return }
  @latest.push(cycle)
  if @latest.size > settings.required_cycles { _ = @latest.remove(0) }
}

// Whether there are as many cycles as required, and they all began after `time`.
fn History.has_enough_after(self, time: Duration, settings: Settings) -> Bool {
  @latest.size >= settings.required_cycles and @latest.all(cycle => cycle.start > time)
}

// Whether the latest cycles differ in shape, though their hysteresis was the same. A cycle that's
// too short, too low or too coarse to count has no shape to speak of, and gets advice of its own.
pub fn History.has_unlike_shapes(
  self,
  settings: Settings,
  noise: F64,
  hysteresis_changed_at: Duration,
) -> Bool {
  @has_enough_after(hysteresis_changed_at, settings)
    and @latest.all(
      cycle => cycle.is_measurable() and is_clear_of(cycle, noise) and is_resolved(cycle)
    )
    and not have_same_shape(@latest, noise)
}

// Returns none if the latest cycles support gains.
pub fn History.obstacle(
  self,
  settings: Settings,
  noise: F64,
  hysteresis_changed_at: Duration,
) -> Obstacle? {
  claim (result is none)
    == (@latest.size >= settings.required_cycles
      and (every cycle in @latest { cycle.start > hysteresis_changed_at })
      and are_steady(@latest, settings)
      and are_well_measured(@latest, settings, noise))

  if @latest.size < settings.required_cycles { return :too_few_cycles }
  if @latest.any(cycle => cycle.period < settings.min_period) { return :below_min_period }
  if not @latest.all(cycle => cycle.is_measurable()) { return :too_fast }
  if not @latest.all(cycle => is_clear_of(cycle, noise)) { return :lost_in_noise }
  if not @latest.all(cycle => is_resolved(cycle)) { return :too_coarse }
  if not @latest.all(cycle => cycle.is_balanced() and not cycle.has_stalled) { return :lopsided }

  // A caller who sets `min_hysteresis` has allowed for the sensor's steps.
  if settings.min_hysteresis == 0.0 and @latest.any(cycle => may_be_two_valued(cycle)) {
    return :two_valued
  }

  // The hysteresis changed because the shapes disagreed, so that's the reason until there are
  // enough new cycles to judge.
  if not @has_enough_after(hysteresis_changed_at, settings) { return :shape_unsettled }

  // Noise that bends the shape unsettles the period and height too, and no tolerance would cure it.
  if not have_same_shape(@latest, noise) { return :shape_unsettled }
  if not agree(@latest.map(cycle => cycle.period.float_seconds()), settings.tolerance) {
    return :period_unsettled
  }

  if not agree(@latest.map(cycle => cycle.height), settings.tolerance) { return :height_unsettled }
  none
}

fn is_clear_of(cycle: Cycle, noise: F64) -> Bool { cycle.height > min_height_per_noise * noise }

fn is_resolved(cycle: Cycle) -> Bool {
  cycle.changes >= min_changes and cycle.height >= min_height_per_change * cycle.finest_change
}

// Every value is compared with the largest, and not with its neighbor, which would let a slow
// drift through.
fn agree(values: [F64], tolerance: F64) -> Bool {
  claim result == every a in values {
    every b in values { a <= b * (1.0 + tolerance) }
  }

  largest = values.max() else return true
  values.all(value => largest <= value * (1.0 + tolerance))
}

// Gains need cycles that pass both this and `are_well_measured`, which have no condition in common.
// This is about how the process swung: no cycle is lopsided or shorter than the caller allows, and
// each agrees with every other in period and height. The numbers in both are those in NOTES.md.
pub spec fn are_steady(cycles: [Cycle], settings: Settings) -> Bool {
  limit = 1.0 + settings.tolerance
  (every cycle in cycles {
    cycle.period >= settings.min_period
      and 0.45 <= F64(cycle.high_time.micros()) / F64(cycle.period.micros()) <= 0.55
  })
    and every a in cycles {
      every b in cycles {
        a.height <= b.height * limit
          and a.period.float_seconds() <= b.period.float_seconds() * limit
      }
    }
}

// Whether the readings show the cycles' true shape, unspoiled by a stall, the sensor or its noise.
pub spec fn are_well_measured(cycles: [Cycle], settings: Settings, noise: F64) -> Bool {
  have_same_shape(cycles, noise) and every cycle in cycles {
    not cycle.has_stalled
      and cycle.readings >= 10
      and cycle.changes >= 8
      and cycle.height > 4.0 * noise
      and cycle.height >= 3.0 * cycle.finest_change
      and (settings.min_hysteresis != 0.0 or not may_be_two_valued(cycle))
  }
}
