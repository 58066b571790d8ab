// Watches one leg of a trial, until its readings have stayed near its target for long enough.
// Times are counted from the trial's first reading.

import ./settings { Range }

const periods_to_settle = 3
const readings_to_settle = 30

pub table Leg | description: Str {
  first       | "at the target"
  second      | "at the moved target"
  third       | "back at the target"
}

pub fn Leg.next(self) -> Leg? {
  match self {
    :first => :second
    :second => :third
    :third => none
  }
}

pub data SettledLeg {
  leg: Leg,
  target: F64,
  // From the leg's beginning to the first reading of the stretch that settled it.
  settling_time: Duration,
  // The controller's outputs for that stretch's readings.
  lowest_output: F64,
  highest_output: F64,
  mean_output: F64,
  // The furthest that the reading passed the target, in the direction that the target moved, or 0.
  // It leaves out a reading at a repeated time. The first leg has none, since its target didn't
  // move.
  overshoot: F64?,
}

// What a trial asks of the controller.
pub data Plan { target: F64, move: F64, band: F64, period: Duration }

pub fn Plan.target_of(self, leg: Leg) -> F64 {
  if leg == :second { @target + @move } else { @target }
}

// The readings that count as being at the leg's target.
pub fn Plan.band_of(self, leg: Leg) -> Range {
  Range { low: @target_of(leg) - @band, high: @target_of(leg) + @band }
}

// An unbroken run of readings within the band.
pub data Stretch {
  start: Duration,
  readings: Int,
  lowest_output: F64,
  highest_output: F64,
  mean_output: F64,
}

fn Stretch.new(start: Duration, output: F64) -> Stretch {
  Stretch { start, readings: 1, lowest_output: output, highest_output: output, mean_output: output }
}

fn Stretch.add(edit self, output: F64) {
  require @readings < Int.max_value()

  @readings += 1
  @lowest_output = min(@lowest_output, output)
  @highest_output = max(@highest_output, output)

  // Each is divided first, since their difference could overflow.
  @mean_output += output / F64(@readings) - @mean_output / F64(@readings)
}

pub type LegMeter {
  pub readonly leg: Leg,
  start: Duration,
  pub readonly stretch: Stretch? = none,
  overshoot: F64 = 0.0,
}

pub fn LegMeter.new(leg: Leg, start: Duration) -> LegMeter { LegMeter { leg, start } }

// Takes a reading and the controller's output for it, and returns the leg if that settles it. Each
// reading has to be later than the one before.
pub fn LegMeter.add(
  edit self,
  plan: Plan,
  time: Duration,
  reading: F64,
  output: F64,
) -> SettledLeg? {
  proved require if @stretch is some(stretch) { stretch.readings < Int.max_value() }

  target = plan.target_of(@leg)
  has_moved_up = (plan.move > 0.0) == (@leg == :second)
  @overshoot = max(@overshoot, if has_moved_up { reading - target } else { target - reading })

  if not plan.band_of(@leg).has(reading) {
    @stretch = none
  } else if edit @stretch is some(stretch) {
    stretch.add(output)
  } else {
    @stretch = Stretch.new(time, output)
  }

  Stretch { start, readings, lowest_output, highest_output, mean_output } = try @stretch
  if time - start < plan.period * periods_to_settle or readings < readings_to_settle { return none }
  SettledLeg {
    leg: @leg,
    target,
    settling_time: start - @start,
    lowest_output,
    highest_output,
    mean_output,
    overshoot: if @leg == :first { none } else { @overshoot },
  }
}

// Takes a reading at the same time as the one before. It adds nothing to a stretch, but it can
// break one, or a trial could pass although its readings had left the band.
pub fn LegMeter.add_repeat(edit self, plan: Plan, reading: F64) {
  if not plan.band_of(@leg).has(reading) { @stretch = none }
}
