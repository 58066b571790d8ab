// The two values that the output flips between.

import ./settings { Range, Settings }

// Noise has to carry a reading across twice this many standard deviations to flip the output
// straight back, which it seldom does even in thousands of readings.
const hysteresis_per_noise = 4.0

// Each widening costs several cycles, so it's a large one. Doubling takes a third longer to tune
// the tests' bath.
const widening_factor = 3.0

// A hysteresis may start at or near 0, so it's widened to at least this share of the swing's
// height.
const widened_per_height = 0.25

// If a process rises ten times as fast as it falls, a correction goes three times too far, or six
// times near an end of the range. It has to go less than twice too far for the swing to settle.
const gentle_correction = 0.25

// How far the reading has to pass the target to flip the output, at first.
pub fn hysteresis_for(settings: Settings, noise: F64) -> F64 {
  max(hysteresis_per_noise * noise, settings.min_hysteresis)
}

// It's the larger of `min_hysteresis` and four times the noise, or else it's wider than that, and
// at most a quarter of the way to either safety limit. Either way, it fits within those limits.
pub spec fn is_allowed_hysteresis(hysteresis: F64, noise: F64, settings: Settings) -> Bool {
  Settings { target, safe_readings, min_hysteresis, .. } = settings
  hysteresis >= 4.0 * noise
    and hysteresis >= min_hysteresis
    and (hysteresis == 4.0 * noise
      or hysteresis == min_hysteresis
      or (hysteresis <= (target - safe_readings.low) / 4.0
        and hysteresis <= (safe_readings.high - target) / 4.0))
    and settings.has_room_for(hysteresis)
}

pub type Relay {
  pub readonly levels: Range,
  pub readonly hysteresis: F64,
  // Whether the reading is being pushed up. For a cooler, that's done by the low level.
  pub readonly is_pushing_up: Bool,
  // The levels before they were last centered.
  pub readonly previous: Range,
  // The lowest and the highest level so far.
  pub readonly extremes: Range,
  // The first stall shows that corrections go too far, so this is true from then on.
  corrects_gently: Bool = false,
}

// Starts by pushing `reading` toward the target.
pub fn Relay.new(settings: Settings, hysteresis: F64, reading: F64) -> Relay {
  levels = levels_around(settings.original_output, settings.step, settings.permitted_outputs)
  Relay {
    levels,
    hysteresis,
    is_pushing_up: reading <= settings.target,
    previous: levels,
    extremes: levels,
  }
}

pub fn Relay.is_high(self, settings: Settings) -> Bool {
  @is_pushing_up == (settings.effect == :raises)
}

pub fn Relay.output(self, settings: Settings) -> F64 {
  if @is_high(settings) { @levels.high } else { @levels.low }
}

// Whether the levels are in order, and they and the earlier ones that they may go back to are all
// permitted, and within the extremes.
pub spec fn Relay.has_permitted_levels(self, settings: Settings) -> Bool {
  @levels.low <= @levels.high
    and [@levels, @previous, @extremes].all(pair => settings.permits(pair))
    and [@levels, @previous].all(pair => @extremes.low <= pair.low and pair.high <= @extremes.high)
}

// Whether `output` pushes the reading harder than `other` does, in the way that it's pushed.
pub spec fn Relay.is_stronger(self, output: F64, other: F64, settings: Settings) -> Bool {
  if @is_high(settings) { output > other } else { output < other }
}

// Whether the reading has gone more than the hysteresis past the target, in the way that it's
// pushed.
pub spec fn Relay.is_passed_by(self, target: F64, reading: F64) -> Bool {
  (@is_pushing_up and reading > target + @hysteresis)
    or (not @is_pushing_up and reading < target - @hysteresis)
}

// Flips if the reading has crossed the target, and says whether it did.
pub fn Relay.follow(edit self, target: F64, reading: F64) -> Bool {
  has_crossed = if @is_pushing_up {
    reading > target + @hysteresis
  } else {
    reading < target - @hysteresis
  }

  if has_crossed { @is_pushing_up = not @is_pushing_up }
  has_crossed
}

// Makes the swing larger, and says whether there was room to.
pub fn Relay.widen(edit self, settings: Settings, height: F64) -> Bool {
  // The reading overshoots the hysteresis, so most of the room is left for that. Dividing each side
  // gives the same answer as dividing the smaller, and is far quicker to prove.
  Range { low, high } = settings.safe_readings
  limit = min((settings.target - low) / 4.0, (high - settings.target) / 4.0)
  wider = min(max(widening_factor * @hysteresis, widened_per_height * height), limit)

  // There's always room for a quarter, but the prover can't follow rounding at every scale.
  is_wider = wider > @hysteresis and settings.has_room_for(wider)
  if is_wider { @hysteresis = wider }
  is_wider
}

pub fn Relay.is_widened(self, settings: Settings, noise: F64) -> Bool {
  @hysteresis > hysteresis_for(settings, noise)
}

// Goes back to the hysteresis that it started with.
pub fn Relay.narrow(edit self, settings: Settings, noise: F64) {
  @hysteresis = hysteresis_for(settings, noise)
}

// Moves the levels' center toward the mean output of a cycle that was high for the share `duty` of
// its time, and puts them at most one step to each side of it.
pub fn Relay.recenter(edit self, settings: Settings, duty: F64) {
  require not duty.is_nan()

  claim if settings.mistake() is none and settings.permits(old @levels) {
    settings.permits(@levels) and @levels.low <= @levels.high
  }

  // The center moves at most halfway to either level. That keeps the old center between the new
  // levels, so one disturbed cycle is unlikely to leave them both on the same side of the target.
  full_share = duty.clamp(0.25, 0.75)
  share = if @corrects_gently { 0.5 + (full_share - 0.5) * gentle_correction } else { full_share }

  permitted = settings.permitted_outputs

  // The levels close in as they near an end of the range, so for the same reason the center moves
  // at most a quarter of the way there. A disturbance may spoil two cycles, and after two such
  // moves the old center is still between the levels.
  old_center = weighted_mean(@levels, 0.5).clamp(permitted.low, permitted.high)
  lowest = weighted_mean(Range { low: permitted.low, high: old_center }, 0.75)
  highest = weighted_mean(Range { low: old_center, high: permitted.high }, 0.25)
  wanted = min(max(weighted_mean(@levels, share), lowest), highest)

  // Rounding could take the mean of two levels just past them, and at the largest F64, to infinity.
  center = wanted.clamp(permitted.low, permitted.high)

  // Near an end of the range both sides shrink, since cutting one short would move the center.
  step = min(settings.step, min(center - permitted.low, permitted.high - center))
  @previous = replace(edit @levels, levels_around(center, step, permitted))
  @extremes = Range {
    low: min(@extremes.low, @levels.low),
    high: max(@extremes.high, @levels.high),
  }
}

// Moves the level that's in use out to where it was in `earlier`, and says whether that's further.
// If it is, the swing has stalled. The other level stays, since its earlier value might stall the
// swing in turn.
pub fn Relay.strengthen(edit self, settings: Settings, earlier: Range) -> Bool {
  if @is_high(settings) and earlier.high > @levels.high {
    @levels.high = earlier.high
  } else if not @is_high(settings) and earlier.low < @levels.low {
    @levels.low = earlier.low
  } else {
    return false
  }

  @corrects_gently = true
  true
}

fn weighted_mean(levels: Range, share: F64) -> F64 {
  claim if levels.low.is_finite() and levels.high.is_finite() and 0.0 <= share <= 1.0 {
    not result.is_nan()
  }

  levels.high * share + levels.low * (1.0 - share)
}

fn levels_around(center: F64, step: F64, permitted: Range) -> Range {
  Range {
    low: (center - step).clamp(permitted.low, permitted.high),
    high: (center + step).clamp(permitted.low, permitted.high),
  }
}
