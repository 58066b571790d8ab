// The PID formula, for readings at any spacing.

import ./gains { Gains }
import ./settings { Range }

pub type Pid {
  gains: Gains,
  starting_output: F64,
  pub readonly latest_time: Duration? = none,
  // The readings after the low-pass filter.
  filtered: F64 = 0.0,
  // `ki` times the error's integral, so it's in units of output.
  integral: F64 = 0.0,
}

pub fn Pid.new(gains: Gains, starting_output: F64) -> Pid { Pid { gains, starting_output } }

// Returns an output within `permitted`, or a NaN if the formula overflows. Each reading has to be
// later than the one before.
pub fn Pid.step(edit self, now: Duration, reading: F64, target: F64, permitted: Range) -> F64 {
  var seconds = 0.0, rate = 0.0
  if @latest_time is some(latest) {
    seconds = (now - latest).float_seconds()
    lead = reading - @filtered
    smoothing_seconds = @gains.filter_time.float_seconds() + seconds
    rate = lead / smoothing_seconds
    @filtered += lead * (seconds / smoothing_seconds)
  } else {
    @filtered = reading
  }

  @latest_time = now

  // The rate is the reading's and not the error's, so a new target doesn't kick the output.
  error = target - reading
  other_terms = @starting_output + @gains.kp * error - @gains.kd * rate
  wanted = @integral + @gains.ki * (error * seconds)
  room = Range { low: permitted.low - other_terms, high: permitted.high - other_terms }
  @integral = without_windup(@integral, wanted, room)

  // Using the integral that was kept could leave the output a rounding short of the end.
  (other_terms + wanted).clamp(permitted.low, permitted.high)
}

// Moves the integral toward `wanted`, but never further outside `room`, which is the range of
// integrals that give a permitted output.
fn without_windup(integral: F64, wanted: F64, room: Range) -> F64 {
  wanted.clamp(min(integral, room.low), max(integral, room.high))
}
