// Runs PID gains within the caller's limits.
//
// As with the tuner, the caller owns the clock, the sensor and the output. It passes each reading
// to `Controller.update`, and applies the output that comes back.

import ./gains { Gains }
import ./pid { Pid }
import ./refusal { Refusal, controller_refusal }
import ./settings { Settings }

// Why a controller stopped.
pub type Stop =
  | unsafe_reading(F64)
  | clock_went_backward
  | canceled
  // The formula overflowed, and gave a NaN.
  | not_a_number

pub Stop is Shown {
  fn text(self) -> Text {
    match self {
      :unsafe_reading(reading) => "the reading {reading} was outside safe_readings: check the sensor and effect, or use gentler gains or a target further from that limit"
      :clock_went_backward => "the time went backward: use a monotonic clock"
      :canceled => "it was canceled: make a new one to start again"
      :not_a_number => "the output wasn't a number: use smaller gains, or other units"
    }
  }
}

// It starts with its first reading, and has no time limit.
pub type Controller {
  pub readonly settings: Settings,
  // This starts as `settings.target`.
  pub readonly target: F64,
  // This is none for as long as it runs.
  pub readonly stop_reason: Stop? = none,
  pid: Pid,
  latest_output: F64,
}

pub fn Controller.new(settings: Settings, gains: Gains, starting_output: F64) -> Controller
    fails Refusal {
  if controller_refusal(settings, gains, starting_output) is some(refusal) { fail refusal }
  Controller {
    settings,
    target: settings.target,
    pid: Pid.new(gains, starting_output),
    latest_output: starting_output,
  }
}

// Takes a reading, and returns the output to apply until the next one. `now` is the time of the
// reading, counted from any fixed moment. The call that stops the controller returns the original
// output, and so does every call after it.
pub fn Controller.update(edit self, now: Duration, reading: F64) -> F64 {
  if @is_running() { @stop_reason = @follow(now, reading) }
  @output()
}

// The new target applies from the next reading. If it's refused, the old one stays.
pub fn Controller.set_target(edit self, target: F64) fails Refusal {
  if not @settings.safe_readings.surrounds(target) { fail :setting(:target) }
  @target = target
}

// Stops the controller if it's still running, and returns the original output.
pub fn Controller.cancel(edit self) -> F64 {
  if @is_running() { @stop_reason = :canceled }
  @output()
}

pub fn Controller.is_running(self) -> Bool { @stop_reason is none }

// The output that should be applied now.
pub fn Controller.output(self) -> F64 {
  if @is_running() { @latest_output } else { @settings.original_output }
}

// The time of the latest reading that was used.
internal fn Controller.latest_time(self) -> Duration? { @pid.latest_time }

// Works out the output for a reading, or returns the reason to stop.
fn Controller.follow(edit self, now: Duration, reading: F64) -> Stop? {
  if not @settings.safe_readings.has(reading) { return :unsafe_reading(reading) }
  if @pid.latest_time is some(latest) {
    if now < latest { return :clock_went_backward }

    // A coarse clock gives several readings the same time. Only the first is used.
    if now == latest { return none }
  }

  output = @pid.step(now, reading, @target, @settings.permitted_outputs)
  if output.is_nan() { return :not_a_number }
  @latest_output = output
  none
}
