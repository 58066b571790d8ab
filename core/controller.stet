// Runs PID gains within the caller's limits.
//
// As with the tuner, the caller owns the clock, the sensor and the output. It passes each reading
// to `Controller.update`, and applies the output that comes back.

import ./gains { Gains }
import ./pid { Pid }
import ./refusal { Refusal, can_control, controller_refusal }
import ./settings { Range, Settings }

// Why a controller stopped.
pub type Stop =
  | unsafe_reading(F64)
  | clock_went_backward
  | canceled
  // The formula overflowed, and gave a NaN.
  | not_a_number

pub Stop is Shown {
  fn text(self) -> Text {
    match self {
      :unsafe_reading(reading) => "the reading {reading} was outside safe_readings: check the sensor and effect, or use gentler gains or a target further from that limit"
      :clock_went_backward => "the time went backward: use a monotonic clock"
      :canceled => "it was canceled: make a new one to start again"
      :not_a_number => "the output wasn't a number: use smaller gains, or other units"
    }
  }
}

// It starts with its first reading, and has no time limit.
pub type Controller {
  // Its `permitted_outputs` is the range that's now in force.
  pub readonly settings: Settings,
  // This starts as `settings.target`.
  pub readonly target: F64,
  // This is none for as long as it runs.
  pub readonly stop_reason: Stop? = none,
  pid: Pid,
  latest_output: F64,
}
  claim @settings.mistake() is none
  claim @settings.permitted_outputs.has(@latest_output)
  claim @settings.safe_readings.low < @target < @settings.safe_readings.high

pub fn Controller.new(settings: Settings, gains: Gains, starting_output: F64) -> Controller
    fails Refusal {
  claim succeeds == can_control(settings, gains, starting_output)
  claim if succeeds {
    result.is_running()
      and identical(result.settings, settings)
      and result.target == settings.target
      and result.output() == starting_output
      and result.latest_time() is none
  }

  if controller_refusal(settings, gains, starting_output) is some(refusal) { fail refusal }
  Controller {
    settings,
    target: settings.target,
    pid: Pid.new(gains, starting_output),
    latest_output: starting_output,
  }
}

// Takes a reading, and returns the output to apply until the next one. `now` is the time of the
// reading, counted from any fixed moment. The call that stops the controller returns the original
// output, and so does every call after it.
pub fn Controller.update(edit self, now: Duration, reading: F64) -> F64 {
  claim never panics
  claim terminates
  claim result == @output()
  claim identical(@settings, old @settings) and identical(@target, old @target)
  claim if not (old self).is_running() { identical(self, old self) }

  spec limits = old @settings.safe_readings
  spec is_safe = limits.low <= reading <= limits.high
  spec latest = (old self).latest_time()
  claim if is_safe and latest == now { identical(self, old self) }
  claim if (old self).is_running() {
    if not is_safe {
      @stop_reason is some(:unsafe_reading(given)) and identical(given, reading)
    } else if now < (latest else now) {
      @stop_reason is some(:clock_went_backward)
    } else {
      @latest_time() == now and @stop_reason is none | some(:not_a_number)
    }
  }

  if @is_running() { @stop_reason = @follow(now, reading) }
  @output()
}

// The new target applies from the next reading. If it's refused, the old one stays.
pub fn Controller.set_target(edit self, target: F64) fails Refusal {
  claim succeeds == (@settings.safe_readings.low < target < @settings.safe_readings.high)
  claim identical(self, if succeeds { Controller { ..old self, target } } else { old self })

  if not @settings.safe_readings.surrounds(target) { fail :setting(:target) }
  @target = target
}

// The new range applies at once, so apply `output()` afterward. It has to include the original
// output, since that's what a stop gives. If it's refused, the old one stays.
pub fn Controller.set_permitted_outputs(edit self, range: Range) fails Refusal {
  spec before = old self
  spec low = range.low
  spec high = range.high
  claim succeeds
    == (low.is_finite()
      and high.is_finite()
      and low < high
      and low <= before.settings.original_output <= high)
  claim if fails or identical(range, before.settings.permitted_outputs) { identical(self, before) }

  // Only the range and the output change, and the output moves no further than it has to.
  claim if succeeds {
    identical(self, Controller {
      ..before,
      settings: Settings { ..before.settings, permitted_outputs: range },
      latest_output: @latest_output,
    }) and @output() == max(low, min(before.output(), high))
  }

  // Neither the output that's applied now nor the one that a stop would give is out of range.
  claim if succeeds {
    low <= @output() <= high and low <= @settings.original_output <= high
  }

  settings = Settings { ..@settings, permitted_outputs: range }
  if settings.mistake() is some(mistake) { fail :setting(mistake) }
  @settings = settings
  @latest_output = @latest_output.clamp(range.low, range.high)
}

// Stops the controller if it's still running, and returns the original output.
pub fn Controller.cancel(edit self) -> F64 {
  claim not @is_running() and result == @settings.original_output
  claim identical(@settings, old @settings)
  claim if not (old self).is_running() { identical(self, old self) }

  if @is_running() { @stop_reason = :canceled }
  @output()
}

pub fn Controller.is_running(self) -> Bool { @stop_reason is none }

// The output that should be applied now.
pub fn Controller.output(self) -> F64 {
  claim @settings.permitted_outputs.low <= result <= @settings.permitted_outputs.high
  claim if not @is_running() { result == @settings.original_output }

  if @is_running() { @latest_output } else { @settings.original_output }
}

// The time of the latest reading that was used.
internal fn Controller.latest_time(self) -> Duration? { @pid.latest_time }

// Works out the output for a reading, or returns the reason to stop.
fn Controller.follow(edit self, now: Duration, reading: F64) -> Stop? {
  if not @settings.safe_readings.has(reading) { return :unsafe_reading(reading) }
  if @pid.latest_time is some(latest) {
    if now < latest { return :clock_went_backward }

    // A coarse clock gives several readings the same time. Only the first is used.
    if now == latest { return none }
  }

  output = @pid.step(now, reading, @target, @settings.permitted_outputs)
  if output.is_nan() { return :not_a_number }
  @latest_output = output
  none
}

// The controller as `update` would leave it, for claims.
internal fn Controller.after(self, now: Duration, reading: F64) -> Controller {
  var next = copy self
  _ = next.update(now, reading)
  next
}

internal spec fn Controller.differs_only_in_target(self, other: Controller) -> Bool {
  identical(self, Controller { ..other, target: @target })
}
