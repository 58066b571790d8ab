// What the caller says about its process and its limits, and the checks that this has to pass.

// Includes both of its ends.
pub data Range { low: F64, high: F64 }

// This is false for a NaN.
pub fn Range.has(self, value: F64) -> Bool { @low <= value <= @high }

// Whether the value is strictly between the ends.
pub fn Range.surrounds(self, value: F64) -> Bool { @low < value < @high }

pub fn Range.ends_at(self, value: F64) -> Bool { value == @low or value == @high }

fn Range.is_valid(self) -> Bool { @low.is_finite() and @high.is_finite() and @low < @high }

// What more output does to the reading. A heater raises it, and a cooler lowers it.
pub table Effect | sign: F64 {
  raises         | 1.0
  lowers         | -1.0
}

// An experiment, a trial and a controller all take these, and each checks every one of them. A
// controller uses `target`, `safe_readings`, `original_output`, `permitted_outputs` and `effect`, a
// trial also uses `time_limit`, and the rest are only for the experiment.
pub data Settings {
  // The reading that an experiment swings around, and that a trial or a controller first aims for.
  target: F64,
  // Any other reading ends an experiment or a trial, and stops a controller.
  safe_readings: Range,
  // The output that an experiment starts from. An experiment, a trial and a controller each give it
  // once they've ended, so it has to be safe to leave on.
  original_output: F64,
  // The output never leaves this range. A controller's can be changed while it runs.
  permitted_outputs: Range,
  // How far the two outputs start to each side of `original_output`. It doesn't limit them, since
  // corrections move both, and a stall sends one back to where it was before. They can then be more
  // than two steps apart.
  step: F64,
  // How long an experiment may take, including `noise_time`. A trial gets the same time afresh,
  // from its own first reading. A controller has no time limit.
  time_limit: Duration,
  // How long to hold the original output and measure the noise. It's held for longer if that's too
  // short for 20 readings.
  noise_time: Duration = 10s,
  effect: Effect = :raises,
  // How many consecutive cycles have to agree.
  required_cycles: Int = 3,
  // How far those cycles' periods, and their heights, may differ. 0.1 is 10% of the smallest.
  // The output can only flip at a reading, which alone makes settled heights differ by several
  // percent.
  tolerance: F64 = 0.1,
  // The reading has to pass the target by at least this much to flip the output, however little
  // noise there is. The tuner may widen that. A sensor that reads in coarse steps needs about two
  // of its steps here.
  min_hysteresis: F64 = 0.0,
  // A shorter cycle never supports gains. The readings can't show that a small, quick response has
  // a larger one on its way, so only the caller can say so.
  min_period: Duration = 0s,
}

// Each case is named after the setting that's wrong.
pub table BadSetting | requirement: Str {
  safe_readings      | "finite, with low below high"
  permitted_outputs  | "finite, with low below high"
  target             | "strictly between the ends of safe_readings"
  original_output    | "within permitted_outputs"
  step               | "finite and above 0"
  noise_time         | "0 or more"
  time_limit         | "longer than noise_time"
  required_cycles    | "2 or more"
  tolerance          | "above 0 and below 1"
  min_hysteresis     | "0 or more, and less than the distance from target to either safety limit"
  min_period         | "0 or more"
}

pub BadSetting is Shown {
  fn text(self) -> Text { "{@name} must be {@requirement}" }
}

// Each test says what's right and is then negated, so that a NaN fails it.
pub fn Settings.mistake(self) -> BadSetting? {
  if not @safe_readings.is_valid() { return :safe_readings }
  if not @permitted_outputs.is_valid() { return :permitted_outputs }
  if not @has_room_for(0.0) { return :target }
  if not @permitted_outputs.has(@original_output) { return :original_output }
  if not (@step.is_finite() and @step > 0.0) { return :step }
  if @noise_time < 0s { return :noise_time }
  if @time_limit <= @noise_time { return :time_limit }
  if @required_cycles < 2 { return :required_cycles }
  if not (0.0 < @tolerance < 1.0) { return :tolerance }
  if not (@min_hysteresis >= 0.0 and @has_room_for(@min_hysteresis)) { return :min_hysteresis }
  if @min_period < 0s { return :min_period }
  none
}

// Whether a reading can pass the target by more than `distance`, on both sides, and still be safe.
pub fn Settings.has_room_for(self, distance: F64) -> Bool {
  @safe_readings.low < @target - distance and @target + distance < @safe_readings.high
}

// Whether both of a relay's levels are permitted outputs.
pub spec fn Settings.permits(self, levels: Range) -> Bool {
  @permitted_outputs.has(levels.low) and @permitted_outputs.has(levels.high)
}
