// Why an experiment has no gains to offer, and what to try next.

pub type Failure =
  // The experiment hasn't ended yet.
  | still_running
  | unsafe_reading(F64)
  | clock_went_backward
  // A swing that stood clear of noise with this standard deviation would pass a safety limit.
  | too_noisy(F64)
  | canceled
  | timed_out(Obstacle)
  // The gains are too large or too small for an F64.
  | out_of_scale

pub Failure is Shown {
  fn text(self) -> Text {
    match self {
      :still_running => "the experiment is still running"
      :unsafe_reading(reading) => "the reading {reading} was outside safe_readings: check the sensor and effect, or use a smaller step"
      :clock_went_backward => "the time went backward: use a monotonic clock"
      :too_noisy(noise) => "noise of {noise} leaves no room to swing within safe_readings: let the process settle first, or filter the reading"
      :out_of_scale => "the gains are too large or too small to represent: use other units"
      :canceled => "the experiment was canceled"
      :timed_out(obstacle) => "time ran out, and {obstacle.symptom}: {advice_for(obstacle)}"
    }
  }
}

// What an experiment was still waiting for when its time ran out. A cycle that stalled counts as
// lopsided.
pub table Obstacle | symptom: Str {
  too_few_readings | "there were too few readings to measure the noise"
  no_crossing      | "the reading wasn't crossing the target"
  too_few_cycles   | "there were too few cycles"
  below_min_period | "the cycles were shorter than min_period"
  too_fast         | "the cycles were too short to measure"
  lost_in_noise    | "the swing was too small to tell from noise"
  too_coarse       | "the swing covered too few of the sensor's steps"
  lopsided         | "the swing was still lopsided"
  two_valued       | "the reading only moved between two values"
  shape_unsettled  | "the swing's shape kept changing"
  period_unsettled | "the period hadn't settled"
  height_unsettled | "the height hadn't settled"
}

table advice_for(obstacle: Obstacle) -> Str {
  :too_few_readings => "read more often"
  :no_crossing      => "check effect, let the process settle first, or allow a larger step or more time"
  :too_few_cycles   => "allow more time"
  :below_min_period => "raise min_hysteresis, so that the swing is slower"
  :too_fast         => "read more often, or raise min_hysteresis"
  :lost_in_noise    => "use a larger step, or raise min_hysteresis"
  :too_coarse       => "set min_hysteresis to two of them, or have the sensor measure more often"
  :lopsided         => "allow more time, or choose a target that's easier to hold, or if noise may be the cause, raise min_hysteresis or step"
  :two_valued       => "set min_hysteresis to two of the sensor's steps, however small they are"
  :shape_unsettled  => "remove disturbances, or raise step or min_hysteresis"
  :period_unsettled => "remove disturbances, read more often, or raise step or tolerance"
  :height_unsettled => "remove disturbances, allow more time, or raise step or tolerance"
}
