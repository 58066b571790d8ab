// Why an experiment has no gains to offer, and what to try next.

import ./cycles { Obstacle }

pub type Failure =
  // The experiment hasn't ended yet.
  | still_running
  | unsafe_reading(F64)
  | clock_went_backward
  // A swing that stood clear of noise with this standard deviation would pass a safety limit.
  | too_noisy(F64)
  | canceled
  | timed_out(Obstacle)
  // The gains are too large or too small for an F64.
  | out_of_scale

pub Failure is Shown {
  fn text(self) -> Text {
    match self {
      :still_running => "the experiment is still running"
      :unsafe_reading(reading) => "the reading {reading} was outside safe_readings: check the sensor and effect, or use a smaller step"
      :clock_went_backward => "the time went backward: use a monotonic clock"
      :too_noisy(noise) =>
        "noise of {noise} leaves no room to swing within safe_readings: filter the reading"
      :out_of_scale => "the gains are too large or too small to represent: use other units"
      :canceled => "the experiment was canceled"
      :timed_out(obstacle) => "time ran out, and {obstacle.explanation}"
    }
  }
}
