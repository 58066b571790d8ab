// Why an experiment has no gains to offer, and what to try next.

pub type Failure =
  // The experiment hasn't ended yet.
  | still_running
  | unsafe_reading(F64)
  | clock_went_backward
  | canceled
  | timed_out

pub Failure is Shown {
  fn text(self) -> Text {
    match self {
      :still_running => "the experiment is still running"
      :unsafe_reading(reading) => "the reading {reading} was outside safe_readings: check the sensor and effect, or use a smaller step"
      :clock_went_backward => "the time went backward: use a monotonic clock"
      :canceled => "the experiment was canceled"
      :timed_out => "time ran out"
    }
  }
}
