// One particular oven, in degrees Celsius, which is read once a second.
import autotune { Range, Settings }
import random
import ./simulator { Simulator }

pub const oven_settings = Settings {
  target: 180.0,
  safe_readings: Range { low: 150.0, high: 200.0 },
  original_output: 50.0,
  permitted_outputs: Range { low: 0.0, high: 100.0 },
  step: 15.0,
  time_limit: 2h,
}

pub type OvenSimulator {
  element: F64,
  air: F64,
  // What a perfect sensor would read.
  pub readonly temperature: F64,
  time: Duration = 0s,
  rng: random.Rng,
}

// Starts as if `output` had been applied for a long time.
pub fn OvenSimulator.new(output: F64, seed: Int) -> OvenSimulator {
  settled = 20.0 + 3.0 * output
  OvenSimulator { element: settled, air: settled, temperature: settled, rng: random.new(seed) }
}

pub OvenSimulator is Simulator {
  fn now(self) -> Duration { @time }

  fn reading(edit self) -> F64 { @temperature + 0.05 * @rng.normal() }

  fn apply(edit self, output: F64) {
    @element += (20.0 + 3.0 * output - @element) / 40.0
    @air += (@element - @air) / 300.0
    @temperature += (@air - @temperature) / 15.0
    @time += 1s
  }
}
