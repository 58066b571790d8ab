// Values and types that the tests of several modules start from.
import ./cycles { Cycle }
import ./gains { Gains }
import ./settings { Range, Settings }
import ./tuning { Tuning }
import ./wave { Harmonic }

// Settings for tests that make up their own readings. No simulated process goes with them.
pub const for_tuner = Settings {
  target: 60.0,
  safe_readings: Range { low: 40.0, high: 80.0 },
  original_output: 40.0,
  permitted_outputs: Range { low: 0.0, high: 100.0 },
  step: 10.0,
  time_limit: 1h,
  tolerance: 0.05,
}

// For a controller or a trial. Its original output differs from the 40 that those start from.
pub const for_controller = Settings { ..for_tuner, original_output: 30.0, step: 20.0 }

pub const widest = Range { low: -F64.max_value(), high: F64.max_value() }

// A first reading's time that isn't 0, since a caller's clock may start anywhere.
pub const clock_start = -7s

// A small choice for a generated test, so that each of its values comes up often.
pub type Few = Int where 0 <= it <= 4

pub const plain_gains = Gains { kp: 2.0, ki: 0.1, kd: 0.0, filter_time: 0s }

pub const plain_tuning = Tuning {
  cautious: plain_gains,
  brisk: plain_gains,
  cycles: [],
  period: 100s,
  height: 2.0,
  holding_output: 40.0,
  noise: 0.1,
  hysteresis: 0.4,
}

pub const steady = Cycle {
  number: 2,
  start: 200s,
  period: 100s,
  high_time: 50s,
  outputs: Range { low: 30.0, high: 50.0 },
  height: 2.0,
  third_harmonic: 0.1,
  fundamental: Harmonic { sine: 2.0 },
  overtones: [Harmonic {}, Harmonic { sine: 0.1 }, Harmonic {}, Harmonic {}],
  shift: 0.0,
  readings: 100,
  changes: 50,
  finest_change: 0.01,
}
