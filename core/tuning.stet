// What a successful experiment found.

import ./cycles { Cycle }

pub data Tuning {
  // The consecutive cycles that agreed, oldest first. The means below are of these.
  cycles: List<Cycle>,
  period: Duration,
  height: F64,
  // The mean output, which is roughly what holds the process at its target.
  holding_output: F64,
  // The standard deviation of the readings before the output first moved.
  noise: F64,
}

pub fn tuning_from(cycles: [Cycle], noise: F64) -> Tuning {
  require not cycles.is_empty()

  var total_time = 0s
  for cycle in cycles { total_time += cycle.period }

  Tuning {
    cycles: copy cycles,
    period: total_time / cycles.size,
    height: mean(cycles, cycle => cycle.height),
    holding_output: mean(cycles, cycle => cycle.mean_output()),
    noise,
  }
}

fn mean(cycles: [Cycle], value_of: fn(Cycle) -> F64) -> F64 {
  cycles.sum(cycle => value_of(cycle) / F64(cycles.size))
}
