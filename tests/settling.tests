// Whether gains settle a `Chain`, by a simulation that has none of the controller's code.
import autotune { Gains, Tuning }
import ./simulators/chain { Chain, ChainSimulator, tick, tick_seconds }
import ./simulators/simulator { Simulator }

// The size of the error at each tick, for 40 periods after a sudden load.
pub fn errors_after_load(model: Chain, tuning: Tuning, gains: Gains) -> List<F64> {
  var simulator = ChainSimulator.new(Chain { ..model, noise: 0.0 }, model.rest_output)
  var errors = List<F64>()
  var integral = 0.0, filtered = 0.0
  for _ in 0..tuning.period * 40 / tick {
    error = -simulator.value
    integral += error * tick_seconds
    rate = (error - filtered) / (gains.filter_time + tick).float_seconds()
    filtered += rate * tick_seconds
    simulator.apply(
      model.rest_output + 1.0 + gains.kp * error + gains.ki * integral + gains.kd * rate
    )
    errors.push(error.abs())
  }

  errors
}

// Whether the last quarter of the errors are under 1% of the largest.
pub fn settles(errors: [F64]) -> Bool {
  peak = errors.max() else return false
  errors.last_items(errors.size / 4).all(error => error < 0.01 * peak)
}
