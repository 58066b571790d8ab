// Sensors that hide the true shape of a swing.
import ./process { Model, Sampling, experiment }

// It measures only four times in each cycle, so its rounded swing looks square.
const slowly_measured = Model { delay: 0.1, lags: [2.0, 8.0], noise: 0.001, sampling: :held(100) }

test "a sensor that seldom measures is refused, however often it's read" {
  model = Model { ..slowly_measured, sampling: each(Sampling.held(100), Sampling.bursts(100)) }
  expect experiment(model).tuning() fails :timed_out(:too_coarse)
}
