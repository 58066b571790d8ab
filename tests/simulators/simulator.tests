// What the simulators have in common, and the loops that run the package on any of them. They
// share no code with the package.
//
// Which one a new test should use:
// - `Chain`, in chain.tests, unless it can't do the job. It has the most kinds of sensor, and it's
//   the only one whose peak sensitivity can be worked out. It ticks every 20 ms, and rests at 0.
// - `Multipath`, in multipath.tests, for several paths, unequal rising and falling, a curved
//   reading or glitches. It rests at 50, and its lags are exact, as those in tickets' cases are.
// - `OvenSimulator`, in oven.tests, only for what README.md says of the oven.
//
// Many tests were found with a certain seed, so a change to a simulator has to leave its arithmetic
// and the order of its random draws as they are.
import autotune { Gains, Settings, Trial, Tuner, Tuning }

// A process and its sensor. Call `reading` and `apply` in turn.
pub trait Simulator {
  // The time of the next reading, counted from 0.
  now(self) -> Duration
  reading(edit self) -> F64

  // Runs until the next reading is due.
  apply(edit self, output: F64)
}

// Runs an experiment to its end, on a simulator that has just started.
pub fn run_experiment(edit simulator: any Simulator, settings: Settings) -> Tuner {
  var tuner = Tuner.new(settings)
  while tuner.is_running() {
    simulator.apply(checked_update(edit tuner, simulator.now(), simulator.reading()))
  }

  // It has ended for good.
  expect tuner.update(simulator.now(), settings.target) == settings.original_output
  tuner
}

// For a test that needs a loop of its own. The experiment's first reading has to be at 0.
pub fn checked_update(edit tuner: Tuner, now: Duration, reading: F64) -> F64 {
  output = tuner.update(now, reading)
  expect output == tuner.output() and is_allowed(output, tuner.settings, tuner.is_running(), now)
  output
}

// Runs a trial to its end, from wherever the simulator is.
pub fn run_trial(
  edit simulator: any Simulator,
  settings: Settings,
  tuning: Tuning,
  gains: Gains,
  move: F64,
  band: F64,
) -> Trial {
  var trial = Trial.new(settings, tuning, gains, move, band)
  start = simulator.now()
  while trial.is_running() {
    now = simulator.now()
    output = trial.update(now, simulator.reading())
    expect output == trial.output()
    expect is_allowed(output, settings, trial.is_running(), now - start)
    simulator.apply(output)
  }

  trial
}

// Every output is permitted, nothing runs past its time limit, and the last output is the original.
fn is_allowed(output: F64, settings: Settings, is_running: Bool, elapsed: Duration) -> Bool {
  settings.permitted_outputs.low <= output <= settings.permitted_outputs.high
    and if is_running { elapsed < settings.time_limit } else { output == settings.original_output }
}
