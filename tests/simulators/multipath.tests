// A process whose responses along one or more paths add up. A `Multipath` describes one, and a
// `MultipathSimulator` runs it.
import autotune { Controller, Gains, Range, Settings, Tuner, Tuning }
import random
import ./simulator { Simulator, run_experiment }

// A dead time, and then a chain of lags in seconds.
pub data Path {
  gain: F64 = 1.0,
  delay: Duration = 0s,
  lags: List<F64>,
  // Each lag is this many times as long while it falls.
  slower_falling: F64 = 1.0,
}

// The lag that closes this share of its distance in a second.
pub fn lag_closing(share: F64) -> F64 { -1.0 / (1.0 - share).ln() }

// It starts at rest, and its reading is 50 plus its response to `output - 50`.
pub data Multipath {
  paths: List<Path>,
  tick: Duration = 1s,
  noise: F64 = 0.0,
  // The readings at these times are 2 too high, and so is any other by this chance.
  glitches: List<Duration> = [],
  glitch_chance: F64 = 0.0,
  // The reading is a pH instead, which is in proportion only to responses up to about this size.
  ph_knee: F64? = none,
}

pub const ordinary = Multipath { paths: [Path { delay: 4s, lags: [130.0, 20.0] }] }

pub const usual = Settings {
  target: 50.0,
  safe_readings: Range { low: 0.0, high: 100.0 },
  original_output: 50.0,
  permitted_outputs: Range { low: 0.0, high: 100.0 },
  step: 20.0,
  time_limit: 2h,
}

// Each tick, it closes one of these shares of the distance to its input.
type Lag { rising: F64, falling: F64, value: F64 = 0.0 }

fn share_closed(lag: F64, tick: Duration) -> F64 { 1.0 - (-tick.float_seconds() / lag).exp() }

type Flow { gain: F64, in_transit: Deque<F64>, lags: List<Lag> }

fn Flow.new(path: Path, tick: Duration) -> Flow {
  var in_transit = Deque<F64>()
  for _ in 0..path.delay / tick { in_transit.push_back(0.0) }
  lags = path.lags.map(lag => Lag {
    rising: share_closed(lag, tick),
    falling: share_closed(lag * path.slower_falling, tick),
  })

  Flow { gain: path.gain, in_transit, lags }
}

// Runs for one tick, and returns the path's response.
fn Flow.apply(edit self, drive: F64) -> F64 {
  @in_transit.push_back(@gain * drive)
  var signal = @in_transit.pop_front() else panic("one was just pushed")
  for edit lag in @lags {
    lag.value += (signal - lag.value) * if signal > lag.value { lag.rising } else { lag.falling }
    signal = lag.value
  }

  signal
}

pub type MultipathSimulator {
  model: Multipath,
  flows: List<Flow>,
  rng: random.Rng,
  response: F64 = 0.0,
  time: Duration = 0s,
}

pub fn MultipathSimulator.new(model: Multipath, seed: Int = 1) -> MultipathSimulator {
  flows = model.paths.map(path => Flow.new(path, model.tick))
  MultipathSimulator { model, flows, rng: random.new(seed) }
}

// What a perfect sensor would read.
fn MultipathSimulator.value(self) -> F64 {
  knee = @model.ph_knee else return 50.0 + @response
  7.0 + (@response / knee).asinh() / 10.0.ln()
}

pub MultipathSimulator is Simulator {
  fn now(self) -> Duration { @time }

  fn reading(edit self) -> F64 {
    is_glitch = @model.glitches.has(@time) or @rng.chance(@model.glitch_chance)
    @value() + @model.noise * @rng.normal() + if is_glitch { 2.0 } else { 0.0 }
  }

  fn apply(edit self, output: F64) {
    var response = 0.0
    for edit flow in @flows { response += flow.apply(output - 50.0) }
    @response = response
    @time += @model.tick
  }
}

// Runs an experiment on a new simulator.
pub fn Multipath.tune(self, settings: Settings = usual, seed: Int = 1) -> Tuner {
  var simulator = MultipathSimulator.new(self, seed)
  run_experiment(edit simulator, settings)
}

// Whether a controller that starts from rest keeps a perfect sensor within 0.1 of 52, from the
// tuning's 150th period to its 200th.
fn Multipath.is_held_by(self, tuning: Tuning, gains: Gains) -> Bool {
  var simulator = MultipathSimulator.new(self)
  var controller = Controller.new(usual, gains, tuning.holding_output)
  controller.set_target(52.0)
  while simulator.now() <= tuning.period * 200 {
    if simulator.now() >= tuning.period * 150 and not simulator.value().is_near(52.0, 0.1) {
      return false
    }

    simulator.apply(controller.update(simulator.now(), simulator.value()))
  }

  true
}

pub fn Multipath.is_held_by_both(self, tuning: Tuning) -> Bool {
  @is_held_by(tuning, tuning.cautious) and @is_held_by(tuning, tuning.brisk)
}

test "an ordinary process gets gains at 279 seconds, and they hold it" {
  tuning = ordinary.tune().tuning()
  expect tuning.cycles.map(cycle => cycle.period) == [56s, 56s, 56s]
  expect tuning.cycles[2].start + 56s == 279s
  expect ordinary.is_held_by_both(tuning)
}

test "gains that are far too strong, or that leave an offset, don't count as holding" {
  tuning = ordinary.tune().tuning()
  gains = each(Gains { ..tuning.brisk, kp: 200.0 }, Gains { ..tuning.brisk, kp: 1.0, ki: 0.0 })
  expect not ordinary.is_held_by(tuning, gains)
}
