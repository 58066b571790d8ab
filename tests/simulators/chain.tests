// A process that's one chain of lags, with any kind of sensor. A `Chain` describes one, and a
// `ChainSimulator` runs it.
import autotune { Range, Settings, Tuner }
import random
import ./draws { spread_between }
import ./simulator { Simulator, run_experiment }

// How the sensor is read. The numbers are the ticks from one measurement to the next.
pub type Sampling =
  | every_tick
  // It's read at every tick, and repeats its last measurement.
  | held(Int)
  // It's read five times within one tick, and then left alone.
  | bursts(Int)

// A disturbance that acts like `amount` more output for a while.
pub data Load { amount: F64, start: Duration, length: Duration }

// A dead time and then a chain of lags, all in seconds. It rests with an output of `rest_output`
// and a reading of 0.
pub data Chain {
  delay: F64 = 0.0,
  lags: List<F64> = [],
  gain: F64 = 1.0,
  // This many seconds of the rate of change are added after the lags. If it's negative, the reading
  // first moves the wrong way, as a boiler's level does when cold water comes in.
  lead: F64 = 0.0,
  // Like a tank's level, the reading keeps moving unless the output is exactly at rest.
  integrates: Bool = false,
  rest_output: F64 = 50.0,
  // The output until just before the experiment, if it wasn't the original one.
  earlier_output: F64? = none,
  load: Load? = none,
  noise: F64 = 0.0,
  // The sensor smooths its noise over this many seconds. It then wanders, but is no smaller.
  smoothing: F64 = 0.0,
  // The sensor rounds to a multiple of this.
  sensor_step: F64? = none,
  // After that rounding, the reading is filtered over this many seconds, and then jitters.
  filter: F64 = 0.0,
  jitter: F64 = 0.0,
  sampling: Sampling = :every_tick,
  // The damping ratio of a mass on a spring after the lags, which rings at one radian a second.
  damping: F64? = none,
}

pub fn Chain.delay_ticks(self) -> Int {
  var ticks = 0
  while F64(ticks) * tick_seconds < @delay { ticks += 1 }
  ticks
}

fn Chain.load_at(self, time: Duration) -> F64 {
  load = @load else return 0.0
  if load.start <= time < load.start + load.length { load.amount } else { 0.0 }
}

// An ordinary process with a perfect sensor.
pub fn draw_chain(edit rng: random.Rng) -> Chain {
  Chain {
    delay: spread_between(edit rng, 0.05, 3.0),
    lags: [spread_between(edit rng, 0.1, 20.0), spread_between(edit rng, 0.02, 8.0)],
    integrates: rng.chance(0.25),
  }
}

pub const tick = 20ms
pub const tick_seconds = tick.float_seconds()

pub const at_rest = Settings {
  target: 0.0,
  safe_readings: Range { low: -1000.0, high: 1000.0 },
  original_output: 50.0,
  permitted_outputs: Range { low: 0.0, high: 100.0 },
  step: 10.0,
  time_limit: 20m,
}

pub type ChainSimulator {
  model: Chain,
  in_transit: Deque<F64>,
  stages: List<F64>,
  last_lagged: F64,
  position: F64,
  speed: F64 = 0.0,
  rng: random.Rng,
  // The latest reading's noise, in standard deviations.
  wander: F64? = none,
  filtered: F64? = none,
  // What a sensor that's `held` repeats.
  measured: F64 = 0.0,
  ticks: Int = 0,
  // How many readings of the current burst have been taken.
  burst_readings: Int = 0,
  // What a perfect sensor would read.
  pub readonly value: F64,
}

// Starts as if `output` had been applied for a long time. One that integrates starts at 0.
pub fn ChainSimulator.new(model: Chain, output: F64, seed: Int = 1) -> ChainSimulator {
  drive = model.gain * (output - model.rest_output)
  var in_transit = Deque<F64>()
  for _ in 0..model.delay_ticks() { in_transit.push_back(drive) }
  value = if model.integrates { 0.0 } else { drive }
  ChainSimulator {
    model,
    in_transit,
    stages: model.lags.map(_ => drive),
    last_lagged: drive,
    position: drive,
    rng: random.new(seed),
    value,
  }
}

pub ChainSimulator is Simulator {
  fn now(self) -> Duration { @ticks * tick + @burst_readings * 100us }

  fn reading(edit self) -> F64 {
    is_repeat = @model.sampling is :held(interval) and @ticks % interval != 0
    if not is_repeat { @measured = @measure() }
    @measured
  }

  fn apply(edit self, output: F64) {
    :bursts(interval) = @model.sampling else return @run_one_tick(output)
    @burst_readings = (@burst_readings + 1) % 5
    if @burst_readings == 0 {
      for _ in 0..interval { @run_one_tick(output) }
    }
  }
}

fn ChainSimulator.measure(edit self) -> F64 {
  kept = @model.smoothing / (@model.smoothing + tick_seconds)
  fresh = @rng.normal()
  wander = @wander.map(last => kept * last + (1.0 - kept * kept).sqrt() * fresh) else fresh
  @wander = wander
  noisy = @value + @model.noise * wander
  rounded = if @model.sensor_step is some(step) { (noisy / step).round() * step } else { noisy }
  behind = ((@filtered else rounded) - rounded) * @model.filter / (@model.filter + tick_seconds)
  filtered = rounded + behind
  @filtered = filtered
  if @model.jitter > 0.0 { filtered + @model.jitter * @rng.normal() } else { filtered }
}

fn ChainSimulator.run_one_tick(edit self, output: F64) {
  loaded = output + @model.load_at(@ticks * tick)
  @ticks += 1
  @in_transit.push_back(@model.gain * (loaded - @model.rest_output))
  var signal = @in_transit.pop_front() else panic("one was just pushed")
  for index, lag in @model.lags {
    @stages[index] += (signal - @stages[index]) * tick_seconds / (lag + tick_seconds)
    signal = @stages[index]
  }

  change = signal - replace(edit @last_lagged, signal)
  signal += @model.lead * change / tick_seconds

  if @model.damping is some(damping) {
    @speed += (signal - @position - 2.0 * damping * @speed) * tick_seconds
    @position += @speed * tick_seconds
    signal = @position
  }

  @value = if @model.integrates { @value + signal * tick_seconds } else { signal }
}

// Runs an experiment on a new simulator.
pub fn Chain.tune(self, settings: Settings = at_rest, seed: Int = 1) -> Tuner {
  var simulator = ChainSimulator.new(self, @earlier_output else settings.original_output, seed)
  run_experiment(edit simulator, settings)
}
