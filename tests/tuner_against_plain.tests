// Gives the tuner drawn readings, and checks all that it says against what its caller saw. The
// answers are worked out plainly from README.md and NOTES.md, with none of the package's code.
import autotune { Cycle, Effect, Range, Settings, Tuner }
import math { tau }
import random
import /core/samples { Few, clock_start }

type LegLength = Int where 1 <= it <= 14
type Peak = Int where 0 <= it <= 6

// The readings go round these legs again and again, on alternate sides of the target.
type Legs = List<(LegLength, Peak)> where 1 <= it.size <= 6

data Script {
  legs: Legs,
  effect: Effect,
  has_little_room: Bool,
  // Whether readings come unevenly, and sometimes twice at one time.
  is_uneven: Bool,
  jitter: Few,
  min_hysteresis: Few,
  extra_cycles: Few,
  noise_seconds: Few,
  // The sensor goes quiet for this many tenths of the time limit, at its end.
  quiet_tenths: Few,
  seed: u16,
}

fn Script.settings(self) -> Settings {
  Settings {
    target: 60.0,
    safe_readings: Range { low: 40.0, high: 80.0 },
    original_output: 40.0,
    permitted_outputs: if @has_little_room {
      Range { low: 33.0, high: 52.0 }
    } else {
      Range { low: 0.0, high: 100.0 }
    },
    step: 10.0,
    time_limit: 30s,
    noise_time: @noise_seconds * 1s,
    effect: @effect,
    required_cycles: 2 + @extra_cycles,
    tolerance: 0.3,
    min_hysteresis: 0.3 * F64(@min_hysteresis),
  }
}

// The time is counted from the first reading.
data Sample { time: Duration, reading: F64, output: F64 }

type Record {
  tuner: Tuner,
  // The first reading at each time, apart from the one that found the time was up.
  samples: List<Sample> = [],
  // Every cycle that `latest_cycles` ever showed.
  shown: List<Cycle> = [],
}

fn Record.feed(edit self, time: Duration, reading: F64) {
  if not @tuner.is_running() { return }
  output = @tuner.update(clock_start + time, reading)
  if @samples.last() is some(last) and last.time == time {
    expect output == last.output
  } else {
    @samples.push(Sample { time, reading, output })
  }

  latest = @tuner.latest_cycles()
  if latest.last() is some(cycle) and @shown.last() != cycle { @shown.push(cycle) }
  expect latest == @shown.last_items(@tuner.settings.required_cycles)
}

fn play(script: Script) -> Record {
  settings = script.settings()
  var record = Record { tuner: Tuner.new(settings) }, rng = random.new(script.seed)
  var time = 0s, side = 1.0
  until = settings.time_limit * (10 - script.quiet_tenths) / 10
  while time < until {
    for (length, peak) in script.legs {
      side = -side
      for position in 0..length {
        is_swinging = record.tuner.output() != settings.original_output
        share = if is_swinging {
          1.0 - (F64(2 * position + 1) / F64(length) - 1.0).abs()
        } else {
          0.0
        }

        jitter = 0.1 * F64(script.jitter) * (rng.float() - 0.5)
        if time < until {
          record.feed(time, settings.target + side * F64(peak) * share + jitter)
        }

        time += if script.is_uneven { rng.between(0, 5) * 20ms } else { 60ms }
      }
    }
  }

  expect record.tuner.update(clock_start + settings.time_limit, 60.0) == settings.original_output
  record
}

fn Record.is_tuned(self) -> Bool {
  _ = @tuner.tuning() catch _ { return false }
  true
}

// The position of the sample at which the output first moved.
fn Record.swing_start(self) -> Int {
  @samples.find_where(sample => sample.output != @tuner.settings.original_output)
    else panic("the output never moved")
}

// The positions of the samples at which it moved after that, the other way from its last move.
fn Record.flips(self) -> List<Int> {
  var flips = List<Int>()
  var is_high = @samples[@swing_start()].output > @tuner.settings.original_output
  for at in @swing_start() + 1..@samples.size {
    // The flip that brings gains gives the original output, which may be where it already was.
    is_final = at == @samples.size - 1 and @is_tuned()
    move = @samples[at].output - @samples[at - 1].output
    if is_final or (move != 0.0 and (move > 0.0) != is_high) {
      flips.push(at)
      is_high = not is_high
    }
  }

  flips
}

// The scatter around a straight line, of the readings up to the output's first move.
fn Record.noise(self) -> F64 {
  points =
    @samples[..@swing_start() + 1].map(sample => (sample.time.float_seconds(), sample.reading))
  count = F64(points.size)
  mean_x = points.sum(point => point.0) / count
  mean_y = points.sum(point => point.1) / count
  slope = points.sum(((x, y)) => (x - mean_x) * (y - mean_y))
    / points.sum(point => (point.0 - mean_x).powi(2))
  (points.sum(((x, y)) => (y - mean_y - slope * (x - mean_x)).powi(2)) / (count - 2.0)).sqrt()
}

// Whether the cycles all count, and their shapes scatter by more than is allowed.
fn differ_in_shape(cycles: [Cycle], noise: F64) -> Bool {
  for cycle in cycles {
    if cycle.readings < 10 or cycle.changes < 8 { return false }
    if cycle.height <= 4.0 * noise or cycle.height < 3.0 * cycle.finest_change { return false }
  }

  // A variance is half the mean square of the differences between pairs.
  var squares = List<F64>()
  for at, one in cycles {
    for other in cycles[..at] {
      for index in 0..4 {
        squares.push((one.overtones[index] - other.overtones[index]).height().powi(2))
      }
    }
  }

  scatter = (mean(squares) / 2.0).sqrt()
  share = if cycles.size == 2 { 0.025 } else { 0.04 }
  scatter > share * mean(cycles.map(cycle => cycle.height))
    and scatter > 6.0 * noise / mean(cycles.map(cycle => F64(cycle.readings))).sqrt()
}

fn mean(values: [F64]) -> F64 { values.sum() / F64(values.size) }

// A hysteresis, which applies to the readings after `time`.
data Change { time: Duration, hysteresis: F64 }

// The hysteresis that the swing should have started with, and each change that it should have had.
fn Record.changes(self) -> List<Change> {
  required = @tuner.settings.required_cycles
  noise = @noise()
  flips = @flips()
  first = max(4.0 * noise, @tuner.settings.min_hysteresis)
  var changes: List<Change> = [Change { time: 0s, hysteresis: first }]
  var ended = 0, disagreements = 0, last_flip = 0s
  for at in @swing_start() + 1..@samples.size {
    time = @samples[at].time
    current = changes[changes.size - 1]
    if flips.has(at) { last_flip = time }
    ends_a_cycle = @shown.get(ended) is some(cycle) and cycle.start + cycle.period == time
    if ends_a_cycle { ended += 1 }
    latest = @shown[..ended].last_items(required)

    if ends_a_cycle {
      can_judge = latest.size == required and latest[0].start > current.time
      disagreements = if can_judge and differ_in_shape(latest, noise) {
        disagreements + 1
      } else {
        0
      }

      // The safety limits are 20 from the target.
      height = mean(latest.map(cycle => cycle.height))
      wider = min(max(3.0 * current.hysteresis, height / 4.0), 5.0)
      if disagreements >= required + 3 and wider > current.hysteresis {
        changes.push(Change { time, hysteresis: wider })
      }
    } else if current.hysteresis > first {
      longest = latest.map(cycle => cycle.period).max() else panic("it was widened after a cycle")
      if time - last_flip > longest * 3 { changes.push(Change { time, hysteresis: first }) }
    }
  }

  changes
}

test "the noise is measured for its time and 20 readings, and each flip clears the hysteresis" (
  script: Script,
) {
  settings = script.settings()
  record = play(script)
  start = record.swing_start()
  expect start == max(19, record.samples.count(sample => sample.time < settings.noise_time))
  changes = record.changes()
  if record.is_tuned() {
    tuning = record.tuner.tuning()
    expect tuning.noise.is_near(record.noise(), 1e-9)
    expect tuning.hysteresis.is_near(changes[changes.size - 1].hysteresis, 1e-9)
    expect changes.all(change => change.time < tuning.cycles[0].start)
  }

  flips = record.flips()
  var direction = if record.samples[start].reading <= 60.0 { 1.0 } else { -1.0 }
  expect (record.samples[start].output - 40.0).sign() == direction * settings.effect.sign
  for at in start + 1..record.samples.size {
    Sample { time, reading, .. } = record.samples[at]
    hysteresis = changes.last_where(change => change.time < time)?.hysteresis else panic("none yet")
    is_past = if direction > 0.0 {
      reading > 60.0 + hysteresis
    } else {
      reading < 60.0 - hysteresis
    }

    expect flips.has(at) == is_past
    if is_past { direction = -direction }
  }
}

// The height of a harmonic of the readings after the first, which each stand for the time since the
// one before.
fn height_of(samples: [Sample], harmonic: Int) -> F64 {
  period = (samples[samples.size - 1].time - samples[0].time).float_seconds()
  angles = samples.map(
    sample => tau * F64(harmonic) * (sample.time - samples[0].time).float_seconds() / period
  )

  var sine = 0.0, cosine = 0.0
  for at in 1..samples.size {
    sine += (samples[at].reading - 60.0) * (angles[at - 1].cos() - angles[at].cos())
    cosine += (samples[at].reading - 60.0) * (angles[at].sin() - angles[at - 1].sin())
  }

  4.0 * sine.hypot(cosine) / (tau * F64(harmonic))
}

test "the cycles are those between the flips that the caller saw, after the first" (
  script: Script,
) {
  record = play(script)
  flips = record.flips()
  expect record.shown.size == max((flips.size - 1) / 2 - 1, 0)
  for index, cycle in record.shown {
    samples = record.samples[flips[2 * index + 2]..flips[2 * index + 4] + 1]
    first = samples[0]
    middle = record.samples[flips[2 * index + 3]]
    end = samples[samples.size - 1]

    expect cycle.number == index + 2
    expect cycle.start == first.time and cycle.period == end.time - first.time
    expect cycle.high_time
      == if first.output > middle.output {
        middle.time - first.time
      } else {
        end.time - middle.time
      }

    outputs = samples[..samples.size - 1].map(sample => sample.output)
    expect cycle.outputs.low == outputs.min() and cycle.outputs.high == outputs.max()
    expect cycle.has_stalled
      == outputs.any(output => output != first.output and output != middle.output)
    expect cycle.readings == samples.size - 1

    changes = List.filled_by(
      samples.size - 2,
      at => (samples[at + 2].reading - samples[at + 1].reading).abs(),
    )
    expect cycle.finest_change.is_near(changes.filter(change => change > 0.0).min() else 0.0, 1e-9)

    area = List
      .filled_by(
        samples.size - 1,
        at => samples[at + 1].reading * (samples[at + 1].time - samples[at].time).float_seconds(),
      )
      .sum()
    resting = record.samples[..record.swing_start() + 1].map(sample => sample.reading)
    shift = area / cycle.period.float_seconds() - resting.sum() / F64(resting.size)
    expect cycle.shift.is_near(shift, 1e-9)

    // In a long cycle, the tuner merges neighboring readings to save memory.
    error = if cycle.period < 5s { 1e-9 } else { 0.01 }
    expect cycle.height.is_near(height_of(samples, 1), error)
    expect cycle.third_harmonic.is_near(height_of(samples, 3), error)
    expect cycle.fundamental.height() == cycle.height
    for at, overtone in cycle.overtones {
      expect overtone.height().is_near(height_of(samples, at + 2), error)
    }
  }

  if record.is_tuned() {
    expect record.tuner.tuning().cycles == record.shown.last_items(2 + script.extra_cycles)
    expect not record.tuner.tuning().cycles.any(cycle => cycle.has_stalled)
    expect flips.size % 2 == 1
  }
}

fn calls_for_correction(cycle: Cycle) -> Bool {
  is_lopsided =
    cycle.high_time * 100 < cycle.period * 45 or cycle.high_time * 100 > cycle.period * 55
  is_lopsided and cycle.readings >= 10
}

// The outputs that should follow a cycle, if they're moved by this share of a full correction.
fn outputs_after(cycle: Cycle, share: F64, permitted: Range) -> Range {
  Range { low, high } = cycle.outputs
  gap = high - low
  mean = low + gap * cycle.high_time.float_seconds() / cycle.period.float_seconds()
  middle = low + gap / 2.0
  center = (middle + share * (mean - middle).clamp(-gap / 4.0, gap / 4.0)).clamp(
    middle - (middle - permitted.low) / 4.0,
    middle + (permitted.high - middle) / 4.0,
  )
  reach = min(10.0, min(center - permitted.low, permitted.high - center))
  Range { low: center - reach, high: center + reach }
}

// The earlier pairs of outputs that a swing may go back to, once it has been still for this long.
fn pairs_to_restore(earlier: [Range], latest: [Cycle], still: Duration) -> [Range] {
  wait = latest.map(cycle => cycle.period * if cycle.has_stalled { 1 } else { 3 }).max() else 0s
  if still > wait * 2 {
    earlier
  } else {
    earlier.last_items(if still > wait { 1 } else { 0 })
  }
}

test "the outputs move only to correct a lopsided cycle, or to get over a stall" (script: Script) {
  Settings { permitted_outputs, required_cycles, .. } = script.settings()
  record = play(script)
  changes = record.changes()
  flips = record.flips()
  start = record.swing_start()
  var expected = Range { low: max(30.0, permitted_outputs.low), high: 50.0 }
  var earlier = List<Range>(), share = 1.0, ended = 0, last_flip = 0s
  var is_high = record.samples[start].output > 40.0
  for at in start..record.samples.size - if record.is_tuned() { 1 } else { 0 } {
    Sample { time, output, .. } = record.samples[at]
    if flips.has(at) {
      is_high = not is_high
      last_flip = time
    }

    if record.shown.get(ended) is some(cycle) and cycle.start + cycle.period == time {
      ended += 1
      if cycle.has_stalled {
        earlier.push(replace(edit expected, outputs_after(cycle, 0.0, permitted_outputs)))
        share = 0.25
      } else if calls_for_correction(cycle)
          and not changes.any(change => cycle.start <= change.time < time) {
        earlier.push(replace(edit expected, outputs_after(cycle, share, permitted_outputs)))
      }
    }

    latest = record.shown[..ended].last_items(required_cycles)
    for pair in pairs_to_restore(earlier, latest, time - last_flip) {
      if is_high { expected.high = max(expected.high, pair.high) }
      if not is_high { expected.low = min(expected.low, pair.low) }
    }

    expect output.is_near(if is_high { expected.high } else { expected.low }, 1e-9)
  }
}

test "a swing is called stopped only if it was still for the last quarter of its time" (
  script: Script,
) {
  record = play(script)
  if record.is_tuned() { return }
  start = record.samples[record.swing_start()].time
  last_move = record.flips().last().map(at => record.samples[at].time) else start
  if (30s - last_move) * 4 > 30s - start {
    expect record.tuner.tuning() fails :timed_out(:no_crossing)
  } else {
    expect record.tuner.tuning() fails :timed_out(obstacle) and obstacle != :no_crossing
  }
}
