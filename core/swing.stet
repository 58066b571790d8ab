// Drives the relay, and cuts the readings that result into cycles.

import ./cycles { Cycle }
import ./relay { Relay }
import ./settings { Settings }
import ./wave { Wave }

// A cycle that's under way. It has a `first_half` once the output has flipped back.
type OpenCycle { start: Duration, first_half: Duration? = none, wave: Wave = Wave.new() }

// Times are counted from the experiment's first reading.
pub type Swing {
  pub readonly relay: Relay,
  pub readonly noise: F64,
  // The mean reading before the output first moved.
  resting: F64,
  start: Duration,
  // This is none until the first flip, since the approach to the target isn't part of any cycle.
  open: OpenCycle? = none,
}

pub fn Swing.new(relay: Relay, noise: F64, resting: F64, start: Duration) -> Swing {
  Swing { relay, noise, resting, start }
}

// Whether the latest reading came at `time` or before.
pub spec fn Swing.has_reached(self, time: Duration) -> Bool {
  open = @open else return true
  open.start >= 0s and open.start.micros() + open.wave.length().micros() <= time.micros()
}

// Whether these are the flips of `completed` cycles, and then of the one that's under way.
pub spec fn Swing.accounts_for(self, flips: [Duration], completed: Int) -> Bool {
  open = @open else return flips.is_empty() and completed == 0
  completed >= 0
    and flips.size == 2 * completed + (if open.first_half is none { 1 } else { 2 })
    and flips[2 * completed] == open.start
}

// If the reading completes a cycle, returns that cycle with the given number.
pub fn Swing.add(
  edit self,
  settings: Settings,
  time: Duration,
  reading: F64,
  number: Int,
) -> Cycle? {
  proved require @has_reached(time - 1us) and time > 0s

  claim @has_reached(time)

  // Only a lopsided cycle that's long enough to measure, and isn't the first, moves the outputs.
  claim identical(@relay.levels, old @relay.levels)
    or (result is some(done)
      and done.number > 1
      and done.readings >= 10
      and not (0.45 <= done.duty() <= 0.55))

  has_flipped = @relay.follow(settings.target, reading)
  edit open = @open else {
    if has_flipped { @open = OpenCycle { start: time } }
    return none
  }

  age = time - open.start
  open.wave.add(age, reading - settings.target)
  if not has_flipped { return none }
  first_half = open.first_half else {
    open.first_half = age
    return none
  }

  [first, second, third, fourth, fifth] = open.wave.harmonics()
  cycle = Cycle {
    number,
    start: open.start,
    period: age,
    // The relay is now back where it was for the first half.
    high_time: if @relay.is_high(settings) { first_half } else { age - first_half },
    outputs: @relay.levels,
    height: first.height(),
    third_harmonic: third.height(),
    fundamental: first,
    overtones: [second, third, fourth, fifth],
    shift: open.wave.mean() + (settings.target - @resting),
    readings: open.wave.readings,
    changes: open.wave.changes(),
    finest_change: open.wave.finest_change,
  }

  if calls_for_correction(cycle) { @relay.recenter(settings, cycle.duty()) }
  @open = OpenCycle { start: time }
  cycle
}

// The first cycle is lopsided by how it began, and a very short one may be just a spike of noise.
fn calls_for_correction(cycle: Cycle) -> Bool {
  cycle.number > 1 and cycle.is_measurable() and cycle.is_lopsided()
}

// Whether the output has been still for the last quarter of the swing's time. Any experiment that
// succeeds has at least six half cycles, so that's longer than one of them could have been.
pub fn Swing.is_stalled(self, time: Duration) -> Bool {
  open = @open else return true
  last_flip = open.start + (open.first_half else 0s)
  time - last_flip > (time - @start) / 4
}
