// Drives the relay, cuts the readings that result into cycles, and adjusts the relay if those are
// lopsided, keep changing shape or stop coming.

import ./cycles { Cycle, mean }
import ./failure { Obstacle }
import ./history { History }
import ./relay { Relay, is_allowed_hysteresis }
import ./settings { Settings }
import ./wave { Wave }

// One odd cycle makes the shapes disagree for as long as it's among the latest. A brief
// disturbance, and the corrections that follow it, can spoil this many more.
const spoiled_cycles = 2

// Three times the hysteresis makes a half cycle last up to about one and a half of the old periods,
// so a widened hysteresis that isn't passed in this many is out of reach.
const periods_to_reach_hysteresis = 3

// A flip usually takes half a period. One that takes this many is overdue, and the output in use is
// then taken to be too weak.
const periods_until_overdue = 3

// A cycle that's under way. It has a `first_half` once the output has flipped back.
type OpenCycle {
  start: Duration,
  first_half: Duration? = none,
  wave: Wave = Wave.new(),
  // Whether an output was strengthened during this cycle, because its flip was overdue.
  has_stalled: Bool = false,
}

// Times are counted from the experiment's first reading.
pub type Swing {
  pub readonly relay: Relay,
  pub readonly noise: F64,
  // The mean reading before the output first moved.
  resting: F64,
  start: Duration,
  // This is none until the first flip, since the approach to the target isn't part of any cycle.
  open: OpenCycle? = none,
  // When the hysteresis last changed, or 0 if it hasn't. That reading was judged by the old one.
  pub readonly hysteresis_changed_at: Duration = 0s,
  // How many times in a row the latest cycles' shapes have disagreed, until that's enough to widen.
  disagreements: Int = 0,
}

pub fn Swing.new(relay: Relay, noise: F64, resting: F64, start: Duration) -> Swing {
  Swing { relay, noise, resting, start }
}

// Whether the latest reading came at `time` or before.
pub spec fn Swing.has_reached(self, time: Duration) -> Bool {
  open = @open else return true
  open.start >= 0s and open.start.micros() + open.wave.length().micros() <= time.micros()
}

// Whether these are the flips of `completed` cycles, and then of the one that's under way.
pub spec fn Swing.accounts_for(self, flips: [Duration], completed: Int) -> Bool {
  open = @open else return flips.is_empty() and completed == 0
  completed >= 0
    and flips.size == 2 * completed + (if open.first_half is none { 1 } else { 2 })
    and flips[2 * completed] == open.start
    and flips.last() == @last_flip()
}

// Whether the cycle that's under way is marked, if the two outputs have changed since it began.
pub spec fn Swing.accounts_for_moves(self, moves: [Duration]) -> Bool {
  open = @open else return moves.is_empty()
  open.has_stalled or every move in moves { move <= open.start }
}

// Whether the hysteresis is within its limits, and stayed as it started at least until the earliest
// cycles had been refused.
pub spec fn Swing.has_allowed_hysteresis(self, settings: Settings, history: History) -> Bool {
  is_allowed_hysteresis(@relay.hysteresis, @noise, settings)
    and if @hysteresis_changed_at == 0s {
      @relay.hysteresis == max(4.0 * @noise, settings.min_hysteresis)
    } else {
      history.latest.size >= settings.required_cycles
    }
}

// Takes a reading, which may flip the relay. If that ends a cycle, corrects the outputs by it, and
// returns it with the given number.
pub fn Swing.follow(
  edit self,
  settings: Settings,
  time: Duration,
  reading: F64,
  number: Int,
) -> Cycle? {
  proved require @has_reached(time - 1us) and time > 0s

  claim @has_reached(time)
  claim identical(@relay.hysteresis, old @relay.hysteresis)

  // Only a cycle that stalled moves the outputs, or a lopsided one that's long enough to measure,
  // isn't the first, and had one hysteresis throughout.
  claim identical(@relay.levels, old @relay.levels)
    or (result is some(stalled) and stalled.has_stalled)
    or (result is some(done)
      and done.number > 1
      and done.start > @hysteresis_changed_at
      and done.readings >= 10
      and not (0.45 <= done.duty() <= 0.55))

  if edit @open is some(open) { open.wave.add(time - open.start, reading - settings.target) }
  has_flipped = @relay.follow(settings.target, reading)
  if not has_flipped { return none }
  cycle = try @record_flip(settings, time, number)
  @correct_outputs(settings, cycle)
  cycle
}

// The first flip starts a cycle. After that, every second one ends a cycle and starts the next.
fn Swing.record_flip(edit self, settings: Settings, time: Duration, number: Int) -> Cycle? {
  edit open = @open else {
    @open = OpenCycle { start: time }
    return none
  }

  first_half = open.first_half else {
    open.first_half = time - open.start
    return none
  }

  period = time - open.start

  // The relay is now back where it was for the first half.
  high_time = if @relay.is_high(settings) { first_half } else { period - first_half }
  [first, second, third, fourth, fifth] = open.wave.harmonics()
  cycle = Cycle {
    number,
    start: open.start,
    period,
    high_time,
    outputs: @relay.levels,
    height: first.height(),
    third_harmonic: third.height(),
    fundamental: first,
    overtones: [second, third, fourth, fifth],
    shift: open.wave.mean() + (settings.target - @resting),
    readings: open.wave.readings,
    changes: open.wave.changes(),
    finest_change: open.wave.finest_change,
    has_stalled: open.has_stalled,
  }

  @open = OpenCycle { start: time }
  cycle
}

fn Swing.correct_outputs(edit self, settings: Settings, cycle: Cycle) {
  if cycle.has_stalled {
    // Its duty only shows how long the tuner waited. Closing the gap between the outputs again
    // leaves them halfway back to the earlier ones.
    @relay.recenter(settings, 0.5)
  } else if @calls_for_correction(cycle) {
    @relay.recenter(settings, cycle.duty())
  }
}

// The first cycle is lopsided by how it began, and so is one in which the hysteresis changed. A
// very short one may be just a spike of noise.
fn Swing.calls_for_correction(self, cycle: Cycle) -> Bool {
  cycle.number > 1
    and cycle.start > @hysteresis_changed_at
    and cycle.is_measurable()
    and cycle.is_lopsided()
}

// What keeps the latest cycles from supporting gains, or none if they do.
pub fn Swing.obstacle(self, settings: Settings, history: History) -> Obstacle? {
  history.obstacle(settings, @noise, @hysteresis_changed_at)
}

// Call this as each cycle ends. Noise that wanders bends a larger swing less. It makes cycles
// lopsided too, so this goes by their shapes, whether or not they're lopsided.
pub fn Swing.widen_if_shapes_keep_disagreeing(
  edit self,
  settings: Settings,
  time: Duration,
  history: History,
) {
  claim if settings.mistake() is none
      and is_allowed_hysteresis(old @relay.hysteresis, @noise, settings) {
    is_allowed_hysteresis(@relay.hysteresis, @noise, settings)
  }

  claim identical(@relay.levels, old @relay.levels)

  if not history.has_unlike_shapes(settings, @noise, @hysteresis_changed_at) {
    @disagreements = 0
  } else if @disagreements < history.latest.size + spoiled_cycles {
    @disagreements += 1
  } else if @relay.widen(settings, mean(history.latest, cycle => cycle.height)) {
    @hysteresis_changed_at = time
  }
}

// Call this for each reading that doesn't end a cycle.
pub fn Swing.rescue_if_stuck(edit self, settings: Settings, time: Duration, history: History) {
  @narrow_if_out_of_reach(settings, time, history)
  @strengthen_if_overdue(settings, time, history)
}

// The two outputs may not carry the reading as far as a widened hysteresis, and the swing would
// then never flip again.
fn Swing.narrow_if_out_of_reach(edit self, settings: Settings, time: Duration, history: History) {
  claim if settings.mistake() is none
      and is_allowed_hysteresis(old @relay.hysteresis, @noise, settings) {
    is_allowed_hysteresis(@relay.hysteresis, @noise, settings)
  }

  claim identical(@relay.levels, old @relay.levels)

  if not @relay.is_widened(settings, @noise) { return }
  still = time - (@last_flip() else return)
  if history.latest.all(cycle => still > cycle.period * periods_to_reach_hysteresis) {
    @relay.narrow(settings, @noise)
    @hysteresis_changed_at = time
  }
}

// A correction may leave an output too weak to carry the reading past the target, and there would
// then be no more cycles to correct it by. So that output goes back to what it was before, and if
// that isn't enough, as far as it has ever been. Doing that at once would undo all of a cold
// start's corrections.
fn Swing.strengthen_if_overdue(edit self, settings: Settings, time: Duration, history: History) {
  still = time - (@last_flip() else return)
  if not history.latest.all(cycle => still > overdue_after(cycle)) { return }
  is_long_overdue = history.latest.all(cycle => still > overdue_after(cycle) * 2)
  earlier = if is_long_overdue { @relay.extremes } else { @relay.previous }
  if edit @open is some(open) and @relay.strengthen(settings, earlier) { open.has_stalled = true }
}

// How long a flip may take before it's overdue, going by this cycle. One that stalled has such a
// wait in it already, and tripling that with each stall would soon outlast any time limit.
fn overdue_after(cycle: Cycle) -> Duration {
  if cycle.has_stalled { cycle.period } else { cycle.period * periods_until_overdue }
}

// Whether the output hasn't flipped for the last quarter of the swing's time. Any experiment that
// succeeds has at least six half cycles, so that's longer than one of them could have been.
pub fn Swing.has_stopped(self, time: Duration) -> Bool {
  last_flip = @last_flip() else return true
  time - last_flip > (time - @start) / 4
}

fn Swing.last_flip(self) -> Duration? { @open.map(open => open.start + (open.first_half else 0s)) }
