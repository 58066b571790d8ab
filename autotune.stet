// Finds PID gains by a relay experiment. The output flips between two values whenever the reading
// crosses its target, and the swing that results shows how the process responds. A `Trial` then
// tries the gains, and a `Controller` runs them.
//
// The caller owns the clock, the sensor and the output. It passes each reading to `Tuner.update`,
// and applies the output that comes back.

pub module

// A panic in mid-swing would leave the caller's output where it was.
must not panic

import ./core/controller
import ./core/cycles
import ./core/failure
import ./core/gains
import ./core/history { History, are_steady, are_well_measured }
import ./core/leg
import ./core/noise { NoiseMeter }
import ./core/refusal
import ./core/relay { Relay, hysteresis_for, is_allowed_hysteresis }
import ./core/settings as configuration
import ./core/swing { Swing }
import ./core/trial
import ./core/tuning { tuning_from }
import ./core/wave

pub type Settings = configuration.Settings
pub type Range = configuration.Range
pub type Effect = configuration.Effect
pub type BadSetting = configuration.BadSetting
pub type Tuning = tuning.Tuning
pub type Gains = gains.Gains
pub type Cycle = cycles.Cycle
pub type Harmonic = wave.Harmonic
pub type Failure = failure.Failure
pub type Obstacle = failure.Obstacle
pub type Controller = controller.Controller
pub type Stop = controller.Stop
pub type Refusal = refusal.Refusal
pub type Trial = trial.Trial
pub type Leg = leg.Leg
pub type SettledLeg = leg.SettledLeg
pub type TrialFailure = trial.TrialFailure
pub type TrialReason = trial.TrialReason

type Stage = measuring_noise(NoiseMeter) | swinging(Swing) | tuned(Tuning) | failed(Failure)

// When the first and the latest readings were taken, by the caller's clock.
type Times { first: Duration, latest: Duration }

// One experiment, which starts with its first reading.
pub type Tuner {
  pub readonly settings: Settings,
  stage: Stage,
  times: Times? = none,
  history: History = History.new(),
  // When the output flipped, and when the two outputs changed, counted from the first reading. Only
  // proofs keep these.
  flips: ProofOnly<List<Duration>> = proof_only([]),
  moves: ProofOnly<List<Duration>> = proof_only([]),
}
  // The settings are good, and the experiment doesn't outlast its time limit.
  claim @settings.mistake() is none
  claim @elapsed() >= 0s
  claim if @is_running() and @times is some(times) {
    times.latest - times.first < @settings.time_limit
  }

  // Cycle 1 runs from the first flip to the third, cycle 2 from there to the fifth, and so on. One
  // in which the two outputs changed is marked as having stalled.
  claim @history.latest.size <= @settings.required_cycles
  claim every move in @moves { move <= @elapsed() }
  claim every cycle in @history.latest {
    cycle.lies_between(@flips)
      and cycle.period > 0s
      and cycle.start + cycle.period <= @elapsed()
      and (cycle.has_stalled or cycle.avoids(@moves))
  }

  // While the noise is measured, nothing has swung yet. Each reading that's measured is at least a
  // microsecond after the last, so neither this count nor that of the cycles can overflow.
  claim if @stage is :measuring_noise(meter) {
    @history.completed == 0
      and @flips.is_empty()
      and @moves.is_empty()
      and meter.count <= @elapsed().micros() + 1
      and (@times is not none or meter.count == 0)
  }

  // The swing keeps to the caller's limits, and goes on only while its cycles don't support gains.
  claim if @stage is :swinging(swing) {
    swing.relay.has_permitted_levels(@settings)
      and swing.has_allowed_hysteresis(@settings, @history)
      and @history.obstacle(@settings, swing.noise, swing.hysteresis_changed_at) is not none
  }

  // The swing's own records agree with the clock, the flips and the moves.
  claim if @stage is :swinging(swing) {
    @times is not none
      and swing.has_reached(@elapsed())
      and swing.hysteresis_changed_at <= @elapsed()
      and @history.completed <= @elapsed().micros()
      and swing.accounts_for(@flips, @history.completed)
      and swing.accounts_for_moves(@moves)
  }

  // Gains come from the latest cycles, and only if those support them.
  claim if @stage is :tuned(found) {
    identical(found.cycles, @history.latest)
      and are_good_evidence(found.cycles, @settings)
      and are_well_measured(found.cycles, @settings, found.noise)
      and is_allowed_hysteresis(found.hysteresis, found.noise, @settings)
      and found.follows_from_its_cycles(@settings)
      and found.is_safe_to_try(@settings)
  }

  // Noise ends the experiment only if it leaves no room to swing.
  claim if @stage is :failed(:too_noisy(noise)) { not @settings.has_room_for(4.0 * noise) }

pub fn Tuner.new(settings: Settings) -> Tuner fails BadSetting {
  claim succeeds == (settings.mistake() is none)
  claim if succeeds {
    result.is_running() and identical(result.settings, settings) and result.started() is none
  }

  if settings.mistake() is some(mistake) { fail mistake }
  Tuner { settings, stage: :measuring_noise(NoiseMeter.new()) }
}

// Takes a reading, and returns the output to apply until the next one. `now` is the time of the
// reading, counted from any fixed moment. The call that ends the experiment returns the original
// output, and so does every call after it.
pub fn Tuner.update(edit self, now: Duration, reading: F64) -> F64 {
  claim never panics
  claim terminates
  claim result == @output() and identical(@settings, old @settings)
  claim if not (old self).is_running() { identical(self, old self) }

  spec limits = old @settings.safe_readings
  spec is_safe = limits.low <= reading <= limits.high
  claim if (old self).is_running() and not is_safe { @stage is :failed(:unsafe_reading(_)) }

  spec start = (old self).started() else now
  claim if @is_running() {
    is_safe and @started() == start and @times?.latest == now and now - start < @settings.time_limit
  }

  // A safe reading that comes in time ends the experiment only by what it measures.
  spec is_in_time =
    now >= ((old @times)?.latest else now) and now - start < old @settings.time_limit
  claim if (old self).is_running() and is_safe and is_in_time {
    @is_running() or @stage is :tuned(_) | :failed(:too_noisy(_)) | :failed(:out_of_scale)
  }

  claim if is_safe and (old @times)?.latest == now { identical(self, old self) }
  claim if (old self).is_running() and is_safe and now < ((old @times)?.latest else now) {
    @stage is :failed(:clock_went_backward)
  }

  // The output flips just when a reading that's measured has passed the target. In mid-swing it
  // otherwise only moves if that flip is overdue, and then further the same way.
  spec is_measured = is_safe and is_in_time and (old @times)?.latest != now
  claim if old @stage is :swinging(before)
      and is_measured
      and before.relay.is_passed_by(@settings.target, reading) {
    @flips == old @flips + [now - start]
      and if @stage is :swinging(after) { after.relay.is_pushing_up != before.relay.is_pushing_up }
  } else {
    @flips == old @flips
      and if old @stage is :swinging(before) and @stage is :swinging(after) {
        after.relay.is_pushing_up == before.relay.is_pushing_up
          and (identical(result, (old self).output())
            or (is_measured
              and @is_overdue(now - start, 1)
              and before.relay.is_stronger(result, (old self).output(), @settings)))
      }
  }

  // `moves` has every change of the two outputs, and `extremes` never forgets one of them.
  claim if old @stage is :swinging(before) and @stage is :swinging(after) {
    (after.relay.levels == before.relay.levels or @moves == old @moves + [now - start])
      and after.relay.extremes.low <= before.relay.extremes.low
      and after.relay.extremes.high >= before.relay.extremes.high
  }

  claim @moves == old @moves or @moves == old @moves + [now - start]

  // No correction keeps the swing waiting for good. Once a flip is long overdue, the output pushes
  // as hard as any before it.
  claim if is_measured and @flips == old @flips { @pushes_hardest_if_long_overdue(now - start) }

  // The swing keeps the time of the last reading that changed the hysteresis. Gains come only from
  // cycles whose first flip was later than that, and with the hysteresis that has held since.
  claim if old @stage is :swinging(before) and @stage is :swinging(after) {
    identical(after.noise, before.noise)
      and after.hysteresis_changed_at
        == if after.relay.hysteresis == before.relay.hysteresis {
          before.hysteresis_changed_at
        } else {
          now - start
        }
  }

  // The hysteresis is never changed in place of offering gains.
  claim if old @stage is :swinging(before) and @is_running() {
    @history.obstacle(@settings, before.noise, before.hysteresis_changed_at) is not none
  }

  claim if old @stage is :swinging(before) and @stage is :tuned(found) {
    found.hysteresis == before.relay.hysteresis
      and identical(found.noise, before.noise)
      and every cycle in found.cycles { cycle.start > before.hysteresis_changed_at }
  }

  // The noise is measured for its time and 20 readings, and no longer.
  claim if old @stage is :measuring_noise(before) and is_measured {
    if now - start < @settings.noise_time or before.count + 1 < 20 {
      @stage is :measuring_noise(after) and after.count == before.count + 1
    } else {
      @stage is :swinging(_) | :failed(:too_noisy(_))
    }
  }

  // The swing starts toward the target, and one step to each side of the original output.
  claim if old @stage is :measuring_noise(_) and @stage is :swinging(swing) {
    Settings { original_output, step, permitted_outputs, .. } = @settings
    swing.relay.is_pushing_up == (reading <= @settings.target)
      and swing.relay.levels.low == max(original_output - step, permitted_outputs.low)
      and swing.relay.levels.high == min(original_output + step, permitted_outputs.high)
  }

  if @is_running() {
    match @reason_to_stop(now, reading) {
      some(reason) => @stage = :failed(reason)
      none => @measure(now, reading)
    }
  }

  @output()
}

// Ends the experiment if it's still running, and returns the original output.
pub fn Tuner.cancel(edit self) -> F64 {
  claim not @is_running() and result == @settings.original_output
  claim identical(@settings, old @settings)
  claim if not (old self).is_running() { identical(self, old self) }

  if @is_running() { @stage = :failed(:canceled) }
  @output()
}

pub fn Tuner.is_running(self) -> Bool { @stage is :measuring_noise(_) | :swinging(_) }

// The output that should be applied now.
pub fn Tuner.output(self) -> F64 {
  claim @settings.permitted_outputs.low <= result <= @settings.permitted_outputs.high
  claim if not @is_running() { result == @settings.original_output }
  claim if @stage is :swinging(swing) {
    levels = swing.relay.levels
    (for_rising, for_falling) = match @settings.effect {
      :raises => (levels.high, levels.low)
      :lowers => (levels.low, levels.high)
    }

    result == if swing.relay.is_pushing_up { for_rising } else { for_falling }
  } else {
    result == @settings.original_output
  }

  if @stage is :swinging(swing) { swing.relay.output(@settings) } else { @settings.original_output }
}

// Returns what the experiment found, or fails with the reason that there are no gains.
pub fn Tuner.tuning(self) -> Tuning fails Failure {
  claim if succeeds {
    not @is_running() and are_good_evidence(result.cycles, @settings)
  }

  claim if succeeds { are_well_measured(result.cycles, @settings, result.noise) }
  claim if succeeds {
    is_allowed_hysteresis(result.hysteresis, result.noise, @settings)
  }

  claim if succeeds {
    Settings { ..@settings, min_hysteresis: result.hysteresis }.mistake() is none
  }

  claim if succeeds {
    result.follows_from_its_cycles(@settings) and result.is_safe_to_try(@settings)
  }

  claim if succeeds {
    every cycle in result.cycles { cycle.lies_between(@flips) and cycle.avoids(@moves) }
  }

  claim succeeds == (@stage is :tuned(_))
  claim if @is_running() { fails :still_running }
  claim if @stage is :failed(reason) { fails given and identical(given, reason) }

  match @stage {
    :measuring_noise(_) | :swinging(_) => fail :still_running
    :tuned(found) => found
    :failed(reason) => fail reason
  }
}

// The latest cycles after the first, up to `required_cycles` of them, oldest first. They show an
// experiment's progress, or what it was seeing when it failed.
pub fn Tuner.latest_cycles(self) -> [Cycle] { @history.latest }

// Why the experiment can't go on after this reading, if it can't.
fn Tuner.reason_to_stop(self, now: Duration, reading: F64) -> Failure? {
  if not @settings.safe_readings.has(reading) { return :unsafe_reading(reading) }

  times = try @times
  if now < times.latest { return :clock_went_backward }
  elapsed = now - times.first
  if elapsed >= @settings.time_limit { :timed_out(@obstacle(elapsed)) } else { none }
}

// Gives a reading that's safe and in time to the current stage, which may lead to the next.
fn Tuner.measure(edit self, now: Duration, reading: F64) {
  proved require now >= (@times?.latest else now)
  proved require now - (@started() else now) < @settings.time_limit

  claim if (old self).is_running() {
    @is_running() or @stage is :tuned(_) | :failed(:too_noisy(_)) | :failed(:out_of_scale)
  }

  claim if (old @times)?.latest != now and @flips == old @flips {
    @pushes_hardest_if_long_overdue(now - ((old self).started() else now))
  }

  // A coarse clock gives several readings the same time. Only the first is measured.
  if @times?.latest == now { return }
  first = @times?.first else now
  @times = Times { first, latest: now }
  elapsed = now - first

  match edit @stage {
    :measuring_noise(meter) => {
      meter.add(elapsed, reading)
      @stage = stage_after_noise(meter, @settings, elapsed, reading) else return
    }
    :swinging(swing) => {
      spec before = swing.relay
      supports_gains = drive(edit swing, edit @history, @settings, elapsed, reading)
      @flips =
        proof_only(with_time(@flips, elapsed, before.is_passed_by(@settings.target, reading)))
      @moves = proof_only(with_time(@moves, elapsed, swing.relay.levels != before.levels))
      if supports_gains {
        @stage = stage_after_swing(@settings, swing.noise, swing.relay.hysteresis, @history.latest)
      }
    }
    :tuned(_) | :failed(_) => {}
  }
}

// This is none until the noise has been measured for long enough.
fn stage_after_noise(
  meter: NoiseMeter,
  settings: Settings,
  elapsed: Duration,
  reading: F64,
) -> Stage? {
  if elapsed < settings.noise_time { return none }
  noise = try meter.noise()
  hysteresis = hysteresis_for(settings, noise)
  if not settings.has_room_for(hysteresis) { return :failed(:too_noisy(noise)) }
  :swinging(Swing.new(Relay.new(settings, hysteresis, reading), noise, meter.mean_reading, elapsed))
}

// Takes the swing on by one reading, and says whether its cycles now support gains.
fn drive(
  edit swing: Swing,
  edit history: History,
  settings: Settings,
  elapsed: Duration,
  reading: F64,
) -> Bool {
  proved require swing.has_reached(elapsed - 1us) and elapsed > 0s
  proved require history.completed < elapsed.micros()

  cycle = swing.follow(settings, elapsed, reading, history.completed + 1) else {
    swing.rescue_if_stuck(settings, elapsed, history)
    return false
  }

  history.add(cycle, settings)
  if swing.obstacle(settings, history) is none { return true }
  swing.widen_if_shapes_keep_disagreeing(settings, elapsed, history)
  false
}

fn stage_after_swing(settings: Settings, noise: F64, hysteresis: F64, agreeing: [Cycle]) -> Stage {
  require not agreeing.is_empty()
  proved require settings.mistake() is none

  claim result is :tuned(_) | :failed(:out_of_scale)
  claim if result is :tuned(found) {
    identical(found.cycles, agreeing)
      and identical(found.noise, noise)
      and identical(found.hysteresis, hysteresis)
      and found.follows_from_its_cycles(settings)
      and found.is_safe_to_try(settings)
  }

  found = tuning_from(agreeing, noise, hysteresis, settings) catch reason { return :failed(reason) }
  :tuned(found)
}

// What an experiment that's still running is waiting for.
fn Tuner.obstacle(self, elapsed: Duration) -> Obstacle {
  :swinging(swing) = @stage else return :too_few_readings
  if swing.has_stopped(elapsed) { return :no_crossing }

  // The claims on Tuner prove that this panic is never reached.
  swing.obstacle(@settings, @history) else panic("cycles that agree end the experiment")
}

// Adds `time` to the times at which something happened, if it happened then.
spec fn with_time(times: [Duration], time: Duration, has_happened: Bool) -> [Duration] {
  if has_happened { times + [time] } else { times }
}

// The time of the first reading, for claims.
spec fn Tuner.started(self) -> Duration? { @times?.first }

// The time from the first reading to the latest, for claims.
spec fn Tuner.elapsed(self) -> Duration {
  if @times is some(times) { times.latest - times.first } else { 0s }
}

// Whether the latest flip was more than this many waits ago. A wait is three times as long as any
// of the latest cycles, or once as long as any that stalled.
spec fn Tuner.is_overdue(self, time: Duration, waits: Int) -> Bool {
  @flips.last() is some(flip) and every cycle in @history.latest {
    time - flip > (if cycle.has_stalled { cycle.period } else { cycle.period * 3 }) * waits
  }
}

// If a flip is two waits late, the output is the furthest that it has been on that side.
spec fn Tuner.pushes_hardest_if_long_overdue(self, time: Duration) -> Bool {
  if @stage is :swinging(swing) and @is_overdue(time, 2) {
    Range { low, high } = swing.relay.extremes
    @output() == if swing.relay.is_high(@settings) { high } else { low }
  } else {
    true
  }
}

// There are as many cycles as required, they're consecutive, none is the first, and they're steady.
// That means that none is lopsided or shorter than `min_period`, and that they all agree. Gains
// also need the cycles to be well measured, which is claimed apart since it depends on the noise.
pub spec fn are_good_evidence(evidence: [Cycle], settings: Settings) -> Bool {
  evidence.size == settings.required_cycles
    and (every i in 1..evidence.size { evidence[i].number == evidence[i - 1].number + 1 })
    and (every cycle in evidence { cycle.number > 1 })
    and are_steady(evidence, settings)
}
