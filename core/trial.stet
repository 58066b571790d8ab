// Tries gains on the caller's process, by running the controller through three legs: at the target,
// at a moved target, and back again.

import ./controller { Controller, Stop }
import ./gains { Gains }
import ./leg { Leg, LegMeter, Plan, SettledLeg }
import ./refusal { Refusal, can_control, can_try, plan_refusal }
import ./ringing { RingingMeter }
import ./settings { Settings }
import ./tuning { Tuning }

// Why a trial hasn't passed, and in which leg.
pub data TrialFailure { leg: Leg, reason: TrialReason }

pub type TrialReason =
  // The trial hasn't ended yet.
  | still_running
  | stopped(Stop)
  // The reading kept crossing the band, or the output kept going from end to end of its range.
  | ringing
  | timed_out
  // Time ran out with the output at an end of its range.
  | timed_out_at_an_end

pub TrialFailure is Shown {
  fn text(self) -> Text { "in the {@leg.name} leg, {@leg.description}, {@reason}" }
}

pub TrialReason is Shown {
  fn text(self) -> Text {
    match self {
      :still_running => "the trial is still running"
      :stopped(stop) => "{stop}"
      :ringing => "the loop was ringing: use gentler gains or tune again with a smaller step, or if noise is the cause, use a longer filter_time or a wider band"
      :timed_out => "time ran out before the reading settled: allow more time or a wider band, remove disturbances, or use gentler gains if the reading kept swinging"
      :timed_out_at_an_end => "time ran out with the output at an end of its range: check the sensor and effect, or choose a target and a move that the output can reach"
    }
  }
}

type Stage = running | passed | failed(TrialReason)

// A reading, at its time from the trial's first.
data Sample { time: Duration, reading: F64 }

// The positions of a run of samples. It leaves out `to`.
spec data Span { from: Int, to: Int }

// One trial, which starts with its first reading.
pub type Trial {
  controller: Controller,
  plan: Plan,
  stage: Stage = :running,
  // When the first reading was taken, by the caller's clock.
  started: Duration? = none,
  settled: List<SettledLeg> = [],
  // These two start afresh with each leg.
  meter: LegMeter = LegMeter.new(:first, 0s),
  ringing: RingingMeter = RingingMeter.new(),
  // Only proofs keep these: every reading that was given while it ran, and where the current
  // stretch and the one that settled each leg lie among them.
  samples: ProofOnly<List<Sample>> = proof_only([]),
  current: ProofOnly<Span> = proof_only(Span { from: 0, to: 0 }),
  spans: ProofOnly<List<Span>> = proof_only([]),
}
  claim @plan.target == @controller.settings.target
  claim @controller.settings.safe_readings.surrounds(@plan.target + @plan.move)
  claim if @is_running() { @controller.is_running() and not @ringing.is_ringing() }
  claim @settled.size == if @stage is :passed { 3 } else { Int(@meter.leg) }
  claim @controller.target
    == if @meter.leg == :second { @plan.target + @plan.move } else { @plan.target }

  claim if @is_running() { (@started is none) == (@controller.latest_time() is none) }
  claim if @is_running() { 0s <= @elapsed() < @controller.settings.time_limit }

  // Each reading that's counted is at least a microsecond after the last, so no count can overflow.
  claim if @is_running() and @meter.stretch is some(stretch) {
    @started is not none and stretch.readings <= @elapsed().micros() + 1
  }

  // The legs settle in turn, and each only after the readings stayed within its band.
  claim @spans.size == @settled.size
  claim every i, span in @spans { is_settled(@samples, span, @plan, i) }
  claim every i in 1..@spans.size { @spans[i - 1].to <= @spans[i].from }
  claim if @is_running() and @meter.stretch is some(stretch) {
    (@spans.last()?.to else 0) <= @current.from
      and 0 <= @current.from < @current.to
      and @current.to == @samples.size
      and @samples[@current.from].time == stretch.start
      and stretch.start >= 0s
      and stretch.readings <= @samples.size - @current.from
      and every i in @current.from..@samples.size {
        is_within_band(@samples[i].reading, @plan, @settled.size)
      }
  }

// The gains needn't be the tuning's own. It gives the starting output, the period and the noise.
pub fn Trial.new(settings: Settings, tuning: Tuning, gains: Gains, move: F64, band: F64) -> Trial
    fails Refusal {
  claim succeeds
    == (can_control(settings, gains, tuning.holding_output)
      and can_try(settings, tuning.noise, move, band))
  claim if succeeds {
    result.is_running()
      and result.started is none
      and result.settled.is_empty()
      and result.samples.is_empty()
      and identical(result.plan, Plan {
        target: settings.target,
        move,
        band,
        period: tuning.period,
      })
      and identical(result.controller, Controller.new(settings, gains, tuning.holding_output))
  }

  controller = Controller.new(settings, gains, tuning.holding_output)
  plan = Plan { target: settings.target, move, band, period: tuning.period }
  if plan_refusal(plan, tuning.noise, settings.safe_readings) is some(refusal) { fail refusal }
  Trial { controller, plan }
}

// Takes a reading, and returns the output to apply until the next one. `now` is the time of the
// reading, counted from any fixed moment. The call that ends the trial returns the original output,
// and so does every call after it.
pub fn Trial.update(edit self, now: Duration, reading: F64) -> F64 {
  claim never panics
  claim terminates
  claim result == @output()
  claim identical(@controller.settings, old @controller.settings) and identical(@plan, old @plan)
  claim if not (old self).is_running() { identical(self, old self) }
  claim @settled.size >= (old @settled).size
    and identical(@settled[..(old @settled).size], old @settled)

  // It runs the controller, and changes nothing in it but the target.
  spec alone = (old @controller).after(now, reading)
  claim if @is_running() {
    identical(result, alone.output()) and @controller.differs_only_in_target(alone)
  }

  spec start = old @started else now
  spec is_in_time = now - start < old @controller.settings.time_limit
  claim if (old self).is_running() {
    @started == start
      and if alone.stop_reason is some(stop) {
        @stage is :failed(:stopped(given)) and identical(given, stop)
      } else if is_in_time {
        @stage is :running | :passed | :failed(:ringing)
      } else {
        @stage is :failed(:timed_out) | :failed(:timed_out_at_an_end)
      }
  }

  claim if (old self).is_running() {
    identical(@samples, old @samples + [Sample { time: now - start, reading }])
  }

  spec limits = old @controller.settings.safe_readings
  claim if not (limits.low <= reading <= limits.high) { not @is_running() }

  if @is_running() { @follow(now, reading) }
  @output()
}

// Ends the trial if it's still running, and returns the original output.
pub fn Trial.cancel(edit self) -> F64 {
  claim not @is_running() and result == @controller.settings.original_output
  claim identical(self, Trial { ..old self, stage: @stage })
  claim if (old self).is_running() {
    @stage is :failed(:stopped(:canceled))
  } else {
    identical(self, old self)
  }

  if @is_running() { @stage = :failed(:stopped(:canceled)) }
  @output()
}

pub fn Trial.is_running(self) -> Bool { @stage is :running }

// The output that should be applied now.
pub fn Trial.output(self) -> F64 {
  spec settings = @controller.settings
  claim settings.permitted_outputs.low <= result <= settings.permitted_outputs.high
  claim result == if @is_running() { @controller.output() } else { settings.original_output }

  if @is_running() { @controller.output() } else { @controller.settings.original_output }
}

// Returns the three legs if the trial passed, or fails with the reason that it didn't.
pub fn Trial.verdict(self) -> [SettledLeg] fails TrialFailure {
  claim succeeds == (@stage is :passed)
  claim if succeeds { result.size == 3 }

  // The readings stayed within the band of each target, in turn.
  claim if succeeds {
    @spans.size == 3
      and is_settled(@samples, @spans[0], @plan, 0)
      and is_settled(@samples, @spans[1], @plan, 1)
      and is_settled(@samples, @spans[2], @plan, 2)
      and @spans[0].to <= @spans[1].from
      and @spans[1].to <= @spans[2].from
  }

  match @stage {
    :running => fail TrialFailure { leg: @meter.leg, reason: :still_running }
    :passed => @settled
    :failed(reason) => fail TrialFailure { leg: @meter.leg, reason }
  }
}

// The legs that have settled so far, in order. They can still be read after a failure.
pub fn Trial.settled_legs(self) -> [SettledLeg] { @settled }

// Gives a reading to the controller, and then to the leg's meters unless it ends the trial.
fn Trial.follow(edit self, now: Duration, reading: F64) {
  proved require @is_running()

  Settings { permitted_outputs, time_limit, .. } = @controller.settings
  started = @started else now
  @started = started
  elapsed = now - started
  is_repeat = @controller.latest_time() == now
  was_at_an_end = permitted_outputs.ends_at(@controller.output())

  @current = proof_only(
    Span {
      from: if @meter.stretch is none { @samples.size } else { @current.from },
      to: @samples.size + 1,
    }
  )
  @samples = proof_only(@samples + [Sample { time: elapsed, reading }])

  output = @controller.update(now, reading)
  if @controller.stop_reason is some(stop) {
    @stage = :failed(:stopped(stop))
  } else if elapsed >= time_limit {
    @stage = :failed(if was_at_an_end { :timed_out_at_an_end } else { :timed_out })
  } else if is_repeat {
    @meter.add_repeat(@plan, reading)
  } else {
    @ringing.add(reading, @plan.band_of(@meter.leg), output, permitted_outputs)
    if @ringing.is_ringing() {
      @stage = :failed(:ringing)
      return
    }

    @settled.push(@meter.add(@plan, elapsed, reading, output) else return)
    @spans = proof_only(@spans + [@current])
    next = @meter.leg.next() else {
      @stage = :passed
      return
    }

    prove @controller.settings.safe_readings.surrounds(@plan.target_of(next))
    @controller.set_target(@plan.target_of(next)) catch _ { panic("each leg's band is safe") }
    @meter = LegMeter.new(next, elapsed)
    @ringing = RingingMeter.new()
  }
}

// The time from the first reading to the latest, for claims.
spec fn Trial.elapsed(self) -> Duration {
  if @started is some(first) and @controller.latest_time() is some(latest) {
    latest - first
  } else {
    0s
  }
}

// Whether the span has at least 30 samples, lasts for three periods, and never leaves the band of
// the leg at `position`, which counts from 0.
spec fn is_settled(samples: [Sample], span: Span, plan: Plan, position: Int) -> Bool {
  0 <= span.from
    and span.from + 30 <= span.to <= samples.size
    and samples[span.to - 1].time.micros() - samples[span.from].time.micros()
      >= 3 * plan.period.micros()
    and every i in span.from..span.to { is_within_band(samples[i].reading, plan, position) }
}

spec fn is_within_band(reading: F64, plan: Plan, position: Int) -> Bool {
  target = if position == 1 { plan.target + plan.move } else { plan.target }
  target - plan.band <= reading <= target + plan.band
}
