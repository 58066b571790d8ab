import ./samples { for_controller, plain_gains, plain_tuning }
import ./settings { Range }

fn planned(move: F64 = 5.0, band: F64 = 0.5, gains: Gains = plain_gains) -> Trial {
  Trial.new(for_controller, plain_tuning, gains, move, band)
}

// Gives a reading each second from 0 s until the trial ends, and returns the time at which it did.
fn ends_at(edit trial: Trial, reading_at: fn(Int) -> F64) -> Duration {
  var second = 0
  loop {
    output = trial.update(second * 1s, reading_at(second))
    if not trial.is_running() {
      expect output == 30.0 and trial.update(second * 1s + 1s, 60.0) == 30.0
      return second * 1s
    }

    second += 1
  }
}

test "readings that follow the targets pass" {
  move = each(5.0, -5.0)
  var trial = planned(move)
  expect trial.output() == 40.0
  expect trial.verdict() fails TrialFailure { leg: :first, reason: :still_running }
  expect ends_at(edit trial, second => if 301 <= second <= 601 { 60.0 + move } else { 60.0 })
    == 902s

  legs = trial.verdict()
  expect legs.map(it => it.leg) == [Leg.first, Leg.second, Leg.third]
  expect legs.map(it => it.target) == [60.0, 60.0 + move, 60.0]
  expect legs.map(it => it.settling_time) == [0s, 1s, 1s]
  expect legs[0].overshoot is none and legs[1].overshoot == 0.0 and legs[2].overshoot == 0.0
  expect legs.all(it => [it.lowest_output, it.highest_output, it.mean_output] == [40.0; 3])
  expect trial.cancel() == 30.0 and trial.update(2h, 99.0) == 30.0 and trial.verdict().size == 3
}

test "one reading outside the band starts the stretch again" {
  var trial = planned()
  end = ends_at(edit trial, second => match second {
    400 => 65.6
    301..=701 => 65.0
    else => 60.0
  })

  moved = trial.verdict()[1]
  expect end == 1002s and moved.settling_time == 101s
  expect moved.overshoot is some(overshoot) and overshoot.is_near(0.6, 1e-12)
}

test "a stray reading at a repeated time starts the stretch again, but isn't an overshoot" {
  settings = Settings {
    ..for_controller,
    target: 50.0,
    safe_readings: Range { low: 0.0, high: 100.0 },
    original_output: 50.0,
    time_limit: 2h,
  }

  tuning = Tuning { ..plain_tuning, period: 10s, holding_output: 50.0, noise: 0.0 }
  var trial = Trial.new(settings, tuning, plain_gains, move: 5.0, band: 0.5)
  for second in 0..=97 {
    expect trial.is_running()
    _ = trial.update(second * 1s, if trial.settled_legs().size == 1 { 55.0 } else { 50.0 })
    if second == 35 { _ = trial.update(35s, 70.0) }
  }

  moved = trial.verdict()[1]
  expect moved.settling_time == 6s and moved.overshoot == 0.0
}

test "a reading that never moves times out with the output at an end, and one leg can be read" {
  var trial = planned(each(5.0, -5.0))
  expect ends_at(edit trial, _ => 60.0) == 3600s
  expect trial.verdict() fails TrialFailure { leg: :second, reason: :timed_out_at_an_end }
  expect trial.settled_legs().map(it => it.leg) == [Leg.first]
}

test "the time limit counts from the first reading" {
  var trial = planned()
  start = each(-5h, 0s, 500_000h)
  _ = trial.update(start, 60.0)
  _ = trial.update(start + 1h - 1us, 60.0)
  expect trial.is_running()

  // This reading would have taken the output to an end, but it's never applied.
  expect trial.update(start + 1h, 80.0) == 30.0
  expect trial.verdict() fails TrialFailure { leg: :first, reason: :timed_out }
}

test "a reading at the time limit is too late to pass" {
  var trial =
    Trial.new(Settings { ..for_controller, time_limit: 902s }, plain_tuning, plain_gains, 5.0, 0.5)
  expect ends_at(edit trial, second => if 301 <= second <= 601 { 65.0 } else { 60.0 }) == 902s
  expect trial.verdict() fails TrialFailure { leg: :third, reason: :timed_out }
}

test "whatever stops the controller ends the trial" {
  var trial = planned(gains: Gains { ..plain_gains, kp: F64.max_value(), kd: F64.max_value() })
  for second in 0..=300 { _ = trial.update(second * 1s, 60.0) }
  stop = each(Stop.unsafe_reading(80.1), Stop.clock_went_backward, Stop.canceled, Stop.not_a_number)
  output = match stop {
    :unsafe_reading(reading) => trial.update(each(300s, 301s, 2h), reading)
    :clock_went_backward => trial.update(299s, 60.0)
    :canceled => trial.cancel()
    :not_a_number => trial.update(301s, 62.0)
  }

  expect output == 30.0 and trial.update(302s, 60.0) == 30.0 and trial.cancel() == 30.0
  expect trial.verdict() fails failure
    and failure == TrialFailure { leg: :second, reason: :stopped(stop) }
  expect trial.settled_legs().size == 1
}

test "a reading that crosses the band six times is ringing, even if it pauses within it" {
  (readings, expected) = each(([61.0, 59.0, 61.0, 59.0], 6s), ([59.4, 60.0, 60.0, 60.6], 12s))
  var trial = planned()
  expect ends_at(edit trial, second => readings[second % 4]) == expected
  expect trial.verdict() fails TrialFailure { leg: :first, reason: :ringing }
}

test "a reading that goes from edge to edge, or leaves the band on one side, isn't ringing" {
  readings = each([59.5, 60.5], [59.5, 61.0], [59.0, 60.5])
  var trial = planned()
  for second in 0..100 { _ = trial.update(second * 1s, readings[second % 2]) }
  expect trial.is_running()
}

const violent = Gains { ..plain_gains, kp: 1000.0, ki: 0.0 }

test "an output that goes from end to end six times is ringing, even as the leg would settle" {
  first_swing = each(0, 294)
  var trial = planned(gains: violent)
  end = ends_at(edit trial, second => {
    if second < first_swing { 60.0 } else if second % 2 == 0 { 60.1 } else { 59.9 }
  })

  expect end == first_swing * 1s + 6s and trial.settled_legs().is_empty()
  expect trial.verdict() fails TrialFailure { leg: :first, reason: :ringing }
}

test "five swings of the reading and five of the output are allowed in each leg" {
  var trial = planned(gains: violent), now = 0s
  for target in [60.0, 65.0, 60.0] {
    for count in 0..307 {
      _ = trial.update(now, target + if count >= 6 { 0.0 } else { (-1.0).powi(count) })
      now += 1s
    }
  }

  expect trial.verdict().map(it => it.settling_time) == [6s, 7s, 7s]
}

test "it refuses what the controller does" {
  expect planned(gains: Gains { ..plain_gains, kp: -2.0 }) fails :kp
  expect Trial.new(
    Settings { ..for_controller, step: 0.0 },
    plain_tuning,
    plain_gains,
    5.0,
    0.5,
  ) fails :setting(:step)
  expect Trial.new(
    for_controller,
    Tuning { ..plain_tuning, holding_output: 101.0 },
    plain_gains,
    5.0,
    0.5,
  ) fails :starting_output
}

test "it checks even a setting that only the experiment uses" {
  settings = Settings { ..for_controller, min_period: -1s }
  expect Trial.new(settings, plain_tuning, plain_gains, 5.0, 0.5) fails :setting(:min_period)
}

test "it refuses a band that's too narrow, a move that's too small, and a band that isn't safe" {
  expect planned(band: each(0.39, 0.0, -1.0, F64.nan())) fails :band
  expect Trial.new(
    for_controller,
    Tuning { ..plain_tuning, noise: 0.0 },
    plain_gains,
    5.0,
    0.0,
  ) fails :band
  expect planned(move: each(1.0, -1.0, F64.nan())) fails :move
  expect planned(move: each(19.5, -19.5, F64.infinity())) fails :unsafe_band
  expect Trial.new(
    Settings { ..for_controller, target: 79.5 },
    plain_tuning,
    plain_gains,
    -5.0,
    0.5,
  ) fails :unsafe_band
}

test "it accepts a band and a move that are only just allowed" {
  expect planned(band: 0.4).is_running() and planned(each(1.01, -1.01, 19.4, -19.4)).is_running()
}

test "a failure names its leg, and says what to try" {
  expect "{TrialFailure { leg: :second, reason: :timed_out_at_an_end }}".starts_with(
    "in the second leg, at the moved target, time ran out with the output at an end of its range: check"
  )
}
