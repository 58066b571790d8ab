// Gives the controller drawn readings, targets and ranges, beside a plain version of its rules.
import autotune { Controller, Effect, Gains, Range, Settings }
import /core/samples { Few, clock_start, for_controller }

// README.md's formula, with none of the package's code. It keeps the error's own integral, and
// filters the rate, where the package filters the reading.
type PlainController {
  gains: Gains,
  target: F64 = 60.0,
  low: F64 = 0.0,
  high: F64 = 100.0,
  latest: (Duration, F64)? = none,
  integral: F64 = 0.0,
  rate: F64 = 0.0,
  output: F64 = 40.0,
}

fn PlainController.update(edit self, now: Duration, reading: F64) {
  error = @target - reading
  if @latest is some((time, earlier)) {
    if now == time { return }
    gap = (now - time).float_seconds()
    @rate += ((earlier - reading) / gap - @rate) * gap / (@gains.filter_time.float_seconds() + gap)

    // The integral takes as much of its step as there's room for.
    push = @gains.ki * error * gap
    room = if push > 0.0 { @high - @formula(error) } else { @formula(error) - @low }
    if room > 0.0 { @integral += error * gap * min(1.0, room / push.abs()) }
  }

  @latest = (now, reading)
  @output = @formula(error).clamp(@low, @high)
}

fn PlainController.permit(edit self, low: F64, high: F64) {
  @low = low
  @high = high
  @output = max(low, min(@output, high))
}

fn PlainController.formula(self, error: F64) -> F64 {
  40.0 + @gains.kp * error + @gains.ki * @integral + @gains.kd * @rate
}

type Safe = Int where 40 <= it <= 80
type Margin = Int where -1 <= it <= 12

// `permit` says how far a range reaches below and above the original output of 30.
type Step = read_after(Few, Safe) | aim_at(Safe) | permit(Margin, Margin)

test "the controller agrees with a plain version, at any spacing and for any targets and ranges" (
  sizes: [Few; 4],
  effect: Effect,
  steps: List<Step>,
) {
  gains = Gains {
    kp: effect.sign * F64(1 + sizes[0]),
    ki: effect.sign * 0.2 * F64(sizes[1]),
    kd: effect.sign * 5.0 * F64(sizes[2]),
    filter_time: sizes[3] * 2s,
  }

  var controller = Controller.new(Settings { ..for_controller, effect }, gains, 40.0)
  var plain = PlainController { gains }, now = clock_start
  for step in steps + steps + steps {
    match step {
      :read_after(gap, reading) => {
        now += gap.pow(4) * 100ms
        plain.update(now, F64(reading))
        expect controller.update(now, F64(reading)).is_near(plain.output, 1e-6)
      }
      :aim_at(target) => if 40 < target < 80 {
        controller.set_target(F64(target))
        plain.target = F64(target)
      } else {
        expect controller.set_target(F64(target)) fails :setting(:target)
      }
      :permit(below, above) => {
        range = Range { low: 30.0 - 5.0 * F64(below), high: 30.0 + 10.0 * F64(above) }
        if range.low >= range.high {
          expect controller.set_permitted_outputs(range) fails :setting(:permitted_outputs)
        } else if below < 0 or above < 0 {
          expect controller.set_permitted_outputs(range) fails :setting(:original_output)
        } else {
          controller.set_permitted_outputs(range)
          plain.permit(range.low, range.high)
        }
      }
    }

    expect controller.output().is_near(plain.output, 1e-6)
    expect controller.settings.permitted_outputs == Range { low: plain.low, high: plain.high }
  }
}

test "setting the range that's in force before every reading changes no output" (
  readings: List<(Few, Safe)>,
) {
  gains = Gains { kp: 2.0, ki: 0.5, kd: 5.0, filter_time: 2s }
  var alone = Controller.new(for_controller, gains, 40.0), now = 0s
  range = each(for_controller.permitted_outputs, Range { low: 25.0, high: 35.0 })
  alone.set_permitted_outputs(range)

  var reminded = copy alone
  for (gap, reading) in readings {
    now += gap * 1s
    reminded.set_permitted_outputs(range)
    expect reminded.update(now, F64(reading)) == alone.update(now, F64(reading))
  }
}
