// Runs the controller on a simulated oven, and beside a plain version of its rules.
import autotune { Controller, Effect, Gains, Range, Settings }
import /core/samples { heater }
import ./oven { Oven, oven_settings }

test "a cold oven reaches its target without passing 195, even if it's read every 5 seconds" {
  interval = each(1s, 5s)
  settings = Settings { ..oven_settings, safe_readings: Range { low: 0.0, high: 220.0 } }
  for seed in 0..200 {
    var warm = Oven.new(50.0, seed)
    tuning = warm.tune()

    var oven = Oven.new(0.0, 200 + seed)
    var controller = Controller.new(settings, tuning.cautious, tuning.holding_output)
    while oven.now < 1h {
      if oven.now % interval == 0s { _ = controller.update(oven.now, oven.reading()) }
      oven.apply(controller.output())
      expect oven.temperature <= 195.0
      expect oven.now < 20m or oven.temperature.is_near(180.0, 0.5)
    }
  }
}

// README.md's formula, with none of the package's code. It keeps the error's own integral, and
// filters the rate, where the package filters the reading.
type PlainController {
  gains: Gains,
  target: F64 = 60.0,
  latest: (Duration, F64)? = none,
  integral: F64 = 0.0,
  rate: F64 = 0.0,
  output: F64 = 40.0,
}

fn PlainController.update(edit self, now: Duration, reading: F64) {
  error = @target - reading
  if @latest is some((time, earlier)) {
    if now == time { return }
    gap = (now - time).float_seconds()
    @rate += ((earlier - reading) / gap - @rate) * gap / (@gains.filter_time.float_seconds() + gap)

    // The integral takes as much of its step as there's room for.
    push = @gains.ki * error * gap
    room = if push > 0.0 { 100.0 - @formula(error) } else { @formula(error) }
    if room > 0.0 { @integral += error * gap * min(1.0, room / push.abs()) }
  }

  @latest = (now, reading)
  @output = @formula(error).clamp(0.0, 100.0)
}

fn PlainController.formula(self, error: F64) -> F64 {
  40.0 + @gains.kp * error + @gains.ki * @integral + @gains.kd * @rate
}

type Few = Int where 0 <= it <= 4
type Safe = Int where 40 <= it <= 80
type Step = read_after(Few, Safe) | aim_at(Safe)

test "the controller agrees with a plain version, at any spacing and for any targets" (
  sizes: [Few; 4],
  effect: Effect,
  steps: List<Step>,
) {
  gains = Gains {
    kp: effect.sign * F64(1 + sizes[0]),
    ki: effect.sign * 0.2 * F64(sizes[1]),
    kd: effect.sign * 5.0 * F64(sizes[2]),
    filter_time: sizes[3] * 2s,
  }

  var controller = Controller.new(Settings { ..heater, effect }, gains, 40.0)
  var plain = PlainController { gains }, now = -7s
  for step in steps + steps + steps {
    match step {
      :read_after(gap, reading) => {
        now += gap.pow(4) * 100ms
        plain.update(now, F64(reading))
        expect controller.update(now, F64(reading)).is_near(plain.output, 1e-6)
      }
      :aim_at(target) => if 40 < target < 80 {
        controller.set_target(F64(target))
        plain.target = F64(target)
      } else {
        expect controller.set_target(F64(target)) fails :setting(:target)
      }
    }
  }
}
