// Tunes a simulated oven, and then compares the two choices of gains when its door is opened.
import autotune { Gains, Range, Settings, Tuner, Tuning }
import random

const target = 180.0
const power_range = Range { low: 0.0, high: 100.0 }

// Temperatures are in degrees Celsius. It starts where 50% power leaves it, short of the target.
type Oven {
  element: F64 = 170.0,
  air: F64 = 170.0,
  probe: F64 = 170.0,
  rng: random.Rng = random.new(1),
}

fn Oven.temperature(edit self) -> F64 { @probe + 0.05 * @rng.normal() }

// `draft` is how many degrees the air would lose in the end, if the power stayed the same.
fn Oven.heat_for_a_second(edit self, power: F64, draft: F64 = 0.0) {
  @element += (20.0 + 3.0 * power - @element) / 40.0
  @air += (@element - draft - @air) / 300.0
  @probe += (@air - @probe) / 15.0
}

fn tune(edit oven: Oven) -> Tuning {
  var tuner = Tuner.new(Settings {
    target,
    safe_readings: Range { low: 150.0, high: 200.0 },
    original_output: 50.0,
    permitted_outputs: power_range,
    step: 15.0,
    time_limit: 2h,
  })

  var now = 0s
  while tuner.is_running() {
    power = tuner.update(now, oven.temperature())
    oven.heat_for_a_second(power)
    now += 1s
  }

  tuner.tuning()
}

// A PID controller that runs once a second. Its integral is kept in units of output.
type Controller { gains: Gains, integral: F64, filtered_error: F64 = 0.0 }

fn Controller.output(edit self, error: F64) -> F64 {
  rate = (error - @filtered_error) / (@gains.filter_time + 1s).float_seconds()
  @filtered_error += rate
  @integral = (@integral + @gains.ki * error).clamp(power_range.low, power_range.high)
  (@gains.kp * error + @integral + @gains.kd * rate).clamp(power_range.low, power_range.high)
}

// Lets the oven settle for an hour, leaves its door ajar for another, and says how it coped.
fn try_gains(start: Oven, gains: Gains, holding_output: F64) -> Text {
  var oven = copy start, controller = Controller { gains, integral: holding_output }
  for _ in 0..3600 {
    oven.heat_for_a_second(controller.output(target - oven.temperature()))
  }

  var dip = 0.0, recovery = 0s
  for second in 1..=3600 {
    oven.heat_for_a_second(controller.output(target - oven.temperature()), draft: 30.0)
    dip = max(dip, target - oven.probe)
    if not oven.probe.is_near(target, 0.5) { recovery = second * 1s }
  }

  "dips {dip.to_fixed(1)} degrees with the door ajar, and recovers in {recovery}"
}

fn main() {
  var oven = Oven {}
  tuning = tune(edit oven)

  for cycle in tuning.cycles {
    power = "{cycle.outputs.low.to_fixed(1)}% and {cycle.outputs.high.to_fixed(1)}%"
    Console.print(
      "cycle {cycle.number}: {cycle.period}, {cycle.height.to_fixed(2)} degrees, at {power}"
    )
  }

  for (name, gains) in [("cautious", tuning.cautious), ("brisk", tuning.brisk)] {
    Console.print(
      "{name}: kp {gains.kp.to_fixed(2)}, ki {gains.ki.to_fixed(4)}, kd {gains.kd.to_fixed(1)}"
    )
    Console.print("  {try_gains(oven, gains, tuning.holding_output)}")
  }
}
