// Tunes a simulated oven, tries both choices of gains, and then runs each with the door ajar.
import autotune { Controller, Gains, Range, Settings, Trial, Tuner, Tuning }
import random

const settings = Settings {
  target: 180.0,
  safe_readings: Range { low: 150.0, high: 200.0 },
  original_output: 50.0,
  permitted_outputs: Range { low: 0.0, high: 100.0 },
  step: 15.0,
  time_limit: 2h,
}

// Temperatures are in degrees Celsius. It starts where 50% power leaves it, short of the target.
type Oven {
  element: F64 = 170.0,
  air: F64 = 170.0,
  probe: F64 = 170.0,
  now: Duration = 0s,
  rng: random.Rng = random.new(1),
}

fn Oven.temperature(edit self) -> F64 { @probe + 0.05 * @rng.normal() }

// `draft` is how many degrees the air would lose in the end, if the power stayed the same.
fn Oven.heat_for_a_second(edit self, power: F64, draft: F64 = 0.0) {
  @element += (20.0 + 3.0 * power - @element) / 40.0
  @air += (@element - draft - @air) / 300.0
  @probe += (@air - @probe) / 15.0
  @now += 1s
}

fn tune(edit oven: Oven) -> Tuning {
  var tuner = Tuner.new(settings)
  while tuner.is_running() {
    power = tuner.update(oven.now, oven.temperature())
    oven.heat_for_a_second(power)
  }

  tuner.tuning()
}

// Moves the target up by 5 degrees and back, and fails unless the oven follows it.
fn try_gains(edit oven: Oven, tuning: Tuning, gains: Gains) -> Text {
  var trial = Trial.new(settings, tuning, gains, move: 5.0, band: 0.5)
  while trial.is_running() {
    power = trial.update(oven.now, oven.temperature())
    oven.heat_for_a_second(power)
  }

  legs = trial.verdict()
  overshoots = legs.filter_map(leg => leg.overshoot).map(degrees => degrees.to_fixed(1))
  times = legs.map(leg => "{leg.settling_time}")
  "passes its trial, settling in {times.join(", ")} and overshooting by {overshoots.join(", ")}"
}

// Lets the oven settle for an hour, leaves its door ajar for another, and says how it coped.
fn run_gains(edit oven: Oven, tuning: Tuning, gains: Gains) -> Text {
  var controller = Controller.new(settings, gains, tuning.holding_output)
  for _ in 0..3600 {
    power = controller.update(oven.now, oven.temperature())
    oven.heat_for_a_second(power)
  }

  var dip = 0.0, recovery = 0s
  for second in 1..=3600 {
    power = controller.update(oven.now, oven.temperature())
    oven.heat_for_a_second(power, draft: 30.0)
    dip = max(dip, settings.target - oven.probe)
    if not oven.probe.is_near(settings.target, 0.5) { recovery = second * 1s }
  }

  if controller.stop_reason is some(reason) { fail reason }
  "dips {dip.to_fixed(1)} degrees with the door ajar, and recovers in {recovery}"
}

fn main() {
  var oven = Oven {}
  tuning = tune(edit oven)

  for cycle in tuning.cycles {
    power = "{cycle.outputs.low.to_fixed(1)}% and {cycle.outputs.high.to_fixed(1)}%"
    Console.print(
      "cycle {cycle.number}: {cycle.period}, {cycle.height.to_fixed(2)} degrees, at {power}"
    )
  }

  for (name, gains) in [("cautious", tuning.cautious), ("brisk", tuning.brisk)] {
    Console.print(
      "{name}: kp {gains.kp.to_fixed(2)}, ki {gains.ki.to_fixed(4)}, kd {gains.kd.to_fixed(1)}"
    )

    // Each choice starts from the oven as the experiment left it.
    var twin = copy oven
    Console.print("  {try_gains(edit twin, tuning, gains)}")
    Console.print("  {run_gains(edit twin, tuning, gains)}")
  }
}
