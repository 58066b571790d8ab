// Runs the controller on the simulated oven.
import autotune { Controller, Gains, Range, Settings }
import ./simulators/oven { OvenSimulator, oven_settings }
import ./simulators/simulator { Simulator, run_experiment }

test "a cold oven reaches its target without passing 195, even if it's read every 5 seconds" {
  interval = each(1s, 5s)
  settings = Settings { ..oven_settings, safe_readings: Range { low: 0.0, high: 220.0 } }
  for seed in 0..200 {
    var warm = OvenSimulator.new(50.0, seed)
    tuning = run_experiment(edit warm, oven_settings).tuning()

    var oven = OvenSimulator.new(0.0, 200 + seed)
    var controller = Controller.new(settings, tuning.cautious, tuning.holding_output)
    while oven.now() < 1h {
      if oven.now() % interval == 0s { _ = controller.update(oven.now(), oven.reading()) }
      oven.apply(controller.output())
      expect oven.temperature <= 195.0
      expect oven.now() < 20m or oven.temperature.is_near(180.0, 0.5)
    }
  }
}

test "an oven that's kept under 45% for twenty minutes comes back without passing 189.5" {
  settings = Settings {
    ..oven_settings,
    safe_readings: Range { low: 0.0, high: 220.0 },
    original_output: 0.0,
  }

  gains = Gains { kp: 1.9, ki: 0.0136, kd: 69.5, filter_time: 2.6s }
  for seed in 0..200 {
    var oven = OvenSimulator.new(160.0 / 3.0, seed)  // This holds exactly 180 degrees.
    var controller = Controller.new(settings, gains, 53.3)
    while oven.now() <= 6000s {
      if oven.now() == 600s {
        controller.set_permitted_outputs(Range { low: 0.0, high: 45.0 })
      }

      if oven.now() == 1800s { controller.set_permitted_outputs(settings.permitted_outputs) }
      expect oven.temperature <= 189.5
      expect oven.now() < 2520s or oven.temperature.is_near(180.0, 0.5)

      output = controller.update(oven.now(), oven.reading())
      if 600s <= oven.now() < 1800s { expect output <= 45.0 }
      oven.apply(output)
    }
  }
}
