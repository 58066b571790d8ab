import ./samples { for_controller, plain_gains, widest }
import ./settings { Range }

fn started(gains: Gains = plain_gains, settings: Settings = for_controller) -> Controller {
  Controller.new(settings, gains, 40.0)
}

test "it follows the formula, doesn't wind up, and stops for good at an unsafe reading" {
  var controller = started()
  expect controller.output() == 40.0
  expect controller.update(0s, 58.0) == 44.0
  expect controller.update(1s, 58.0).is_near(44.2, 1e-12)
  output = controller.update(11s, 58.0)
  expect output.is_near(46.2, 1e-12) and controller.update(11s, 50.0) == output

  for second in 12..=1000 { _ = controller.update(second * 1s, 58.0) }
  expect controller.output() == 100.0
  expect controller.update(1001s, 61.0).is_near(93.9, 1e-9)

  _ = controller.update(1002s, 80.0)
  expect controller.is_running()
  expect controller.update(1003s, 80.1) == 30.0 and controller.update(1004s, 60.0) == 30.0
  expect controller.stop_reason == :unsafe_reading(80.1)
}

test "a new target doesn't kick the output, and one that's refused leaves the old one" {
  var controller = started(Gains { kp: 2.0, ki: 0.0, kd: 50.0, filter_time: 5s })
  expect controller.update(0s, 60.0) == 40.0
  controller.set_target(65.0)
  expect controller.update(0s, 60.0) == 40.0 and controller.update(1s, 60.0) == 50.0
  expect controller.set_target(each(80.0, 40.0, 90.0, F64.nan())) fails :setting(:target)
  expect controller.update(2s, 60.0) == 50.0
}

test "a cooler's output falls when the reading is low" {
  cooler = Settings { ..for_controller, effect: :lowers }
  var controller = started(Gains { ..plain_gains, kp: -2.0, ki: -0.1 }, cooler)
  expect controller.update(0s, 58.0) == 36.0
  for second in 1..=1000 { _ = controller.update(second * 1s, 58.0) }
  expect controller.output() == 0.0 and controller.update(1001s, 61.0).is_near(6.1, 1e-9)
}

test "the rate opposes a moving reading, and fades by the filter" {
  var controller = started(Gains { kp: 2.0, ki: 0.0, kd: 8.0, filter_time: 3s })
  expect controller.update(0s, 59.0) == 42.0
  expect controller.update(1s, 60.0) == 38.0 and controller.update(2s, 60.0) == 38.5
  expect controller.update(5s, 60.0) == 39.25
}

test "the integral stays put while the other terms hold the output at an end" {
  (reading, end) = each((40.0, 100.0), (80.0, 0.0))
  var controller = started(Gains { ..plain_gains, kp: 10.0 })
  for second in 0..100 { expect controller.update(second * 1s, reading) == end }
  expect controller.update(100s, 60.0) == 40.0
}

test "each reason stops it for good, and the first one is kept" {
  var controller = started()
  _ = controller.update(5s, 58.0)
  reason = each(Stop.unsafe_reading(39.9), Stop.clock_went_backward, Stop.canceled)
  output = match reason {
    :unsafe_reading(reading) => controller.update(each(4s, 5s, 6s), reading)
    :clock_went_backward => controller.update(5s - 1us, 58.0)
    else => controller.cancel()
  }

  controller.set_target(65.0)
  expect output == 30.0 and controller.update(7s, 58.0) == 30.0 and controller.cancel() == 30.0
  expect controller.update(8s, 99.0) == 30.0 and controller.stop_reason == reason
}

test "a reading that isn't a number is unsafe" {
  var controller = started()
  expect controller.update(0s, F64.nan()) == 30.0
  expect controller.stop_reason is some(:unsafe_reading(_))
}

test "an output that overflows is cut short, and one that isn't a number stops it" {
  var controller = started(Gains { ..plain_gains, kp: F64.max_value(), kd: F64.max_value() })
  expect controller.update(0s, 50.0) == 100.0
  expect controller.update(1s, 55.0) == 30.0 and controller.stop_reason == :not_a_number
}

test "it has no time limit, and its clock may start anywhere" {
  var controller = started()
  start = each(-5h, 500_000h)
  expect controller.update(start, 58.0) == 44.0
  expect controller.update(start + 100_000h, 60.0) == 40.0 and controller.is_running()
}

test "it refuses bad settings, and a starting output that isn't permitted" {
  expect started(settings: Settings { ..for_controller, target: 80.0 }) fails :setting(:target)
  forbidden = each(-0.1, 100.1, F64.nan())
  expect Controller.new(for_controller, plain_gains, forbidden) fails :starting_output
  expect Controller.new(for_controller, plain_gains, each(0.0, 100.0)).is_running()
}

test "it checks even a setting that only the experiment uses" {
  settings = Settings { ..for_controller, min_period: -1s }
  expect started(settings: settings) fails :setting(:min_period)
}

test "it refuses a gain that isn't finite or has the wrong sign, and a negative filter time" {
  settings = Settings { ..for_controller, effect: each(:raises, :lowers) }
  sign = settings.effect.sign
  good = Gains { kp: 2.0 * sign, ki: 0.0, kd: 0.0, filter_time: 0s }
  bad = sign * each(-2.0, -1e-300, F64.infinity(), F64.nan())
  expect started(good, settings).is_running()
  expect started(Gains { ..good, kp: each(bad, 0.0) }, settings) fails :kp
  expect started(Gains { ..good, ki: bad }, settings) fails :ki
  expect started(Gains { ..good, kd: bad }, settings) fails :kd
  expect started(Gains { ..good, filter_time: -1us }, settings) fails :filter_time
}

fn Controller.permit(edit self, low: F64, high: F64) { @set_permitted_outputs(Range { low, high }) }

test "a narrower range reads back, and the integral doesn't wind up against it" {
  var controller = started()
  expect controller.update(0s, 58.0) == 44.0
  controller.permit(0.0, 42.0)
  expect controller.settings.permitted_outputs == Range { low: 0.0, high: 42.0 }
  for second in 1..=1000 { expect controller.update(second * 1s, 58.0) == 42.0 }
  controller.permit(0.0, 100.0)
  expect controller.update(1001s, 58.0).is_near(44.2, 1e-12)
}

test "a new range keeps the integral, which may only move back toward that range" {
  var controller = started()
  expect controller.update(0s, 58.0) == 44.0 and controller.update(50s, 58.0) == 54.0
  controller.permit(25.0, 35.0)
  expect controller.update(51s, 58.0) == 35.0 and controller.update(52s, 62.0) == 35.0
  controller.permit(0.0, 100.0)
  expect controller.update(53s, 60.0).is_near(49.8, 1e-12)
}

test "a range that's wider than the first lets the integral move on" {
  var controller = started()
  for second in 0..=1000 { _ = controller.update(second * 1s, 58.0) }
  expect controller.output() == 100.0
  controller.permit(0.0, 150.0)
  expect controller.update(1001s, 58.0).is_near(100.2, 1e-9)
  expect controller.update(2001s, 58.0) == 150.0
}

test "the range can be changed before the first reading" {
  var controller = started()
  controller.permit(25.0, 100.0)
  expect controller.update(0s, 70.0) == 25.0 and controller.update(10s, 70.0) == 25.0
  expect controller.update(11s, 60.0) == 40.0
}

test "a new range keeps the target and the filter" {
  var controller = started(Gains { kp: 2.0, ki: 0.0, kd: 50.0, filter_time: 5s })
  expect controller.update(0s, 60.0) == 40.0
  controller.set_target(65.0)
  expect controller.update(5s, 61.0) == 43.0
  controller.permit(0.0, 90.0)
  expect controller.update(10s, 61.0) == 45.5
}

test "a new range cuts the output at once, and it stays cut until a later reading" {
  (low, high, reading, cut, uncut) =
    each((0.0, 42.0, 58.0, 42.0, 44.0), (25.0, 100.0, 70.0, 25.0, 20.0))

  var controller = started(Gains { ..plain_gains, ki: 0.0 })
  expect controller.update(0s, reading) == uncut
  controller.permit(low, high)
  expect controller.output() == cut and controller.update(0s, reading) == cut
  controller.permit(0.0, 100.0)
  expect controller.output() == cut and controller.update(1s, reading) == uncut
}

test "a range may leave out the starting output, which the formula still starts from" {
  var controller = started()
  controller.permit(25.0, 35.0)
  expect controller.output() == 35.0 and controller.update(0s, 64.0) == 32.0
}

test "a range that's backward, empty or not finite is refused, and the old one stays" {
  var controller = started()
  expect controller.update(0s, 58.0) == 44.0
  controller.permit(0.0, 42.0)
  (low, high) = each((50.0, 20.0), (30.0, 30.0), (0.0, F64.infinity()), (F64.nan(), 100.0))
  expect controller.permit(low, high) fails :setting(:permitted_outputs)
  expect controller.settings.permitted_outputs == Range { low: 0.0, high: 42.0 }
  expect controller.update(1s, 58.0) == 42.0
}

test "a range has to include the original output, so that a stop can give it" {
  var controller = started()
  (low, high) = each((0.0, 29.9), (30.1, 100.0))
  expect controller.permit(low, high) fails :setting(:original_output)
  expect controller.output() == 40.0 and controller.settings == for_controller

  controller.permit(min(low, 30.0), max(high, 30.0))
  expect controller.update(0s, 80.1) == 30.0
}

test "a new range doesn't restart a controller that has stopped" {
  var controller = started()
  _ = controller.cancel()
  controller.permit(25.0, 35.0)
  expect controller.update(0s, 58.0) == 30.0 and controller.stop_reason == :canceled
}

expect "{Refusal.setting(:step)}" == "step must be finite and above 0"
expect "{Stop.unsafe_reading(80.1)}".starts_with("the reading 80.1 was outside safe_readings: ")

test "no gains or readings, however wild, get a forbidden output" (
  sizes: [F64; 3],
  filter_time: u16,
  readings: List<(u16, F64)>,
  is_huge: Bool,
) {
  permitted_outputs = if is_huge { widest } else { for_controller.permitted_outputs }
  settings = Settings { ..for_controller, safe_readings: widest, permitted_outputs }
  gains = Gains {
    kp: sizes[0].abs(),
    ki: sizes[1].abs(),
    kd: sizes[2].abs(),
    filter_time: Int(filter_time) * 1ms,
  }

  var controller = started(gains, settings) catch _ { return }
  var now = 0s
  for (gap, reading) in readings {
    now += Int(gap) * 1us
    output = controller.update(now, reading)
    expect permitted_outputs.low <= output <= permitted_outputs.high
    expect controller.is_running() or output == 30.0
  }
}
