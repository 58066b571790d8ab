import ./samples { for_tuner, steady }
import ./settings { Range }

const unequal = [
  Cycle { ..steady, period: 96s, high_time: 48s, height: 1.9, third_harmonic: 0.05 },
  Cycle { ..steady, period: 100s, high_time: 55s, height: 2.3, third_harmonic: 0.12 },
  Cycle { ..steady, period: 110s, high_time: 55s, outputs: Range { low: 33.0, high: 49.0 } },
]

test "the period, height and holding output are the means of the cycles that are shown" {
  found = tuning_from(unequal, 0.25, 1.5, for_tuner)
  expect found.cycles == unequal and found.noise == 0.25 and found.hysteresis == 1.5
  expect found.period == 102s
  expect found.height.is_near(6.2 / 3.0, 1e-12)
  expect found.holding_output.is_near((40.0 + 41.0 + 41.0) / 3.0, 1e-12)
}

// A square wave's first harmonic is 4 / pi times its height, and its third is a third of that. If
// it's high for 55% of the time, they're smaller by the cosines of 9 and of 27 degrees.
test "the gains are for the mean response of all of those cycles" {
  gain = (1.9 / 20.0 + 2.3 / 20.0 / 9.0.to_radians().cos() + 2.0 / 16.0) * pi / 4.0 / 3.0
  third_gain = (0.05 / 20.0 + 0.12 / 20.0 / 27.0.to_radians().cos() + 0.1 / 16.0) * pi / 4.0
  response = Response { period: 102s, gain, sharpness: third_gain / gain }

  found = tuning_from(unequal, 0.25, 1.5, for_tuner)
  (offered, expected) =
    each((found.cautious, response.cautious_gains()), (found.brisk, response.brisk_gains()))
  expect (offered.kp / expected.kp).is_near(1.0, 1e-12)
  expect (offered.ki / expected.ki).is_near(1.0, 1e-12)
  expect (offered.kd / expected.kd).is_near(1.0, 1e-12)
  expect offered.filter_time == 1700ms
}
