import random

fn measure(readings: [F64]) -> F64? {
  var meter = NoiseMeter.new()
  for index, reading in readings { meter.add(index * 1s, reading) }
  meter.noise()
}

expect measure([5.0; 19]) is none
expect measure([5.0; 20]) == 0.0

test "a steady drift isn't noise" {
  expect measure(List.filled_by(100, i => 20.0 + 0.3 * F64(i))) is some(noise) and noise < 1e-6
}

test "noise is found on top of a drift and a large offset" {
  var rng = random.new(1)
  offset = each(0.0, 1e9)
  drift = each(0.0, -0.1)
  readings = List.filled_by(2000, i => offset + drift * F64(i) + 0.2 * rng.normal())
  expect measure(readings) is some(noise) and noise.is_near(0.2, 0.01)
}
