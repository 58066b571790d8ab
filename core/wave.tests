import math { pi }
import random

fn Wave.height(self, harmonic: Int) -> F64 { @harmonics()[harmonic - 1].height() }

test "each harmonic is found, whatever its phase and however unevenly it's read" (seed: u16) {
  var rng = random.new(seed), wave = Wave.new()
  phase = tau * rng.float()
  while wave.length() < 10s {
    time = min(wave.length() + rng.between(1, 20) * 1ms, 10s)
    angle = tau * time.float_seconds() / 10.0
    wave.add(time, 7.0 + 2.0 * (angle + phase).sin() + 0.5 * (3.0 * angle).cos())
  }

  expect wave.height(1).is_near(4.0, 0.01)
  expect wave.height(2).is_near(0.0, 0.01)
  expect wave.height(3).is_near(1.0, 0.01)
}

test "a harmonic's sine and cosine are told apart" {
  harmonic = each(1..=5)
  var wave = Wave.new()
  for tick in 1..=1000 {
    // A value stands for the tick before it, so this is the angle in the middle of that tick.
    angle = tau * F64(harmonic) * (F64(tick) - 0.5) / 1000.0
    wave.add(tick * 1ms, 1.5 * angle.sin() - 0.5 * angle.cos())
  }

  for index, found in wave.harmonics() {
    expected = if index + 1 == harmonic {
      Harmonic { sine: 3.0, cosine: -1.0 }
    } else {
      Harmonic {}
    }

    expect (found - expected).height() < 0.01
  }
}

test "a square wave has the textbook's harmonics" {
  var wave = Wave.new()
  wave.add(1s, 0.5)
  wave.add(2s, -0.5)
  expect wave.height(1).is_near(4.0 / pi, 1e-12)
  expect wave.height(3).is_near(4.0 / (3.0 * pi), 1e-12)
}

test "a million readings take little memory" {
  var wave = Wave.new()
  for tick in 1..=1_000_000 { wave.add(tick * 1ms, 1.0) }
  expect wave.readings == 1_000_000 and wave.segments.size < 1500
}

test "a repeated value isn't a change, and a burst of changes is just one" {
  var held = Wave.new(), bursts = Wave.new()
  for tick in 1..=1000 {
    held.add(tick * 1ms, F64(tick / 100))
    if tick % 100 < 5 { bursts.add(tick * 1ms, F64(tick)) }
  }

  expect held.changes() == 10 and bursts.changes() == 10
}
