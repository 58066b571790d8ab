// tests/gain_quality.tests judges the recipes. These check how they're blended and scaled.

fn brisk_at(sharpness: F64, is_jagged: Bool = false) -> Recipe {
  Gains { kp, ki, kd, .. } = Response { period: 1s, gain: 1.0, sharpness, is_jagged }.brisk_gains()
  (kp, ki, kd)
}

test "a swing with one of the table's shapes gets that shape's recipe" {
  shape = each(Shape.all)
  expect brisk_at(shape.sharpness, shape == :jagged) == shape.brisk
}

test "a swing beyond either end of the table gets the recipe at that end" {
  expect brisk_at(each(0.0, 0.03)) == Shape.sine.brisk
  expect brisk_at(each(1.0, 50.0)) == Shape.square.brisk
}

test "being jagged matters only to a swing that's sharper than a triangle" {
  sharpness = each(0.0, 0.1, 0.33)
  expect brisk_at(sharpness, is_jagged: true) == brisk_at(sharpness)
  expect brisk_at(50.0, is_jagged: true) == Shape.jagged.brisk
}

test "a swing between two shapes gets more of the nearer one's recipe" {
  near = Shape.parabola
  far = Shape.triangle
  (kp, ki, kd) = brisk_at(0.75 * near.sharpness + 0.25 * far.sharpness)
  expect kp.is_near(0.75 * near.brisk.0 + 0.25 * far.brisk.0, 1e-12)
  expect ki.is_near(0.75 * near.brisk.1 + 0.25 * far.brisk.1, 1e-12)
  expect kd.is_near(0.75 * near.brisk.2 + 0.25 * far.brisk.2, 1e-12)
}

test "a stronger process gets smaller gains, and a slower one gets slower gains" {
  (kp, ki, kd) = Shape.sine.cautious
  expect Response { period: 120s, gain: 4.0, sharpness: 0.0 }.cautious_gains()
    == Gains { kp: kp / 4.0, ki: ki / 480.0, kd: kd * 30.0, filter_time: 2s }
}

test "a jump limits kd so that at most half of it comes back, and takes some ki away too" {
  smooth = Response { period: 120s, gain: each(4.0, -4.0), sharpness: Shape.parabola.sharpness }
  expect Response { ..smooth, jump: 0.09 }.brisk_gains() == smooth.brisk_gains()

  jumpy = Response { ..smooth, jump: 0.4 }
  (gains, unlimited) = each(
    (jumpy.cautious_gains(), smooth.cautious_gains()),
    (jumpy.brisk_gains(), smooth.brisk_gains()),
  )

  expect (0.4 * smooth.gain * gains.kd / gains.filter_time.float_seconds()).is_near(0.5, 1e-12)
  expect 0.0 < gains.ki / unlimited.ki < 0.7
}
