import system { FakeLog, FakeStdout }

test "the demo tunes its oven, both choices pass their trials, and brisk gains recover sooner" {
  var stdout = FakeStdout.new()
  code = with Console = edit stdout, Log = FakeLog.new() { main() }
  expect code == 0
  expect stdout.out.utf8_lossy().trim() == """
    cycle 4: 153s, 4.16 degrees, at 38.1% and 68.1%
    cycle 5: 155s, 4.26 degrees, at 38.1% and 68.1%
    cycle 6: 152s, 4.16 degrees, at 38.1% and 68.1%
    cautious: kp 1.89, ki 0.0136, kd 69.1
      passes its trial, settling in 394s, 396s, 396s and overshooting by 1.4, 1.4
      dips 4.0 degrees with the door ajar, and recovers in 319s
    brisk: kp 3.56, ki 0.0395, kd 104.9
      passes its trial, settling in 247s, 248s, 247s and overshooting by 2.1, 2.1
      dips 2.8 degrees with the door ajar, and recovers in 164s
    """
}
