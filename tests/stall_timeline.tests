// One stall, second by second, on readings that take no notice of the output.
import autotune { Range, Settings, Tuner }
import ./simulators/multipath { usual }

// The reading is 50 at first, and has each of these values from its time on.
const readings = [
  (20s, 51.0),
  (30s, 49.0),
  (40s, 51.0),
  (70s, 49.0),
  (80s, 51.0),
  (110s, 49.0),
  (120s, 51.0),
  (130s, 49.0),
  (400s, 51.0),
  (430s, 49.0),
  (440s, 51.0),
]

// Gives a reading each second up to `end`. Returns the tuner, and each change of its output.
fn play_until(end: Duration, settings: Settings = usual) -> (Tuner, List<(Duration, F64)>) {
  var tuner = Tuner.new(settings), changes = List<(Duration, F64)>()
  for second in 0..=end.seconds() {
    now = second * 1s
    before = tuner.output()
    output = tuner.update(now, readings.last_where(it => it.0 <= now)?.1 else 50.0)
    if output != before { changes.push((now, output)) }
  }

  (tuner, changes)
}

test "an overdue flip restores the last output and then the strongest, whatever min_period is" {
  (_, changes) = play_until(440s, Settings { ..usual, min_period: each(0s, 1h) })
  expect changes == [
    (19s, 70.0),
    (20s, 30.0),
    (30s, 70.0),
    (40s, 30.0),
    (70s, 70.0),
    // Two lopsided cycles are corrected.
    (80s, 20.0),
    (110s, 60.0),
    (120s, 10.0),
    (130s, 50.0),
    // The flip is overdue, and then long overdue.
    (251s, 60.0),
    (371s, 70.0),
    // The outputs are centered again, and the next correction goes a quarter as far.
    (400s, 20.0),
    (430s, 60.0),
    (440s, 17.5),
  ]
}

test "only the cycle that stalled is marked, and it has the outputs that it ended with" {
  (tuner, _) = play_until(440s)
  cycles = tuner.latest_cycles()
  expect cycles.map(it => (it.number, it.has_stalled)) == [(3, false), (4, true), (5, false)]
  expect cycles[1].period == 280s and cycles[1].outputs == Range { low: 10.0, high: 70.0 }
}

test "canceling in a stall restores the original output, and keeps the cycles" {
  var tuner = play_until(300s).0
  expect tuner.output() == 60.0 and tuner.cancel() == 50.0
  expect tuner.tuning() fails :canceled
  expect tuner.latest_cycles().map(cycle => cycle.number) == [2, 3]
}
