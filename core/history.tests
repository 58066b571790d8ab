import ./samples { for_tuner, steady }

const tall = Cycle { ..steady, height: 3.0 }

fn obstacle_after(cycles: [Cycle], settings: Settings = for_tuner, noise: F64 = 0.1) -> Obstacle? {
  var history = History.new()
  for index, cycle in cycles { history.add(Cycle { ..cycle, number: index + 1 }, settings) }
  history.obstacle(settings, noise, hysteresis_changed_at: 0s)
}

test "the first cycle neither helps nor hinders" {
  expect obstacle_after([steady, steady, steady]) == :too_few_cycles
  expect obstacle_after([tall, steady, steady, steady]) is none
}

test "the cycles that agree have to be consecutive" {
  expect obstacle_after([steady, steady, steady, tall, steady, steady]) == :height_unsettled
  expect obstacle_after([steady, steady, steady, tall, steady, steady, steady]) is none
}

test "the caller chooses how many cycles agree, and how closely" {
  expect obstacle_after([steady; 5], Settings { ..for_tuner, required_cycles: 5 })
    == :too_few_cycles
  expect obstacle_after([steady; 6], Settings { ..for_tuner, required_cycles: 5 }) is none
  expect obstacle_after([steady, steady, tall, steady], Settings { ..for_tuner, tolerance: 0.5 })
    is none
}

test "a drift doesn't agree, even if each cycle is close to the one before" {
  heights = [2.0, 2.06, 2.12, 2.18]
  expect obstacle_after(heights.map(height => Cycle { ..steady, height })) == :height_unsettled
  periods = [106s, 103s, 100s, 97s]
  expect obstacle_after(periods.map(period => Cycle { ..steady, period })) == :period_unsettled
}

test "cycles that agree are still refused if they can't be trusted" {
  expect obstacle_after([Cycle { ..steady, readings: 9 }; 4]) == :too_fast
  expect obstacle_after([Cycle { ..steady, finest_change: 0.7 }; 4]) == :too_coarse
  expect obstacle_after([Cycle { ..steady, height: each(0.0, 0.39, F64.nan()) }; 4])
    == :lost_in_noise
  expect obstacle_after([Cycle { ..steady, high_time: each(44s, 56s) }; 4]) == :lopsided
}

// A steady cycle with one overtone moved. Beside two steady ones, that's a scatter of `by` / 3.46.
fn bent(index: Int, by: F64) -> Cycle {
  var cycle = copy steady
  cycle.overtones[index].cosine += by
  cycle
}

test "the cycles' shapes have to agree, to 4% of their height" {
  index = each(0..4)
  expect obstacle_after([bent(index, 9.0), steady, bent(index, 0.27), steady]) is none
  expect obstacle_after([steady, steady, bent(index, each(0.28, F64.nan())), steady])
    == :shape_unsettled
}

test "if only two cycles are required, their shapes have to agree to 2.5%" {
  settings = Settings { ..for_tuner, required_cycles: 2 }
  expect obstacle_after([steady, steady, bent(0, 0.14)], settings, noise: 0.0) is none
  expect obstacle_after([steady, steady, bent(0, 0.15)], settings, noise: 0.0) == :shape_unsettled
}

test "shapes may differ by more if the measured noise explains it" {
  expect obstacle_after([steady, steady, bent(0, 0.62), steady], noise: 0.3) is none
  expect obstacle_after([steady, steady, bent(0, 0.63), steady], noise: 0.3) == :shape_unsettled
}

test "a cycle that only just meets a limit counts" {
  cycle = each(
    Cycle { ..steady, readings: 10 },
    Cycle { ..steady, changes: 8 },
    Cycle { ..steady, height: 0.41 },
    Cycle { ..steady, height: 1.5, finest_change: 0.5 },
  )
  expect obstacle_after([cycle; 4]) is none
}

test "one cycle that can't be trusted is enough, wherever it comes" {
  (flawed, obstacle) = each(
    (Cycle { ..steady, readings: 9 }, Obstacle.too_fast),
    (Cycle { ..steady, changes: 7 }, Obstacle.too_coarse),
    (Cycle { ..steady, height: 0.4 }, Obstacle.lost_in_noise),
    (Cycle { ..steady, finest_change: 0.67 }, Obstacle.too_coarse),
    (Cycle { ..steady, high_time: 44s }, Obstacle.lopsided),
    (Cycle { ..steady, has_stalled: true }, Obstacle.lopsided),
  )

  var cycles = [steady; 4]
  cycles[each(1..4)] = flawed
  expect obstacle_after(cycles) == obstacle
}

test "one cycle that's shorter than min_period is enough, and comes before its other flaws" {
  settings = Settings { ..for_tuner, min_period: 100s }
  var cycles = [steady; 4]
  expect obstacle_after(cycles, settings) is none
  cycles[each(1..4)] = Cycle { ..steady, period: 100s - 1us, readings: each(9, 100) }
  expect obstacle_after(cycles, settings) == :below_min_period
}

test "cycles that agree are used only if they began after the hysteresis last changed" {
  var history = History.new()
  for number in 1..=4 {
    history.add(Cycle { ..steady, number, start: number * 100s }, for_tuner)
  }

  expect history.obstacle(for_tuner, 0.1, hysteresis_changed_at: 200s - 1us) is none
  expect history.obstacle(for_tuner, 0.1, hysteresis_changed_at: each(200s, 250s, 500s))
    == :shape_unsettled
}
