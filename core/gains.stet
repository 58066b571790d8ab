// Turns a measured swing into PID gains.
//
// The classic rules, such as Ziegler and Nichols's, use only a swing's period and height, and each
// of them makes some ordinary processes ring or go unstable. A swing's shape tells those processes
// apart, so there's a recipe for each of five shapes, and a swing gets a blend of the nearest two.
// If its reading jumps when the output flips, that blend is then made gentler.

// With `error = target - reading` and time in seconds, the output is
// `kp * error + ki * (the error's integral) + kd * (the error's rate of change)`.
// The gains are negative if more output lowers the reading.
pub data Gains {
  kp: F64,
  ki: F64,
  kd: F64,
  // The time constant of a low-pass filter for the rate of change, which the gains allow for.
  filter_time: Duration,
}

// How a process answers a sine wave.
pub data Response {
  period: Duration,
  // The reading's height for each unit of the output's. It's negative if more output lowers it.
  gain: F64,
  // The share of that gain that's left at three times the frequency.
  sharpness: F64,
  // Whether any sharpness comes from teeth or spikes, and not from a flat top.
  is_jagged: Bool = false,
  // The share of `gain` that comes as a jump, and so is still there at far higher frequencies.
  jump: F64 = 0.0,
}

// kp, ki and kd for a response whose gain is 1 and whose period is 1 second.
type Recipe = (F64, F64, F64)

// The first four recipes were fitted to 42 processes, from almost pure dead time to almost a double
// integrator. They give about the most integral action that keeps the loop's peak sensitivity under
// 1.5 when cautious, and under 2 when brisk, on nearly all of them. tests/gain_quality.tests
// measures that, so it can judge a new recipe. The rows go by sharpness.
table Shape | sharpness: F64 | cautious: Recipe    | brisk: Recipe {
  // Three lags or more.
  sine      | 1.0 / 27.0     | (0.23, 0.27, 0.041) | (0.44, 0.8, 0.063)
  // Two lags, such as an oven's element and its air.
  parabola  | 1.0 / 9.0      | (0.18, 0.18, 0.06)  | (0.33, 0.5, 0.09)
  // One lag, or a tank's level.
  triangle  | 1.0 / 3.0      | (0.29, 0.25, 0.022) | (0.44, 0.75, 0.047)
  // Mostly dead time, as on a conveyor belt.
  square    | 0.9            | (0.16, 1.0, 0.0)    | (0.21, 1.5, 0.0)
  // A process that first moves the wrong way, such as a boiler's level, or overshoots at once. It
  // may still be drifting long after its first jump, so this row has only just enough integral
  // action to settle a dead time, which noise can make look jagged.
  jagged    | 0.9            | (0.18, 0.2, 0.0)    | (0.22, 0.25, 0.0)
}

const filter_times_per_period = 60

// The controller answers a jump in the reading with `kd / filter_time` times as much output, which
// makes the reading jump again. At most this share of a jump may come back that way. Nearer to 1
// the loop rings, and much lower would cut the `kd` of processes that only have lags.
const max_echo = 0.5

// Gains with too much echo are blended with these, which have no `kd`. A coarse sensor's steps can
// pass for a jump, and its process may rely on `kd`, so these have little integral action either.
const cautious_for_a_jump: Recipe = (0.18, 0.08, 0.0)
const brisk_for_a_jump: Recipe = (0.22, 0.1, 0.0)

pub fn Response.cautious_gains(self) -> Gains {
  @blend(shape => shape.cautious, cautious_for_a_jump)
}

pub fn Response.brisk_gains(self) -> Gains { @blend(shape => shape.brisk, brisk_for_a_jump) }

fn Response.blend(self, recipe_of: fn(Shape) -> Recipe, for_a_jump: Recipe) -> Gains {
  sharpest = if @is_jagged { Shape.jagged } else { Shape.square }
  shapes = [Shape.sine, Shape.parabola, Shape.triangle, sharpest]
  upper = shapes.first_where(shape => shape.sharpness > @sharpness) else sharpest
  lower = shapes.last_where(shape => shape.sharpness <= @sharpness) else Shape.sine

  // Beyond either end of the table, those are the same shape.
  share = if upper == lower {
    0.0
  } else {
    (@sharpness - lower.sharpness) / (upper.sharpness - lower.sharpness)
  }

  for_shape = mix(recipe_of(lower), recipe_of(upper), share)
  echo = for_shape.2 * F64(filter_times_per_period) * @jump
  (kp, ki, kd) = if echo > max_echo {
    mix(for_a_jump, for_shape, max_echo / echo)
  } else {
    for_shape
  }

  seconds = @period.float_seconds()
  Gains {
    kp: kp / @gain,
    ki: ki / @gain / seconds,
    kd: kd / @gain * seconds,
    filter_time: @period / filter_times_per_period,
  }
}

fn mix(from: Recipe, to: Recipe, share: F64) -> Recipe {
  rest = 1.0 - share
  (from.0 * rest + to.0 * share, from.1 * rest + to.1 * share, from.2 * rest + to.2 * share)
}
