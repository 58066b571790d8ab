// Random numbers for drawing processes.
import random

// A number from `low` to `high`, spread evenly on a logarithmic scale.
pub fn spread_between(edit rng: random.Rng, low: F64, high: F64) -> F64 {
  low * (high / low).pow(rng.float())
}
