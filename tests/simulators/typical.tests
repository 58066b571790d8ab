// Processes that between them have every shape of swing that lags and a dead time can give.
import ./chain { Chain }

// Without any noise, its swing couldn't be told from that of a sensor with two values.
pub const dead_time = Chain { delay: 2.0, noise: 0.001 }
pub const dead_time_and_lag = Chain { delay: 1.0, lags: [1.0] }
pub const three_lags = Chain { lags: [1.0, 1.0, 1.0] }
pub const eight_lags = Chain { lags: [1.0, 1.0, 1.0, 1.0, 1.0, 1.0, 1.0, 1.0] }
pub const tank = Chain { delay: 1.0, integrates: true }
pub const tank_with_lag = Chain { ..tank, lags: [1.0] }

pub const typical_chains: List<Chain> = [
  dead_time,
  Chain { delay: 2.0, lags: [0.2] },
  Chain { delay: 2.0, lags: [0.4, 0.4] },
  dead_time_and_lag,
  Chain { delay: 1.0, lags: [50.0] },
  Chain { delay: 1.0, lags: [2.0, 2.0] },
  Chain { delay: 0.2, lags: [20.0, 20.0] },
  three_lags,
  eight_lags,
  tank,
  tank_with_lag,
  Chain { delay: 0.2, lags: [10.0], integrates: true },
]
