// Measures how much a reading jitters while the output is held still.
//
// Noise is the scatter around the straight line that best fits the readings, so a steady drift
// doesn't count. The sums are kept about the running means (Welford's method), so that a small
// jitter on a large reading isn't lost to rounding.

// Fewer readings than this often underestimate the noise by a third or more.
const min_readings = 20

pub type NoiseMeter {
  pub readonly count: Int = 0,
  mean_time: F64 = 0.0,
  pub readonly mean_reading: F64 = 0.0,
  time_squares: F64 = 0.0,
  reading_squares: F64 = 0.0,
  products: F64 = 0.0,
}
  claim @count >= 0

pub fn NoiseMeter.new() -> NoiseMeter { NoiseMeter {} }

// Each reading has to be later than the one before.
pub fn NoiseMeter.add(edit self, time: Duration, reading: F64) {
  require @count < Int.max_value()

  seconds = time.float_seconds()
  time_offset = seconds - @mean_time
  reading_offset = reading - @mean_reading

  @count += 1
  @mean_time += time_offset / F64(@count)
  @mean_reading += reading_offset / F64(@count)
  @time_squares += time_offset * (seconds - @mean_time)
  @reading_squares += reading_offset * (reading - @mean_reading)
  @products += time_offset * (reading - @mean_reading)
}

// The standard deviation of the noise, or none if there are too few readings to tell.
pub fn NoiseMeter.noise(self) -> F64? {
  if @count < min_readings { return none }
  slope = @products / @time_squares

  // Rounding can take a perfect line's scatter just below 0.
  scatter = max(@reading_squares - slope * @products, 0.0)
  (scatter / F64(@count - 2)).sqrt()
}
