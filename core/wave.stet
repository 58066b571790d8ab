// The shape of one cycle's readings, and the sine waves that it's made of.
//
// A cycle's period isn't known until it ends, so its readings have to be kept. They're merged into
// segments that grow with the time so far, so that a cycle of any length has only a few thousand.

import math { tau }

// A segment of several readings never covers more than 1/resolution of the cycle.
const resolution = 128

// Times are counted from the start of the cycle. The area is the value's integral over seconds.
type Segment { start: Duration, end: Duration, area: F64 }

pub type Wave {
  segments: List<Segment> = [],
  last_value: F64? = none,
  pub readonly readings: Int = 0,
  // The least that one value has differed from the one before, leaving out repeats.
  pub readonly finest_change: F64 = F64.infinity(),
}

pub fn Wave.new() -> Wave { Wave {} }

pub fn Wave.length(self) -> Duration { @segments.last()?.end else 0s }

// Adds a value that stands for the time since the one before, so readings may come unevenly. `time`
// has to be later than that one's.
pub fn Wave.add(edit self, time: Duration, value: F64) {
  start = @length()
  area = value * (time - start).float_seconds()
  @readings += 1
  if replace(edit @last_value, value) is some(previous) and value != previous {
    @finest_change = min(@finest_change, (value - previous).abs())
  }

  if edit @segments.last() is some(last) and time - last.start <= time / resolution {
    last.end = time
    last.area += area
  } else {
    @segments.push(Segment { start, end: time, area })
  }
}

// The peak-to-peak height of the sine wave that best fits, among those that repeat `harmonic` times
// in the wave's length. Every reading counts, so noise moves it far less than it moves a peak.
pub fn Wave.height(self, harmonic: Int) -> F64 {
  seconds = @length().float_seconds()
  frequency = tau * F64(harmonic) / seconds

  var sine_part = 0.0, cosine_part = 0.0
  for segment in @segments {
    half_width = frequency * (segment.end - segment.start).float_seconds() / 2.0
    middle = frequency * segment.start.float_seconds() + half_width
    weight = segment.area * half_width.sin() / half_width
    sine_part += weight * middle.sin()
    cosine_part += weight * middle.cos()
  }

  4.0 * sine_part.hypot(cosine_part) / seconds
}
