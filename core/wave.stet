// The shape of one cycle's readings, and the sine waves that it's made of.
//
// A cycle's period isn't known until it ends, so its readings have to be kept. They're merged into
// segments that grow with the time so far, so that a cycle of any length has only a few thousand.

import math { tau }

// A segment of several readings never covers more than 1/resolution of the cycle.
const resolution = 128

// Changes within 1/change_resolution of the cycle show no more of its shape than one does.
const change_resolution = 64

// Times are counted from the start of the cycle. The area is the value's integral over seconds.
type Segment { start: Duration, end: Duration, area: F64, has_change: Bool }

pub type Wave {
  segments: List<Segment> = [],
  last_value: F64? = none,
  pub readonly readings: Int = 0,
  // The least that one value has differed from the one before, leaving out repeats.
  pub readonly finest_change: F64 = F64.infinity(),
}
  claim 0 <= @readings <= @length().micros()

pub fn Wave.new() -> Wave { Wave {} }

pub fn Wave.length(self) -> Duration { @segments.last()?.end else 0s }

// Adds a value that stands for the time since the one before, so readings may come unevenly.
pub fn Wave.add(edit self, time: Duration, value: F64) {
  proved require time > @length()

  claim @length() == time and @readings == old @readings + 1

  start = @length()
  area = value * (time - start).float_seconds()
  @readings += 1
  previous = replace(edit @last_value, value) else value
  has_change = value != previous
  if has_change {
    @finest_change = min(@finest_change, (value - previous).abs())
  }

  if edit @segments.last() is some(last) and time - last.start <= time / resolution {
    last.end = time
    last.area += area
    last.has_change = last.has_change or has_change
  } else {
    @segments.push(Segment { start, end: time, area, has_change })
  }
}

pub fn Wave.mean(self) -> F64 {
  @segments.sum(segment => segment.area) / @length().float_seconds()
}

// How many times the value changed. A burst of changes counts as one.
pub fn Wave.changes(self) -> Int {
  var count = 0, counted_until = 0s
  for segment in @segments {
    if segment.has_change and segment.end - counted_until > @length() / change_resolution {
      count += 1
      counted_until = segment.end
    }
  }

  count
}

// A sine wave, as the peak-to-peak heights of a sine and a cosine that add up to it.
pub data Harmonic { sine: F64 = 0.0, cosine: F64 = 0.0 }

pub Harmonic is vector

pub fn Harmonic.height(self) -> F64 { @sine.hypot(@cosine) }

// How far it's ahead of a plain sine, in radians.
pub fn Harmonic.phase(self) -> F64 { @cosine.atan2(@sine) }

pub fn Harmonic.advanced(self, angle: F64) -> Harmonic { @turned(at_angle(-angle)) }

fn at_angle(angle: F64) -> Harmonic { Harmonic { sine: angle.sin(), cosine: angle.cos() } }

// Adds two angles, which is much cheaper than working out a new sine and cosine.
fn Harmonic.turned(self, by: Harmonic) -> Harmonic {
  Harmonic {
    sine: @sine * by.cosine + @cosine * by.sine,
    cosine: @cosine * by.cosine - @sine * by.sine,
  }
}

// The sine waves that best fit, which repeat from one to five times in the wave's length. Every
// reading counts, so noise moves them far less than it moves a peak.
pub fn Wave.harmonics(self) -> [Harmonic; 5] {
  seconds = @length().float_seconds()
  frequency = tau / seconds

  var totals = [Harmonic {}; 5]
  for segment in @segments {
    half_width = frequency * (segment.end - segment.start).float_seconds() / 2.0
    first_spread = at_angle(half_width)
    first_middle = at_angle(frequency * segment.start.float_seconds() + half_width)
    var spread = first_spread, middle = first_middle
    for index in 0..5 {
      totals[index] += middle * (segment.area * spread.sine / (F64(index + 1) * half_width))
      spread = spread.turned(first_spread)
      middle = middle.turned(first_middle)
    }
  }

  for edit total in totals { total = total * 4.0 / seconds }
  totals
}
