// Notices a loop that swings from side to side and doesn't settle.

import ./settings { Range }

const swings_to_ring = 6

type Side = low | high

// Counts the times that a value goes from one side to the other, however long it spends between.
type Swings { latest_side: Side? = none, count: Int = 0 }

fn Swings.add(edit self, is_low: Bool, is_high: Bool) {
  require @count < swings_to_ring

  if not (is_low or is_high) { return }
  side = if is_low { Side.low } else { Side.high }
  if @latest_side is some(latest) and latest != side { @count += 1 }
  @latest_side = side
}

pub type RingingMeter { of_readings: Swings = Swings {}, of_outputs: Swings = Swings {} }

pub fn RingingMeter.new() -> RingingMeter { RingingMeter {} }

pub fn RingingMeter.add(edit self, reading: F64, band: Range, output: F64, permitted: Range) {
  require not @is_ringing()

  @of_readings.add(reading < band.low, reading > band.high)
  @of_outputs.add(output == permitted.low, output == permitted.high)
}

pub fn RingingMeter.is_ringing(self) -> Bool {
  max(@of_readings.count, @of_outputs.count) >= swings_to_ring
}
