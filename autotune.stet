// Finds PID gains by a relay experiment. The output flips between two values whenever the reading
// crosses its target, and the swing that results shows how the process responds.
//
// The caller owns the clock, the sensor and the output. It passes each reading to `Tuner.update`,
// and applies the output that comes back.

pub module

import ./core/failure
import ./core/noise { NoiseMeter }
import ./core/relay { Relay, hysteresis_for }
import ./core/settings as configuration

pub type Settings = configuration.Settings
pub type Range = configuration.Range
pub type Effect = configuration.Effect
pub type BadSetting = configuration.BadSetting
pub type Failure = failure.Failure

type Stage = measuring_noise(NoiseMeter) | swinging(Relay) | failed(Failure)

// When the first and the latest readings were taken, by the caller's clock.
type Times { first: Duration, latest: Duration }

// One experiment, which starts with its first reading.
pub type Tuner { pub readonly settings: Settings, stage: Stage, times: Times? = none }

pub fn Tuner.new(settings: Settings) -> Tuner fails BadSetting {
  if settings.mistake() is some(mistake) { fail mistake }
  Tuner { settings, stage: :measuring_noise(NoiseMeter.new()) }
}

// Takes a reading, and returns the output to apply until the next one. `now` is the time of the
// reading, counted from any fixed moment. The call that ends the experiment returns the original
// output, and so does every call after it.
pub fn Tuner.update(edit self, now: Duration, reading: F64) -> F64 {
  if @is_running() {
    @advance(now, reading) catch reason { @stage = :failed(reason) }
  }

  @output()
}

// Ends the experiment if it's still running, and returns the original output.
pub fn Tuner.cancel(edit self) -> F64 {
  if @is_running() { @stage = :failed(:canceled) }
  @output()
}

pub fn Tuner.is_running(self) -> Bool { @stage is :measuring_noise(_) | :swinging(_) }

// The output that should be applied now.
pub fn Tuner.output(self) -> F64 {
  if @stage is :swinging(relay) { relay.output(@settings) } else { @settings.original_output }
}

// Says why there are no gains.
pub fn Tuner.tuning(self) fails Failure {
  match @stage {
    :measuring_noise(_) | :swinging(_) => fail :still_running
    :failed(reason) => fail reason
  }
}

fn Tuner.advance(edit self, now: Duration, reading: F64) fails Failure {
  if not @settings.safe_readings.has(reading) { fail :unsafe_reading(reading) }

  if @times is some(times) {
    if now < times.latest { fail :clock_went_backward }

    // A coarse clock gives several readings the same time. Only the first is measured.
    if now == times.latest { return }
  }

  first = @times?.first else now
  @times = Times { first, latest: now }
  elapsed = now - first
  if elapsed >= @settings.time_limit { fail :timed_out }

  match edit @stage {
    :measuring_noise(meter) => {
      meter.add(elapsed, reading)
      if elapsed >= @settings.noise_time and meter.noise() is some(noise) {
        hysteresis = hysteresis_for(@settings, noise)
        if not @settings.has_room_for(hysteresis) { fail :too_noisy(noise) }
        @stage = :swinging(Relay.new(@settings, hysteresis, reading))
      }
    }
    :swinging(relay) => _ = relay.follow(@settings.target, reading)
    :failed(_) => {}
  }
}
