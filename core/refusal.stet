// Why a controller or a trial can't be made from what it was given, or why a controller refuses a
// new target or range.

import ./gains { Gains }
import ./leg { Leg, Plan }
import ./settings { BadSetting, Effect, Range, Settings }

// Each case is named after what's wrong.
pub type Refusal =
  | setting(BadSetting)
  | starting_output
  | kp
  | ki
  | kd
  | filter_time
  | band
  | move
  | unsafe_band

pub Refusal is Shown {
  fn text(self) -> Text {
    match self {
      :setting(mistake) => "{mistake}"
      :starting_output => "the starting or holding output must be within permitted_outputs"
      :kp => "kp must be finite, and above 0 if effect is raises or below 0 if it's lowers"
      :ki => "ki must be finite, and either 0 or of the same sign as kp"
      :kd => "kd must be finite, and either 0 or of the same sign as kp"
      :filter_time => "filter_time must be 0 or more"
      :band => "band must be above 0, and at least four times the tuning's noise"
      :move => "move must be more than twice band, up or down"
      :unsafe_band =>
        "the bands around target and target + move must lie strictly within safe_readings"
    }
  }
}

// Each test says what's right and is then negated, so that a NaN fails it.
pub fn controller_refusal(settings: Settings, gains: Gains, starting_output: F64) -> Refusal? {
  if settings.mistake() is some(mistake) { return :setting(mistake) }
  if not settings.permitted_outputs.has(starting_output) { return :starting_output }

  if not suits(gains.kp, settings.effect) or gains.kp == 0.0 { return :kp }
  if not suits(gains.ki, settings.effect) { return :ki }
  if not suits(gains.kd, settings.effect) { return :kd }
  if gains.filter_time < 0s { return :filter_time }
  none
}

// Whether a gain is finite, and doesn't push the reading away from its target.
fn suits(gain: F64, effect: Effect) -> Bool {
  gain.is_finite() and if effect == :raises { gain >= 0.0 } else { gain <= 0.0 }
}

pub fn plan_refusal(plan: Plan, noise: F64, safe_readings: Range) -> Refusal? {
  if not (plan.band > 0.0 and plan.band >= 4.0 * noise) { return :band }
  if not (plan.move.abs() > 2.0 * plan.band) { return :move }
  for leg in [Leg.first, Leg.second] {
    Range { low, high } = plan.band_of(leg)
    if not (safe_readings.surrounds(low) and safe_readings.surrounds(high)) { return :unsafe_band }
  }

  none
}

// What a controller needs, for claims.
pub spec fn can_control(settings: Settings, gains: Gains, starting_output: F64) -> Bool {
  Gains { kp, ki, kd, filter_time } = gains
  settings.mistake() is none
    and settings.permitted_outputs.low <= starting_output <= settings.permitted_outputs.high
    and filter_time >= 0s
    and kp.is_finite()
    and ki.is_finite()
    and kd.is_finite()
    and match settings.effect {
      :raises => kp > 0.0 and ki >= 0.0 and kd >= 0.0
      :lowers => kp < 0.0 and ki <= 0.0 and kd <= 0.0
    }
}

// What a trial needs as well, for claims.
pub spec fn can_try(settings: Settings, noise: F64, move: F64, band: F64) -> Bool {
  Settings { target, safe_readings, .. } = settings
  band > 0.0
    and band >= 4.0 * noise
    and (move > 2.0 * band or -move > 2.0 * band)
    and safe_readings.low < target - band
    and target + band < safe_readings.high
    and safe_readings.low < target + move - band
    and target + move + band < safe_readings.high
}
