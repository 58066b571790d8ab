// Finds PID gains by a relay experiment. The output flips between two values whenever the reading
// crosses its target, and the swing that results shows how the process responds.

pub module

import ./core/settings

pub type Settings = settings.Settings
pub type Range = settings.Range
pub type Effect = settings.Effect
pub type BadSetting = settings.BadSetting
