# Notes
## Open questions
None.

## Rules that must always hold
1. No experiment, trial or controller ever gives me an output outside the range that I permitted. For a controller, that's the latest range that it accepted, from the moment that I set it.
2. A reading beyond my safety limits stops any of the three at once. However one ends, it stays ended, and gives my original output from then on.
3. An experiment ends by my time limit, with gains or a reason, and a trial ends by it too.
4. I'm offered gains only after as many consecutive cycles as I required have agreed by the rules below, and I'm shown those cycles. None of them is the first cycle, is shorter than my `min_period`, or had its two outputs changed while it ran. They all ran with the hysteresis that I'm shown, and so did the flip that began the first of them.
5. Either choice of gains brings my process to its target and holds it there. That leaves out a process that runs away by itself, one that rings for a long time (a damping ratio under about 0.25), a sensor that clips, a disturbance that repeats, a small, quick response ahead of the main one, and a response that isn't in proportion to the output. It includes a process that just drifts, and one that first moves the wrong way. With noise it's very likely, and not certain.
6. The tuner never widens its hysteresis beyond a quarter of the way from my target to my nearer safety limit, and never uses less than it started with.
7. Correcting a lopsided swing never stops it for good, if the outputs before that correction would still carry the reading past the target.
8. A trial passes only if my readings really stayed within my band of each target, in turn, for three periods.
9. While a trial runs, its outputs are exactly those that the controller gives for the same readings and targets.
10. Giving a controller a range that it refuses, or the one that's already in force, changes nothing.

## Other rules
### The experiment
- Refusing is better than gains that may ring, so long as the advice leads to gains.
- The experiment starts with its first reading. The safety limits apply from then, so they have to allow for a cold start. A reading exactly at a limit is safe.
- Noise is the standard deviation around a straight-line drift. If four times that would reach a safety limit, the experiment ends as too noisy, before the output moves.
- The latest `required_cycles` cycles are judged as each one ends. If their shapes disagree `required_cycles` + 3 times in a row, the hysteresis is widened, even if they're lopsided too. That run is broken by a cycle that has too few readings or is too low or too coarse to count, and by a change of hysteresis.
- Widening triples the hysteresis, or takes it to a quarter of those cycles' mean height if that's more, but stops at rule 6's limit. One that's at or beyond that limit stays as it is.
- If a widened hysteresis keeps the output from flipping for more than three times the longest of the latest cycles, it goes back to what it started as. It may then be widened again.
- A cycle in which the hysteresis changes, even at the flip that begins it, isn't used for corrections. While it's among the latest cycles, their shapes don't count as agreeing.
- The first cycle starts at the first flip. It isn't used for corrections, and nor is a cycle of fewer than 10 readings.
- A cycle is lopsided if the output is high for under 45% or over 55% of it. The outputs are then centered on its mean output, moving at most a quarter of the gap between them and a quarter of the way to an end of the permitted range, and they close in if that range is in the way.
- A flip is overdue once it has taken three times as long as each of the latest cycles, or once as long as one that stalled. The output in use then goes back to what it was before the outputs were last centered, if that pushes harder. After twice that wait, it goes as far as it has ever been on that side. The other output stays where it is.
- A cycle in which that moved an output has stalled, and counts as lopsided. At its end the outputs are centered halfway between the two that it ended with, one `step` to each side or less. For the rest of the experiment, each correction goes a quarter as far toward a cycle's mean output.
- A cycle's height is that of the sine wave that best fits it, from peak to peak.
- Cycles agree if the largest period and height are within `tolerance` of the smallest.
- Their shapes have to agree too, whatever `tolerance` is. From cycle to cycle, the second to fifth harmonics may scatter by 4% of the height (2.5% if only two cycles are required), or by one and a half times what the measured noise explains if that's more.
- A cycle counts only if it has at least 10 readings, changes at least 8 times (changes within 1/64 of it count as one), is more than four times the noise high, and is at least three of the sensor's steps high. So a simulated pure dead time with no noise is refused as too coarse.
- A cycle that's shorter than `min_period` is still used for corrections and for widening.
- While `min_hysteresis` is 0, a flat-topped swing counts only if the reading started within 0.3 of its height from its mean. Otherwise it can't be told from a sensor that only says two values. So a dead time whose original output is at an end of its range needs a `min_hysteresis`, however small.
- A swing with teeth or spikes, as from a process that first moves the wrong way, gets much less integral action than a square one.
- If the reading seems to jump when the output flips, `kd` is limited so that at most half of a jump comes back through it, and `ki` is cut too. The jump is the part of the fifth harmonic that neither lags nor the measured noise explain, so a coarse sensor's steps can pass for one.
- A process that can't be tuned keeps swinging until the time limit. The reason is "no crossing" if the output hasn't flipped for the last quarter of the swing's time. Otherwise it's "too few cycles" if fewer than `required_cycles` have ended since the first, however short they were. Only after those two does it say what was wrong with the latest cycles, and it then names `min_period` first if any of them is shorter than that.

### The controller
- Before its first reading, its output is the starting output, unless a new range has cut that. A new target changes the output only from the next reading at a later time, and doesn't restart a controller that has stopped.
- The integral and the rate are 0 for the first reading. The rate is the reading's, so a new target doesn't change it.
- A range can be set at any time, even before the first reading, and `settings.permitted_outputs` reads it back. It may be wider than the last, and needn't include the starting output. One that leaves out the original output is refused as `:setting(:original_output)`, and any other bad one as `:setting(:permitted_outputs)`.
- An output that was cut to a range stays cut until the next reading at a later time, even if the range is widened first.
- A controller that has stopped accepts and refuses the same ranges as one that's running, and stays stopped.
- The filter closes the share `gap / (filter_time + gap)` of its distance to each reading, where `gap` is the time since the reading before, so it's stable at any spacing.
- The integral moves until the output reaches an end of its range, and no further. It isn't pulled back if the other terms take the output past that end.
- An output that overflows to infinity is cut to the permitted range like any other. Only a NaN stops the controller.
- It checks all of the settings, even those that only the experiment uses, and so does a trial.

### The trial
- The first leg begins at the first reading. The reading that settles a leg belongs to that leg alone, and so does its output, so the next leg's target applies from the reading after, and it counts ringing and overshoot afresh from there.
- A band includes its edges. A reading outside it breaks the leg's stretch, even at a repeated time.
- A leg's `settling_time` runs from its beginning to the first reading of the stretch that settled it.
- A stretch's outputs are the controller's for each of its readings. That includes the trial's last reading, though that call returns the original output.
- Overshoot is the furthest that the reading passed the leg's target, in the direction that the target moved, or 0. It's measured over the whole leg, including its stretch, and the first leg has none.
- A loop is ringing if, within one leg, the reading goes from beyond one side of the band to beyond the other six times, or the output goes from one end of its range to the other six times. Readings within the band, and outputs between the ends, don't reset those counts.
- If one reading could end a trial in several ways, whatever stops the controller comes first, then the time limit, then ringing, and passing comes last.
- The time limit counts from the trial's first reading. When it runs out, the output that's judged to be at an end of its range is the one that was being applied until then.
