# Notes
## Open questions
None.

## Rules that must always hold
1. I'm never told to set an output outside the range that I permitted.
2. A reading beyond my safety limits ends the experiment at once, and I get my original output back.
3. The experiment ends by my time limit, with gains or a reason. Once it has ended, it stays ended, and my output stays as it originally was.
4. I'm offered gains only after as many consecutive cycles as I required have agreed, and I'm shown those cycles.
5. The first cycle is never used.
6. Either choice of gains brings my process to its target and holds it there. That leaves out a process that runs away by itself, one that rings for a long time (a damping ratio under about 0.25), a sensor that clips, a disturbance that repeats, a small, quick response ahead of the main one, and a response that isn't in proportion to the output. It includes a process that just drifts, and one that first moves the wrong way. With noise it's very likely, and not certain.
7. The tuner never widens its hysteresis beyond a quarter of the way from my target to my nearer safety limit, and never uses less than it started with.
8. I'm offered gains only from consecutive cycles that agree by the rules below, however the hysteresis has changed, and that all ran with the hysteresis that I'm shown. So did the flip that began the first of them.
9. Neither a controller nor a trial ever gives an output outside my range. For a controller that's the latest range that it accepted, from the moment that I set it. An unsafe reading stops either at once and for good, with my original output.
10. A trial ends by my time limit, and passes only if my readings really stayed within my band of each target, in turn, for three periods.
11. While a trial runs, its outputs are exactly those that the controller gives for the same readings and targets.
12. A change of range that's refused changes nothing.
13. Setting the range that's already in force changes no later output.
14. Gains never come from a cycle that's shorter than my `min_period`, or from one during which the two outputs changed.
15. Correcting a lopsided swing never stops it for good, if the outputs before that correction would still carry the reading past the target.
16. An ordinary process that gets good gains still gets them, about as soon, after any change to the package.

## Other rules
### The experiment
- Refusing is better than gains that may ring, so long as the advice leads to gains.
- The experiment starts with its first reading. A time that goes backward ends it. A reading at a repeated time is only checked for safety.
- A reading exactly at a safety limit is safe. The limits apply from the first reading, so they have to allow for a cold start.
- Noise is the standard deviation around a straight-line drift. It's measured for `noise_time`, and for at least 20 readings.
- To flip the output, the reading has to pass the target by the hysteresis. That starts as four times the noise, or `min_hysteresis` if that's more. If that would reach a safety limit, the experiment ends before the output moves.
- The latest `required_cycles` cycles are judged as each one ends. If their shapes disagree `required_cycles` + 3 times in a row, the hysteresis is widened, even if they're lopsided too. That run is broken by a cycle that has too few readings or is too low or too coarse to count, and by a change of hysteresis.
- Widening triples the hysteresis, or takes it to a quarter of those cycles' mean height if that's more, but stops at rule 7's limit. One that's at or beyond that limit stays as it is.
- If a widened hysteresis leaves the output still for more than three times the longest of the latest cycles, it goes back to what it started as. It may then be widened again.
- A cycle in which the hysteresis changes, even at the flip that begins it, isn't used for gains or for corrections. While it's among the latest cycles, their shapes don't count as agreeing.
- The two outputs start one `step` to each side of the original, cut short at the permitted range.
- The first cycle starts at the first flip. It isn't used for corrections either.
- A cycle is lopsided if the output is high for under 45% or over 55% of it. The outputs are then centered on its mean output, moving at most a quarter of the gap between them and a quarter of the way to an end of the permitted range, and they close in if that range is in the way. So they may end up more than `step` from the original.
- A flip is overdue once it has taken three times as long as each of the latest cycles, or once as long as one that stalled. The output in use then goes back to what it was before the outputs were last centered, if that pushes harder. After twice that wait, it goes as far as it has ever been on that side. The other output stays where it is.
- A cycle in which that moved an output has stalled, and counts as lopsided. At its end the outputs are centered halfway between the two that it ended with, one `step` to each side or less. For the rest of the experiment, each correction goes a quarter as far toward a cycle's mean output.
- A cycle's height is that of the sine wave that best fits it, from peak to peak.
- Cycles agree if the largest period and height are within `tolerance` of the smallest.
- Their shapes have to agree too, whatever `tolerance` is. From cycle to cycle, the second to fifth harmonics may scatter by 4% of the height (2.5% if only two cycles are required), or by one and a half times what the measured noise explains if that's more.
- A cycle counts only if it has at least 10 readings, changes at least 8 times (changes within 1/64 of it count as one), is more than four times the noise high, and is at least three of the sensor's steps high. So a simulated pure dead time with no noise is refused as too coarse.
- A cycle that's shorter than `min_period` is still used for corrections and for widening. If time runs out with one among the latest, `min_period` is named ahead of anything else that's wrong with them.
- While `min_hysteresis` is 0, a flat-topped swing counts only if the reading started within 0.3 of its height from its mean. Otherwise it can't be told from a sensor that only says two values. So a dead time whose original output is at an end of its range needs a `min_hysteresis`, however small.
- A swing with teeth or spikes, as from a process that first moves the wrong way, gets much less integral action than a square one.
- If the reading seems to jump when the output flips, `kd` is limited so that at most half of a jump comes back through it, and `ki` is cut too. The jump is the part of the fifth harmonic that neither lags nor the measured noise explain, so a coarse sensor's steps can pass for one.
- `holding_output` is the cycles' mean output, kept within the permitted range.
- A process that can't be tuned keeps swinging until the time limit. The reason is "no crossing" if the output was still for the last quarter of the swing's time, and otherwise it's what was wrong with the latest cycles.

### The controller
- Before its first reading, its output is the starting output, unless a new range has cut that. A new target changes the output only from the next reading at a later time, and doesn't restart a controller that has stopped.
- An output that was cut to a range stays cut until the next reading at a later time, even if the range is widened first.
- A controller that has stopped accepts and refuses the same ranges as one that's running, and stays stopped.
- Each reading's error counts for the whole time since the reading before. The filter closes the share `gap / (filter_time + gap)` of its distance to each reading, so it's stable at any spacing.
- The integral moves until the output reaches an end of its range, and no further. It isn't pulled back if the other terms take the output past that end.
- An output that overflows to infinity is cut to the permitted range like any other. Only a NaN stops the controller.
- It checks all of the settings, even those that only the experiment uses.

### The trial
- The first leg begins at the first reading. The reading that settles a leg belongs to that leg alone, and so does its output, so the next leg counts ringing and overshoot afresh from the reading after.
- A stretch's outputs are the controller's for each of its readings. That includes the trial's last reading, though that call returns the original output.
- Overshoot is measured over the whole leg, including its stretch, but leaves out a reading at a repeated time.
- Readings within the band, and outputs between the ends of their range, don't reset the count toward ringing.
- If one reading could end a trial in several ways, whatever stops the controller comes first, then the time limit, then ringing, and passing comes last.
- When time runs out, the output that's judged to be at an end of its range is the one that was being applied until then.
