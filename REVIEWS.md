# Reviews
## 2027-01-07, of b08979d
I tuned, tried and ran simulated processes from a caller of my own. That took in 5,400 drawn ones (lags, dead times, drift, jumps either way, two paths, recirculation, wide hystereses and distant targets), valves that are slow, saturate or have backlash, and most of the gaps that README.md names. I also tried README.md's program from another project, changes of range, pauses, repeated and backward times, far-off clocks, readings near 1e9, and up to 3,000 required cycles. No call panicked or was slow, and I found no fault in the controller's formula or in changing its range. All 600 plain chains of lags and a dead time got gains that held them. Of 582 with two positive paths that got gains, 205 of the 1,164 choices swung for good, as in bug 1. So did both choices for 1 of 600 that recirculate.

### Bugs
Each case has `target` 50, `safe_readings` 0 to 100, `original_output` 50, `permitted_outputs` 0 to 100, `step` 20, `time_limit` 2 hours and no noise, unless it says otherwise. The process starts at rest, and its reading is 50 plus its response to `output - 50`. At each tick, it's read and then moved, and a lag closes `1 - exp(-tick / lag)` of its distance. To run gains, I started a `Controller` from rest and `holding_output` with its target at 52, and looked at periods 150 to 200.

In bugs 1 to 3, the right answer is gains that hold the target, or a reason for giving none. SPEC.md says "any process", and rule 6 of NOTES.md leaves none of these out. Each gave the same outcome in 100 of 100 runs with a noise of 0.01.

1. **If a little of the output reaches the sensor early, both choices are wildly unstable.** A probe that's near its heater is like that.
   - Input: a 1 s tick, and two paths that add up. One has a gain of 1, a dead time of 60 s, and lags of 100 s and 20 s. The other has a gain of 0.05, a dead time of 4 s, and a lag that closes 1/6 of its distance each tick.
   - Right: `kp` 0.8, `ki` 0.005 and `kd` 0 hold it at 52.00, so such gains exist.
   - Seen: gains after 81 s, with a period of 14 s and a height of 0.97. The cautious ones are `kp` 14.7, `ki` 1.18 and `kd` 14.8. With either choice the reading swings from 32 to 70 for good, and the output from 0 to 100. Their trials fail as ringing.
   - **A trial can miss it.** With 0.2 in place of 0.05, the brisk gains (`kp` 5.54, `ki` 0.764, `kd` 7.94) pass a trial that follows the experiment, with `move` 2 and `band` 0.5. Run straight afterward at 50, with that noise, they swing the reading from 40 to 60 within the hour.
2. **A valve that takes time to travel gets gains that never settle.**
   - Input: a 0.1 s tick. The valve follows the output by at most 100 units in 60 s. Then come a gain of 1, a dead time of 2 s and a lag of 1 s.
   - Right: `kp` 0.4, `ki` 0.1 and `kd` 0 hold it at 52.00.
   - Seen: the cautious gains are `kp` 1.60, `ki` 0.123 and `kd` 3.78, and the reading swings from 50.65 to 53.35 for good. The brisk ones swing it from 50.5 to 53.5. Both trials fail as ringing. With that noise, `step` 10 and 40 give the same cycles, but half and twice the gains, and those don't settle either.
   - A valve that moves at once but stops at 45 and 55 does the same, with a dead time of 2 s and a lag of 10 s. Its cautious `kp` is 9.6, and the reading swings from 51.63 to 52.35.
3. **A process that first moves the wrong way gets unstable brisk gains, even without noise.** Rule 6 includes those by name.
   - Input: a 1 s tick, and two paths that add up. One has a gain of 1, a dead time of 30 s and a lag of 40 s. The other has a gain of -0.2, no dead time, and a lag that closes half of its distance each tick.
   - Right: the cautious gains hold it, and so do `kp` 0.5, `ki` 0.01 and `kd` 0.
   - Seen: the brisk gains are `kp` 0.544, `ki` 0.0070 and `kd` 17.4. The reading swings from 40.7 to 62.8 for good, and the output from 0 to 100. Their trial fails as ringing.
4. **A process that cools much more slowly than it heats stops swinging, and the advice doesn't help.**
   - Input: a 1 s tick, a gain of 1, a dead time of 10 s, and a lag that's 100 s while the reading rises and 1,000 s while it falls. `time_limit` is 100 hours.
   - Right: gains, or advice that leads to them, as NOTES.md says. The two outputs start on either side of the 50 that holds the target, and SPEC.md says that lopsided swings are corrected.
   - Seen: it swings until 397 s, and then holds the output at 50 for the rest of the 100 hours. It fails with "the reading wasn't crossing the target: check effect, let the process settle first, or allow a larger step or more time". So does a `step` of 2, 5, 10, 50 or 100, and the last two hold the output at 42.2. If the falling lag is 500 s, a `step` of 20 gets gains, and one of 50 or 100 is told to use a larger one.

### Known gaps, for the owner to decide
README.md or NOTES.md names each of these, and each could hurt a user.
- **Bad gains come with no warning** for a process that runs away, a sensor that clips, a slow sensor that jitters, and a coarse sensor with too small a `min_hysteresis`. A dead heater gets gains too if something else swings the reading, and they take the output to 100. A trial failed each of those that I tried, but nothing makes a caller run one.
- **A pause in the readings winds up the integral,** since the next error counts for the whole pause. The ticket's oven, sent from 180 to 190 degrees, peaks at 192.6. If it wasn't read for the ten minutes before, it peaks at 201.2.
- **After a narrowing, the output can stay at its top while the reading is too high.** That oven, kept under 30% and then given a target of 108, stayed at 30% for 714 s while it was above 108.
- **An unsafe reading can turn the heat up.** With an `original_output` of 50, an oven at 219 degrees got an output of 0, and at 221, past its limit of 220, it got 50 for good. That controller also can't be kept under 45, which is NOTES.md's open question.
- **A trial can pass on almost no evidence.** In each leg, 29 readings a millisecond apart and one more after three periods are enough.
- **A clock that sticks never reaches the time limit.** The experiment was still running after a million readings at one time.

## 2027-01-07, of fd64d26
The code is the same as in the review above, so I tried what that one didn't, from a caller in another project. That took in about 12,000 drawn processes: damped springs, pH curves, unequal heating and cooling, valves that stick or have a dead zone or an equal-percentage curve, outputs that are pulsed, sensors that glitch, readings at random times, cold starts, large changes of target, targets near an end of the output's range, the loosest `tolerance` and the wrong `effect`. Another 12,000 experiments each had one glitch, pause or change of load. None of those stalled or got bad gains, though 2% ran out of time as unsettled. No call panicked, and I found no fault in the controller.

### Bugs
The settings, the simulation and the way that I ran gains are as in the review above, unless a case says otherwise. None of these processes is one that rule 6 of NOTES.md leaves out, or that README.md warns of.

1. **A pH loop gets gains that never settle, whichever you choose.** Its reading is far more sensitive at the target than to either side, though the sensor is true and nothing saturates.
   - Input: a 1 s tick, a gain of 1, a dead time of 10 s, and lags of 100 s and 5 s. If their response is `x`, the reading is `7 + asinh(x / 0.03) / ln 10`, which is a strong acid's titration curve, with a noise of 0.005. `target` is 7, and `safe_readings` 0 to 14. The gains are run at 7.
   - Right: gains that hold the target, or a reason for giving none. `kp` 0.2, `ki` 0.002 and `kd` 0 hold it within 0.01.
   - Seen: the cautious gains are `kp` 2.21, `ki` 0.120 and `kd` 5.56, and the pH swings from 5.5 to 8.5 for good. The brisk ones swing it from 5.2 to 8.8. Both swung in 100 of 100 runs, and their trials (`move` 0.5, `band` 0.1) failed as ringing. A `step` of 10 or 5 is bad too. One of 2 gets gains that hold, but nothing suggests a smaller step.
2. **With the wrong `effect`, a process that first moves the wrong way gets gains of the wrong sign.** That's an easy mistake for its owner, who sees the reading fall when the output goes up.
   - Input: a 0.25 s tick, a gain of 1, a dead time of 2 s, and lags of 100 s and 5 s. The response is the last lag's value, less 15 s times its rate of change. `effect` is `:lowers`, and `safe_readings` 20 to 80.
   - Right: no gains, and "check effect", as it says without that first move. With `:raises` it gets gains that hold it.
   - Seen: gains after 40 s. The cautious ones are `kp` -9.03, `ki` -1.34 and `kd` -4.55. Either choice drives the reading past a safety limit in about two minutes, in a run or in a trial. With a noise of 0.01, 99 of 100 runs did that.
3. **A process that heats more strongly than it cools gets unstable brisk gains.** A Peltier stage is like that.
   - Input: a 1 s tick. `output - 50` has a gain of 1 while it's positive, and 0.25 while it's negative. Then come a dead time of 16 s, and lags of 40 s and 7 s.
   - Right: both choices hold the target, as the cautious one does.
   - Seen: the brisk gains are `kp` 4.06, `ki` 0.0867 and `kd` 60.4, and the reading swings from 51.48 to 52.54 for good. With a noise of 0.01, they swung in 100 of 100 runs, and 5 of those still passed a trial with `move` 2 and `band` 0.5. `holding_output` is 38.2, where 50 holds the target.
   - **If it cools much more strongly, the lopsided swing is never corrected.** Take a gain of 8 for the negative side, a dead time of 3 s, and lags of 60 s and 15 s. After 100 hours and over 2,000 cycles, the outputs are still going back and forth between 40 and 80, and 48 and 88, and it says "allow more time". A `step` of 30 gets gains, but that's only advised "if noise may be the cause", and there's none.
4. **Two glitches in the readings can stop an ordinary process's swing for good.**
   - Input: a 1 s tick, a gain of 1, a dead time of 4 s, and lags of 130 s and 20 s. The readings at 39 s and 51 s are each 2 too high.
   - Right: gains, which take 279 s without the glitches, or advice that names the trouble. The readings are perfect for the rest of the two hours.
   - Seen: from 61 s it holds the output at 50 until the time limit. It fails with "the reading wasn't crossing the target: check effect, let the process settle first, or allow a larger step or more time".
   - With a 0.1 s tick, a noise of 0.02 and 0.3% of the readings 2 too high, 113 of 300 runs failed that way. So did 109 with ten times the time, and 41 with a `step` of 50. A `min_hysteresis` of 1.5 got gains in all 300, but the advice doesn't name it.
5. **A well damped spring gets unstable gains if some of the response goes around it.** This may be another case of bug 1 in the review above.
   - Input: a 0.05 s tick, a gain of 1, a dead time of 0.4 s and a lag of 15 s. The response is 0.4 of that lag's value, plus 0.6 of the position of a spring that follows it, at one radian a second and with a damping ratio of 0.5.
   - Right: `kp` 3, `ki` 0.2 and `kd` 0 hold it at 52.00.
   - Seen: the cautious gains are `kp` 43.7, `ki` 22.4 and `kd` 5.42. The reading swings from 50.6 to 53.2 for good, and the output from 0 to 100. The brisk ones swing it from 51.0 to 52.9. With a noise of 0.01, both swung in 99 of 100 runs.
6. **A trial's `overshoot` leaves out a reading at a repeated time, though that reading breaks the stretch.**
   - Input: a trial with `move` 5, `band` 0.5, a period of 10 s, `kp` 2, `ki` 0.1 and `kd` 0. Each second from 0 s, the reading is exactly its leg's target. At 35 s, in the second leg, there's also a second reading, of 70.
   - Right: 15. README.md says that it's the furthest that the reading passed the target, and NOTES.md that it's measured over the whole leg. tests/watched.tests leaves such readings out too, so if that's meant, those two should say so.
   - Seen: the trial passes, and that leg has a `settling_time` of 6 s and an `overshoot` of 0.

### Known gaps, for the owner to decide
- **A caller that waits whenever it changes the output can get unstable gains.** The experiment waits only at its flips, and the controller at every reading. Take a dead time of 2 s, lags of 140 s and 12 s, a noise of 0.01, and a 1 s tick that's 10 s longer after each change. The cautious gains swing the reading from 49.0 to 54.5, and their trial fails. README.md warns of another spacing only for what a trial shows.
- **The tuner's own gains can turn noise into an output that goes from end to end.** With a 0.25 s tick, a dead time of 1 s, lags of 364 s and 14 s and a noise of 0.265, both choices hold the target within 0.12, but use the whole range from 0 to 100, and their trials fail as ringing. Of 500 drawn processes with a noise of 0.01 to 0.3, the brisk trial failed for 54, and the cautious one for 8.
