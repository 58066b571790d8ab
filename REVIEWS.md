# Reviews
## 2027-01-07, of b08979d
I tuned, tried and ran simulated processes from a caller of my own. That took in 5,400 drawn ones (lags, dead times, drift, jumps either way, two paths, recirculation, wide hystereses and distant targets), valves that are slow, saturate or have backlash, and most of the gaps that README.md names. I also tried README.md's program from another project, changes of range, pauses, repeated and backward times, far-off clocks, readings near 1e9, and up to 3,000 required cycles. No call panicked or was slow, and I found no fault in the controller's formula or in changing its range. All 600 plain chains of lags and a dead time got gains that held them. Of 582 with two positive paths that got gains, 205 of the 1,164 choices swung for good, as in bug 1. So did both choices for 1 of 600 that recirculate.

### Bugs
Each case has `target` 50, `safe_readings` 0 to 100, `original_output` 50, `permitted_outputs` 0 to 100, `step` 20, `time_limit` 2 hours and no noise, unless it says otherwise. The process starts at rest, and its reading is 50 plus its response to `output - 50`. At each tick, it's read and then moved, and a lag closes `1 - exp(-tick / lag)` of its distance. To run gains, I started a `Controller` from rest and `holding_output` with its target at 52, and looked at periods 150 to 200.

In bugs 1 to 3, the right answer is gains that hold the target, or a reason for giving none. SPEC.md says "any process", and rule 6 of NOTES.md leaves none of these out. Each gave the same outcome in 100 of 100 runs with a noise of 0.01.

1. **If a little of the output reaches the sensor early, both choices are wildly unstable.** A probe that's near its heater is like that.
   - Input: a 1 s tick, and two paths that add up. One has a gain of 1, a dead time of 60 s, and lags of 100 s and 20 s. The other has a gain of 0.05, a dead time of 4 s, and a lag that closes 1/6 of its distance each tick.
   - Right: `kp` 0.8, `ki` 0.005 and `kd` 0 hold it at 52.00, so such gains exist.
   - Seen: gains after 81 s, with a period of 14 s and a height of 0.97. The cautious ones are `kp` 14.7, `ki` 1.18 and `kd` 14.8. With either choice the reading swings from 32 to 70 for good, and the output from 0 to 100. Their trials fail as ringing.
   - **A trial can miss it.** With 0.2 in place of 0.05, the brisk gains (`kp` 5.54, `ki` 0.764, `kd` 7.94) pass a trial that follows the experiment, with `move` 2 and `band` 0.5. Run straight afterward at 50, with that noise, they swing the reading from 40 to 60 within the hour.
2. **A valve that takes time to travel gets gains that never settle.**
   - Input: a 0.1 s tick. The valve follows the output by at most 100 units in 60 s. Then come a gain of 1, a dead time of 2 s and a lag of 1 s.
   - Right: `kp` 0.4, `ki` 0.1 and `kd` 0 hold it at 52.00.
   - Seen: the cautious gains are `kp` 1.60, `ki` 0.123 and `kd` 3.78, and the reading swings from 50.65 to 53.35 for good. The brisk ones swing it from 50.5 to 53.5. Both trials fail as ringing. With that noise, `step` 10 and 40 give the same cycles, but half and twice the gains, and those don't settle either.
   - A valve that moves at once but stops at 45 and 55 does the same, with a dead time of 2 s and a lag of 10 s. Its cautious `kp` is 9.6, and the reading swings from 51.63 to 52.35.
3. **A process that first moves the wrong way gets unstable brisk gains, even without noise.** Rule 6 includes those by name.
   - Input: a 1 s tick, and two paths that add up. One has a gain of 1, a dead time of 30 s and a lag of 40 s. The other has a gain of -0.2, no dead time, and a lag that closes half of its distance each tick.
   - Right: the cautious gains hold it, and so do `kp` 0.5, `ki` 0.01 and `kd` 0.
   - Seen: the brisk gains are `kp` 0.544, `ki` 0.0070 and `kd` 17.4. The reading swings from 40.7 to 62.8 for good, and the output from 0 to 100. Their trial fails as ringing.
4. **A process that cools much more slowly than it heats stops swinging, and the advice doesn't help.**
   - Input: a 1 s tick, a gain of 1, a dead time of 10 s, and a lag that's 100 s while the reading rises and 1,000 s while it falls. `time_limit` is 100 hours.
   - Right: gains, or advice that leads to them, as NOTES.md says. The two outputs start on either side of the 50 that holds the target, and SPEC.md says that lopsided swings are corrected.
   - Seen: it swings until 397 s, and then holds the output at 50 for the rest of the 100 hours. It fails with "the reading wasn't crossing the target: check effect, let the process settle first, or allow a larger step or more time". So does a `step` of 2, 5, 10, 50 or 100, and the last two hold the output at 42.2. If the falling lag is 500 s, a `step` of 20 gets gains, and one of 50 or 100 is told to use a larger one.

### Known gaps, for the owner to decide
README.md or NOTES.md names each of these, and each could hurt a user.
- **Bad gains come with no warning** for a process that runs away, a sensor that clips, a slow sensor that jitters, and a coarse sensor with too small a `min_hysteresis`. A dead heater gets gains too if something else swings the reading, and they take the output to 100. A trial failed each of those that I tried, but nothing makes a caller run one.
- **A pause in the readings winds up the integral,** since the next error counts for the whole pause. The ticket's oven, sent from 180 to 190 degrees, peaks at 192.6. If it wasn't read for the ten minutes before, it peaks at 201.2.
- **After a narrowing, the output can stay at its top while the reading is too high.** That oven, kept under 30% and then given a target of 108, stayed at 30% for 714 s while it was above 108.
- **An unsafe reading can turn the heat up.** With an `original_output` of 50, an oven at 219 degrees got an output of 0, and at 221, past its limit of 220, it got 50 for good. That controller also can't be kept under 45, which is NOTES.md's open question.
- **A trial can pass on almost no evidence.** In each leg, 29 readings a millisecond apart and one more after three periods are enough.
- **A clock that sticks never reaches the time limit.** The experiment was still running after a million readings at one time.
