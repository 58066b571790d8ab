# Notes
## Open questions
- **Does "any process" include one that runs away by itself,** such as an inverted pendulum? We assume not, since the output has to be held still while the noise is measured. A process that only drifts, such as a tank's level, is included.
- **Which kind of controller are the gains for?** We assume PID, with time in seconds.

## Rules that must always hold
1. I'm never told to set an output outside the range that I permitted.
2. A reading beyond my safety limits ends the experiment at once, and I get my original output back.
3. The experiment ends by my time limit, with gains or a reason. Once it has ended, it stays ended, and my output stays as it originally was.
4. I'm offered gains only after as many consecutive cycles as I required have agreed, and I'm shown those cycles.
5. The first cycle is never used.
6. Either choice of gains brings my process to its target and holds it there.
