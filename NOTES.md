# Notes
## Open questions about the spec
- **What is the "error allowance"?** It's taken to be a count of false alarms over the whole trace,
  0 unless given. A missed crash is never allowed, so a crash that comes too near the end of the
  trace for any setting to notice leaves no best setting.
- **Is an early accusation also a detection?** If a machine is accused while it's healthy, and then
  crashes before it's heard again, that counts as a false alarm and as a detection with no delay.
  So with a large enough allowance, a setting that accuses nearly all the time is called best. The
  alternative is to limit the time accused as well.
- **Can a machine come back?** No. It crashes at most once, and a heartbeat that arrives after its
  crash is taken to have been on its way. A restarted machine needs a new name.
- **Is an alarm dated by the computed suspicion, or the exact one?** By the computed one, since the
  spec names erfc. They can be a tick apart once a silence lasts around a trillion ticks. The
  alternative is higher precision than erfc has.
- **Are two names that look alike one machine?** Only if their bytes are the same. So a zero-width
  space, or an accent that's typed another way, makes a second machine. The alternative is to merge
  or refuse such names.

## Rules that must always hold
1. A detector never sees future heartbeats or the true crash times.
2. Suspicion never falls during an unbroken silence, even when probabilities become too small to
   represent.
3. Each alarm is dated to the first whole tick that reaches its threshold, and no silence that
   reaches it goes without an alarm.
4. Every accusation of a healthy machine counts as a false alarm, and every crash counts as either
   detected or missed.
5. The setting that's called best is within the allowance and misses no crash, and no other such
   setting that was tested is quicker.

## Other rules
### Traces
- `interval` and `end` are each required once. Lines may come in any order, and `#` starts a comment.
- Any Unicode space separates words, including a no-break space.
- A tick is from 0 to 4,000,000,000,000,000, so that floating point holds it exactly.
- Heartbeats are sorted, and two from one machine on the same tick count as one.
- A heartbeat or a crash after the end is refused. So is a crash of a machine with no heartbeats,
  which is likely a misspelled name, and a trace with no heartbeats at all.

### Detectors
- A threshold below 1e-307 is refused, since floating point is too coarse there to date an alarm.
- A machine is watched from its first heartbeat through the trace's last tick.
- A heartbeat is heard before its tick is judged, so one that arrives on the deadline is in time.
- An adaptive detector starts with two guessed gaps, a quarter of an interval (rounded down) to
  either side of the interval. They leave the window like any others. A window is 2 gaps or more.
- Every gap is learned, even one that raised an alarm.
- The deviation is that of the window as a whole population. It's never less than `--min-deviation`,
  which by default is a twentieth of the interval, rounded down, and at least 1.

### Scoring
- A machine is down from the tick of its crash, so an alarm on that tick is true.
- An alarm that's raised after a crash, and then cleared by a delayed heartbeat, is neither a false
  alarm nor a detection.
- Settings are ranked by mean delay. A tie goes to fewer false alarms, and then to the earlier one.
- A mean delay and the time accused are printed to the nearest last digit, and a half goes up.
- If nothing crashed, or no setting qualifies, `compare` says why none is best, and exits with 0.
- `watch` cuts suspicion short, and doesn't round it.
- `watch` always shows the last tick of its span, even if that takes a shorter step.

### Practice traces
- The same options always give the same trace.
- Every machine is heard at tick 0. Half of them crash by default, rounded up, each between 50% and
  90% of the way through. Those limits are rounded outward to whole ticks.
- Jitter grows evenly from the first machine to the last, and heartbeats never overtake each other.
- A pause lasts up to two intervals, and puts off all of that machine's later heartbeats.
