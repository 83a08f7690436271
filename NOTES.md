# Notes
## Open questions about the spec
- **Does a heartbeat that's too long after its crash also give way to mistakes outside its trace?**
  For now it only gives way to that trace's own. So it's reported before anything that's wrong with
  `tune`'s check trace, or with the machine or span that `watch` is asked for.

## Rules that must always hold
1. A detector never sees future heartbeats or the true crash times. Only the choice among settings,
   by `compare` or `tune`, is made with hindsight.
2. Suspicion never falls during an unbroken silence, even when probabilities become too small to
   represent.
3. Each alarm is dated to the first whole tick that reaches its threshold, and no silence that
   reaches it goes without an alarm.
4. Every accusation of a healthy machine counts as a false alarm, and every crash counts as either
   detected or missed.
5. The setting that's called best is within the allowance and misses no crash, and no other such
   setting that was tested is quicker.
6. If any candidate of a `tune` row's kind and window is within the allowance and misses no crash,
   the row's setting is such a one, and no other is quicker.
7. Giving a setting that `tune` printed to `compare`, with the same trace and `--min-deviation`,
   even `auto`, gives exactly that row's numbers.
8. The check trace never changes which settings are found, or which is called best.
9. One machine's heartbeats never change another machine's minimum deviation.
10. `--min-deviation auto` changes no fixed or exponential setting's numbers.
11. No trace is scored in which a machine is heard more than ten intervals after its crash.
12. Every whole practice trace is accepted, and none that has lost its last line.
13. The choice of line endings never changes an answer, or the line that a message names.

## Other rules
### Traces
- `interval` and `end` are each required once. Lines may come in any order, and `#` starts a comment.
- A line ends at LF, at CR LF or at a lone CR, in any mix, and at nothing else.
- Any Unicode space separates words, including a no-break space.
- Names match by their bytes, so two that only look alike are two machines.
- A heartbeat that's too long after its crash is reported only if that trace has no other mistake.
  The message gives the earliest crash line that's at fault.
- A tick is from 0 to 4,000,000,000,000,000, so that floating point holds it exactly.
- Heartbeats are sorted, and two from one machine on the same tick count as one.
- A heartbeat or a crash after the end is refused. So is a crash of a machine with no heartbeats,
  which is likely a misspelled name, and a trace with no heartbeats at all.

### Detectors
- A threshold below 1e-307 is refused, since floating point is too coarse there to date an alarm.
- An alarm is dated by the computed suspicion, and not by the exact one.
- A machine is watched from its first heartbeat through the trace's last tick.
- A heartbeat is heard before its tick is judged, so one that arrives on the deadline is in time.
- An adaptive detector starts with two guessed gaps, a quarter of an interval (rounded down) to
  either side of the interval. They leave the window like any others. A window is 2 gaps or more.
- Every gap is learned, even one that raised an alarm.
- The deviation is that of the window as a whole population. It's never less than `--min-deviation`,
  which by default is a twentieth of the interval, rounded down, and at least 1.
- With `--min-deviation auto`, a machine has that default until its eleventh heartbeat. From then on
  it has half the range of its first ten gaps, rounded down, and at least 1. The guessed gaps don't
  count, and the window makes no difference.
- `auto` is the only word that `--min-deviation` takes, so `Auto` is a wrong argument.

### Scoring
- The allowance is a count of false alarms over the whole trace, 0 unless given. It doesn't limit
  the time accused, and never excuses a missed crash.
- An early accusation that stands through a crash is both a false alarm and a detection with no
  delay.
- A machine is down from the tick of its crash, so an alarm on that tick is true.
- An alarm that's raised after a crash, and then cleared by a delayed heartbeat, is neither a false
  alarm nor a detection.
- Settings are ranked by mean delay. A tie goes to fewer false alarms, and then to the earlier one.
- A mean delay and the time accused are printed to the nearest last digit, and a half goes up.
- If nothing crashed, or no setting qualifies, `compare` says why none is best, and exits with 0.
- `watch` cuts suspicion short, and doesn't round it.
- `watch` always shows the last tick of its span, even if that takes a shorter step.

### Tuning
- Allowances default to 0, and windows to 100. Each list is sorted, and repeats count once. An empty
  item, a negative allowance or a window below 2 is a wrong argument. So is a leading zero, even
  after a sign, as in `+05`.
- Each allowance has a row for fixed, then exponential at each window, then normal at each window.
- The candidates are every whole number from 1 for fixed, and every multiple of 0.001 from 0.001 to
  1,000,000 for the others.
- A row shows the candidate with the least mean delay among those that are within the allowance and
  miss no crash. A tie goes to fewer false alarms, and then to the lower threshold.
- If nothing crashed, or all those within the allowance miss a crash, it shows the lowest within the
  allowance. If none is within the allowance, it shows the highest.
- Each allowance's best row is marked by `compare`'s rule. Finding no best exits with 0, and is only
  explained if nothing crashed.
- `--check` scores the same settings as `compare` would on the second trace, with that trace's own
  interval. Nothing is marked best there, and a row with neither remark says "held".
- With `auto`, each machine of the check trace is measured afresh on that trace, whatever its name.
- The sentence that nothing crashed is said of the first trace alone, before the check.
- Either trace may be `-`, but not both. They're read in order, before anything is printed, and the
  first failure is the one reported. A mistake in the second says "check trace".

### Practice traces
- The same options always give the same trace.
- Every machine is heard at tick 0. Half of them crash by default, rounded up, each between 50% and
  90% of the way through. Those limits are rounded outward to whole ticks.
- Jitter grows evenly from the first machine to the last, and heartbeats never overtake each other.
  None is delayed by more than ten intervals.
- A pause lasts up to two intervals, and puts off all of that machine's later heartbeats.
