# Notes
## Rules that must always hold
1. A detector never sees future heartbeats or the true crash times. Only the choice among settings,
   by `compare` or `tune`, is made with hindsight.
2. Suspicion never falls during an unbroken silence, even when probabilities become too small to
   represent.
3. Each alarm is dated to the first whole tick that reaches its threshold, and no silence that
   reaches it goes without an alarm.
4. Every accusation of a healthy machine counts as a false alarm, and every crash counts as either
   detected or missed.
5. The setting that's called best qualifies: it's within the allowance and misses no crash. So does
   a `tune` row's setting, if any candidate of its kind and window does. Of the settings that either
   was chosen from, none that qualifies is quicker.
6. Giving a setting that `tune` printed to `compare`, with the same trace and `--min-deviation`,
   even `auto`, gives exactly that row's numbers.
7. The check trace never changes which settings are found, or which is called best.
8. A machine's minimum deviation never depends on another machine's heartbeats, and never changes a
   fixed or exponential setting's numbers.
9. No trace is scored in which a machine is heard more than ten intervals after its crash.
10. Every whole practice trace is accepted, and none that has lost its last line.
11. A line ends at LF, at CR LF or at a lone CR, and at nothing else. No mix of those changes an
    answer, or the line that a message names.

## Other rules
### Traces
- Any Unicode space separates words, including a no-break space.
- Names match by their bytes, so two that only look alike are two machines.
- A tick is from 0 to 4,000,000,000,000,000, so that floating point holds it exactly.
- Two heartbeats from one machine on the same tick count as one.
- A heartbeat or a crash after the end is refused. So is a crash of a machine with no heartbeats,
  which is likely a misspelled name, and a trace with no heartbeats at all.
- A heartbeat that's too long after its crash gives way only to its own trace's other mistakes. So
  it's reported before anything that's wrong with `tune`'s check trace, or with the machine or span
  that `watch` is asked for. The message gives the earliest crash line that's at fault.

### Detectors
- A threshold below 1e-307 is refused, since floating point is too coarse there to date an alarm.
- A window is 2 gaps or more, in a setting and in `--window`.
- A machine is watched from its first heartbeat through the trace's last tick.
- A heartbeat is heard before its tick is judged, so one that arrives on the deadline is in time.
- An adaptive detector starts with two guessed gaps, a quarter of an interval (rounded down) to
  either side of the interval. They leave the window like any others.
- The deviation is that of the window as a whole population. Its default minimum is rounded down,
  and is at least 1.
- `auto` doesn't measure the guessed gaps, and the window makes no difference to it.
- `auto` is the only word that `--min-deviation` takes, so `Auto` is a wrong argument.

### Scoring
- An early accusation that stands through a crash is both a false alarm and a detection with no
  delay.
- A machine is down from the tick of its crash, so an alarm on that tick is true.
- An alarm that's raised after a crash, and then cleared by a delayed heartbeat, is neither a false
  alarm nor a detection.

### Reports
- A mean delay and the time accused are printed to the nearest last digit, and a half goes up.
- Finding no best setting exits with 0. `compare` always says why. `tune` only does if nothing
  crashed in its first trace, and says so before the check.
- `watch` cuts suspicion short, and doesn't round it.
- `watch` always shows the last tick of its span, even if that takes a shorter step.

### `tune`
- Each list is sorted, and repeats count once. An empty item or a negative allowance is a wrong
  argument. A zero counts as leading even after a sign, as in `+05`.
- Each allowance has a row for fixed, then exponential at each window, then normal at each window.
  The only window is 100, unless `--window` is given.
- `--check` goes by the second trace's own interval, and marks nothing best.
- Either trace may be `-`, but not both. They're read in order, before anything is printed, and the
  first failure is the one reported. A mistake in the second says "check trace".

### Practice traces
- The same options always give the same trace.
- Every machine is heard at tick 0. Half of them crash by default, rounded up, each between 50% and
  90% of the way through. Those limits are rounded outward to whole ticks.
- Jitter grows evenly from the first machine to the last, and heartbeats never overtake each other.
  None is delayed by more than ten intervals.
- A pause lasts up to two intervals, and puts off all of that machine's later heartbeats.
