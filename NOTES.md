# Notes
## Open questions about the spec
- **What is the "error allowance"?** It's taken to be a count of false alarms over the whole trace,
  0 unless given. A missed crash is never allowed, so a crash that comes too near the end of the
  trace for any setting to notice leaves no best setting.
- **Is an early accusation also a detection?** If a machine is accused while it's healthy, and then
  crashes before it's heard again, that counts as a false alarm and as a detection with no delay.
- **Can a machine come back?** No. It crashes at most once, and a heartbeat that arrives after its
  crash is taken to have been on its way. A restarted machine needs a new name.

## Rules that must always hold
1. A detector never sees future heartbeats or the true crash times.
2. Suspicion never falls during an unbroken silence, even when probabilities become too small to
   represent.
3. Each alarm is dated to the first whole tick that reaches its threshold, and no silence that
   reaches it goes without an alarm.
4. Every accusation of a healthy machine counts as a false alarm, and every crash counts as either
   detected or missed.
5. The setting that's called best is within the allowance and misses no crash, and no other such
   setting that was tested is quicker.
