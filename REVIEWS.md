# Reviews
## 2027-01-07, at d797fcb
**No bug found.**

### What was tried
- 1,600 pairs of small random traces, against a new model that judges every tick. They had shuffled
  and repeated heartbeats, machines with 9 to 13 of them and with just one, heartbeats after a crash,
  and ticks near the limit. `compare`, `alarms`, `watch` and both of `tune`'s tables agreed with the
  model, with and without `auto`. No threshold that was tried beat a tuned one.
- The owner's 14 cases, and README.md's examples, all match.
- Alarms after silences of up to 4e15 ticks were never more than a tick from exact arithmetic.
- The extremes of thresholds, windows, allowances, `--min-deviation` and `generate`'s options.
- Links, pipes, odd file and machine names, CR and CR LF, a trace given twice or cut short, and a
  full disk.
- `compare`, `tune` and `alarms` on a day of 300 machines, and `tune` on 200,000 machines. None took
  over 12 s or 750 MB.

### For the owner to decide
Each of these was seen. An owner could fairly want it as it is, but it could hurt a user.
1. **`auto` starts at the eleventh heartbeat,** which is NOTES.md's open question. Take
   `interval 100`, `end 1030` and `beat a 0 100 200 300 400 500 640 700 800 900 1000`. With `auto`,
   `normal:8:5` raises a false alarm at 629. The ticket's words would replay it all with 40, which
   raises none, but SPEC.md forbids a detector to see the future.
2. **A calm start makes `auto` jumpier than the default, and nothing warns of that.** With
   `interval 1000`, heartbeats on time from 0 to 11000, and the next at 12010, `normal:8:5` raises a
   false alarm at 12006. Without `auto` there's none. That follows the ticket's "at least 1".
3. **A trace that's cut short at a line's end is scored without a warning.**
   `generate | head -n 390 | compare - fixed:3000` exits with 0, and shows 1 false alarm and 8.28%
   accused. The whole trace has none. `end` is written at the top, so nothing shows the loss.
4. **A name with a space and a number merges machines.** `beat node 1 100 200 300` and
   `beat node 2 100 200 300 400` are one machine, `node`, that's also heard at ticks 1 and 2. The
   summary's "1 machine" is the only sign in `compare`.
5. **A setting can be best while it accuses a machine for nearly all its life,** since the allowance
   doesn't limit the time accused. Add `beat z 0` and `crash z 590000` to the default practice
   trace. `tune --allow 1` marks fixed:2460 best, with 12.75% accused. z's delay counts as 0, which
   lowers the mean from 2156.0 to 1724.8.
6. **A row says "held" on a check trace with no crash to detect.** Tune the default practice trace,
   and check it on `generate --crashes 0 --pauses 0`. All three rows hold, and the summary's
   "0 crashes" is the main sign that detection wasn't checked.
7. **`watch` is slow for a very long table of normal settings,** as for a plot of every tick. On the
   default practice trace, `watch TRACE m1 normal:8 --from 0 --to 600000 --step 1` takes 58 s, and
   three normal settings take 3 min 19 s. `exponential:8` takes 0.3 s. This is the nearest to a bug.
   It's listed here since that work is what guarantees that suspicion never falls, and a table that
   a person could read is quick: 10,000 rows take 0.7 s.
8. **Names that only look alike are two machines,** as NOTES.md says. With `café` typed one way for
   ticks 0, 100 and 200, and the other way for 300 and 400, `fixed:150` raises a false alarm at 350.
