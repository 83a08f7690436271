# Reviews
## 2027-01-07, at d797fcb
**No bug found.**

### What was tried
- 1,600 pairs of small random traces, against a new model that judges every tick. They had shuffled
  and repeated heartbeats, machines with 9 to 13 of them and with just one, heartbeats after a crash,
  and ticks near the limit. `compare`, `alarms`, `watch` and both of `tune`'s tables agreed with the
  model, with and without `auto`. No threshold that was tried beat a tuned one.
- The owner's 14 cases, and README.md's examples, all match.
- Alarms after silences of up to 4e15 ticks were never more than a tick from exact arithmetic.
- The extremes of thresholds, windows, allowances, `--min-deviation` and `generate`'s options.
- Links, pipes, odd file and machine names, CR and CR LF, a trace given twice or cut short, and a
  full disk.
- `compare`, `tune` and `alarms` on a day of 300 machines, and `tune` on 200,000 machines. None took
  over 12 s or 750 MB.

### For the owner to decide
Each of these was seen. An owner could fairly want it as it is, but it could hurt a user.
1. **`auto` starts at the eleventh heartbeat,** which is NOTES.md's open question. Take
   `interval 100`, `end 1030` and `beat a 0 100 200 300 400 500 640 700 800 900 1000`. With `auto`,
   `normal:8:5` raises a false alarm at 629. The ticket's words would replay it all with 40, which
   raises none, but SPEC.md forbids a detector to see the future.
2. **A calm start makes `auto` jumpier than the default, and nothing warns of that.** With
   `interval 1000`, heartbeats on time from 0 to 11000, and the next at 12010, `normal:8:5` raises a
   false alarm at 12006. Without `auto` there's none. That follows the ticket's "at least 1".
3. **A trace that's cut short at a line's end is scored without a warning.**
   `generate | head -n 390 | compare - fixed:3000` exits with 0, and shows 1 false alarm and 8.28%
   accused. The whole trace has none. `end` is written at the top, so nothing shows the loss.
4. **A name with a space and a number merges machines.** `beat node 1 100 200 300` and
   `beat node 2 100 200 300 400` are one machine, `node`, that's also heard at ticks 1 and 2. The
   summary's "1 machine" is the only sign in `compare`.
5. **A setting can be best while it accuses a machine for nearly all its life,** since the allowance
   doesn't limit the time accused. Add `beat z 0` and `crash z 590000` to the default practice
   trace. `tune --allow 1` marks fixed:2460 best, with 12.75% accused. z's delay counts as 0, which
   lowers the mean from 2156.0 to 1724.8.
6. **A row says "held" on a check trace with no crash to detect.** Tune the default practice trace,
   and check it on `generate --crashes 0 --pauses 0`. All three rows hold, and the summary's
   "0 crashes" is the main sign that detection wasn't checked.
7. **`watch` is slow for a very long table of normal settings,** as for a plot of every tick. On the
   default practice trace, `watch TRACE m1 normal:8 --from 0 --to 600000 --step 1` takes 58 s, and
   three normal settings take 3 min 19 s. `exponential:8` takes 0.3 s. This is the nearest to a bug.
   It's listed here since that work is what guarantees that suspicion never falls, and a table that
   a person could read is quick: 10,000 rows take 0.7 s.
8. **Names that only look alike are two machines,** as NOTES.md says. With `café` typed one way for
   ticks 0, 100 and 200, and the other way for 300 and 400, `fixed:150` raises a false alarm at 350.

## 2027-01-07, a second review, at 084ebca
**No bug found.** The code is the same as above, so this looked where that review didn't.

### What was tried
- The C helper: missing, killed during a run, paused with the program for a minute, on one core, and
  with 16 runs at once. Each run gave the usual answer, or stopped with a message and a failing code.
- The C formula by itself, at 17 million points from 37 deviations below the mean to 140 above. It's
  within 2 parts in 10^13 of long doubles. None of 16 million floats of all sizes scored below 0 or NaN.
- `generate` against NOTES.md's rules on 1,000 random recipes, each then piped into `compare` or
  `tune`. On long traces, the jitter, pauses and losses came at the rates asked for.
- 500 traces with bursts, drift or heavy tails, most with about enough gaps to fill the default
  window. Moving them to Unix microseconds, and reordering or doubling their machines, changed only
  what it should. The 21 default settings read back, the chart's bars fit, and sampled alarms
  matched closed formulas.
- Closed standard streams, an empty environment, a link to the program, UTF-16, and machines named
  `crash`, `-` or `--help`.
- A day of 100 machines as an interleaved log, and with every heartbeat twice; 22 million heartbeats
  of one machine; 7 million alarms; and a 4.4 GB trace of mostly comments. None took over 14 s or
  4.5 GB.

### For the owner to decide
These are also seen, and could hurt a user, though an owner could fairly want them. Points 1 to 8
are still open.

9. **A machine may go on beating long after its crash, with no warning,** since NOTES.md takes those
   heartbeats as already on their way. In the default practice trace, write `crash m5 351` for
   `crash m5 351360`, as if in seconds. `fixed:3000` is still marked best, and its mean delay goes
   from 2696.0 to 90448.3. A crash before the machine's first heartbeat is accepted too.
10. **A restart under the same name gets misleading advice.** README.md asks for a new name, but
    nothing checks that. With `interval 100`, `end 1000`, `beat a 0 100 200 700 800 900 1000` and
    `crash a 250`, `fixed:150` raises an alarm at 350. `compare` says that it missed the crash, and
    "Try a longer trace".
11. **`tune` can answer for other allowances than were meant.** `--allow 1,000` is the list 0 and 1,
    though reports write counts with such commas, and `--window 2,500` is 2 and 500. A repeated
    option keeps only its last value, so `--allow 0 --allow 10` drops 0, and `--check A --check B`
    never opens A.
12. **Two slips in a `beat` line read as other valid lines,** as in point 4. With `interval 1000` and
    `end 3000`, `beat a 0 1 000 2 000 3 000` is ticks 0 to 3, even with no-break spaces, and
    `fixed:1500` raises a false alarm at 1503. With the name left out, `beat 0 100 200 300` is a
    machine named `0`.
13. **A lone CR doesn't end a comment, so mixed line endings can lose a line.** For
    `interval 100\nend 1000\nbeat a 0 100 200 # x\rcrash a 250\n`, `alarms` with `fixed:200` exits
    with 0 and calls the alarm at 400 false. A file with CR endings throughout is refused.
14. **No report shows that `auto` measured a pause,** which README.md and the help warn of. Take
    `interval 100`, `end 30000`, heartbeats every 100 ticks from 0 to 500 and from 1500 to 20000, and
    a crash at 20050. `normal:8` has a delay of 79, and of 2576 with `auto`.
15. **A wide sweep with `tune` is slow, and prints nothing until it's done.** On a day of 100
    machines, the allowances 0 to 100 take 43 s, where one takes about 2 s. On the default practice
    trace, 21 allowances by 99 windows take 22 s.
