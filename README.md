# Heartbeat Suspicion Lab
This command is for students of distributed systems. Machines send heartbeats to show that they're
alive, and a failure detector raises an alarm when one has been silent for too long. But a silent
machine may only be slow. The lab replays a *trace*, which is a record of heartbeats and true
crashes, through several detectors. It shows the trade between noticing crashes quickly and accusing
healthy machines.

## Build it
You need Stet, a C compiler and the GNU C library. Run these commands, and the examples below, in
the project's top folder.

    stet build -o tmp/suspicion
    export PATH="$PWD/tmp:$PATH"

If you move the program, keep the folder suspicion.foreign beside it.

## Try it
The lab's main job is to compare *settings*. A setting is a kind of detector and a threshold.
`fixed:2000` raises an alarm after 2,000 ticks of silence, where a tick is the trace's unit of time.
`normal:8` learns a machine's usual gaps between heartbeats, and raises an alarm when it puts the
chance of so long a silence at one in 10^8.

This example makes up a practice trace with `generate`. `compare` then reads it from `-`, which is
standard input, and finds the quickest of six settings that raises at most 10 false alarms.

```
$ suspicion generate | suspicion compare - fixed:1250 fixed:2000 fixed:3000 normal:2 normal:8 normal:400 --allow 10
8 machines, 4,016 heartbeats and 4 crashes, up to tick 600000.

             false     time   missed    mean  worst
setting     alarms  accused  crashes   delay  delay       jumpy|slow
fixed:1250      34    0.13%        0   946.0   1212  !!!!!!!!!!|##          over allowance
fixed:2000       3    0.01%        0  1696.0   1962        !!!!|####
fixed:3000       0       0%        0  2696.0   2962            |#####
normal:2        36    0.14%        0   959.5   1305  !!!!!!!!!!|##          over allowance
normal:8         4    0.07%        0  1329.3   1788       !!!!!|###         <- best
normal:400       0       0%        0  5513.0   7249            |##########

Allowance: 10 false alarms.
Best tested: normal:8, with 4 false alarms and a mean delay of 1329.3 ticks.
```

A false alarm accuses a healthy machine, and the time accused is the share of the machines' healthy
time that they spent under an alarm. A delay is the time from a crash to the alarm that detects it.
The bars show false alarms, on a log scale, and the mean delay.

`--allow` gives the *allowance*, which is a count of false alarms over the whole trace, and is 0
unless given. A setting *qualifies* if it's within the allowance and misses no crash, and the best
is the quickest one that qualifies. If you name no settings, `compare` tests 21 of its own.

## The detectors
A detector raises an alarm when its suspicion reaches the threshold, and clears it at the next
heartbeat. The exponential and normal detectors are *adaptive*: they learn from a machine's latest
gaps. Their suspicion is phi, which is -log10 of the chance that a healthy machine would be silent
for so long. So a phi of 3 means one chance in a thousand.

| Setting | Suspicion |
|-|-|
| `fixed:TICKS` | The length of the silence. |
| `exponential:PHI[:WINDOW]` | Phi, if gaps were exponential, with the mean of the last WINDOW gaps (100 by default). |
| `normal:PHI[:WINDOW]` | Phi, if gaps were normal, with their mean and standard deviation. |

The normal score comes from C (src/normal_tail.c), which runs in a sandbox. It uses `log1p` and
`erfc` below the mean, and `erfc` above it. From 30 deviations on, shortly before the probability
becomes too small to represent, it switches to a series for the probability's logarithm.

## Write your own trace
A trace is a text file like examples/pause.trace, which is shown here. Times are whole ticks, in any
unit.

```
interval 100   # How often a machine is meant to send a heartbeat.
end 1000       # The last tick that was observed.

# web stalls once, but stays healthy.
beat web 0 100 200 300 520 600 700 800 900 1000

# db really crashes.
beat db 50 150 250 350 450
crash db 480
```

`interval` and `end` are each required once. A `beat` line gives a machine's name and the ticks at
which its heartbeats arrived. Lines may come in any order, and `#` starts a comment.

A machine crashes only once, so one that's restarted needs a new name. A heartbeat may arrive up to
ten intervals after its machine's crash, since it could have been on its way. A trace with a later
one is refused.

The loss of a trace's last lines is only noticed when `end` comes last. `generate` puts it there, so
a practice trace that has lost them is refused for having no `end`. A cut inside `end`'s own number
is only noticed if it leaves a heartbeat or a crash after the end.

## Look closer
### List the alarms
`alarms` lists each alarm that one setting raises, and says whether it was right.

```
$ suspicion alarms examples/pause.trace normal:8
machine  last heard  alarm  cleared  verdict
web             300    489      520  false alarm
db              450    632        -  detected the crash at 480, with a delay of 152
```

### Watch suspicion rise
`watch` shows each setting's suspicion of one machine as a silence goes on.

```
$ suspicion watch examples/pause.trace db fixed:250 exponential:1 normal:8 --step 100
   tick  silence  truth     fixed:250    exponential:1      normal:8
    450        0  healthy       0.000            0.000         0.000
    550      100  crashed     100.000            0.434         0.301
    650      200  crashed     200.000            0.868        11.671 !
    750      300  crashed     300.000 !          1.302 !      43.235 !
    850      400  crashed     400.000 !          1.737 !      95.525 !
    950      500  crashed     500.000 !          2.171 !     168.611 !

A ! marks suspicion that has reached its threshold.
```

### Tune the thresholds
`tune` finds each detector's quickest threshold for each allowance: a whole number of ticks for
fixed, and a multiple of 0.001 up to 1,000,000 for the others. `--window 10,100` tries more windows,
and `--check` scores the settings that were found on a second trace.

```
$ suspicion generate > monday.trace
$ suspicion generate --seed 2 > tuesday.trace
$ suspicion tune monday.trace --allow 0,10 --check tuesday.trace
8 machines, 4,016 heartbeats and 4 crashes, up to tick 600000.

                           false     time   missed    mean  worst
allow  setting            alarms  accused  crashes   delay  delay
    0  fixed:2460              0       0%        0  2156.0   2422  <- best
    0  exponential:1.068       0       0%        0  2159.3   2424
    0  normal:186.707          0       0%        0  3979.3   5247
   10  fixed:1337             10    0.09%        0  1033.0   1299  <- best
   10  exponential:0.581      10    0.08%        0  1036.5   1302
   10  normal:3.229           10    0.09%        0  1062.8   1440

Checked on 8 machines, 4,183 heartbeats and 4 crashes, up to tick 600000.

                           false     time   missed    mean  worst
allow  setting            alarms  accused  crashes   delay  delay
    0  fixed:2460              6    0.05%        0  2020.8   2342  over allowance
    0  exponential:1.068       6    0.05%        0  2020.3   2342  over allowance
    0  normal:186.707          2    0.01%        0  2420.8   2939  over allowance
   10  fixed:1337             16    0.30%        0   897.8   1219  over allowance
   10  exponential:0.581      15    0.30%        0   898.8   1220  over allowance
   10  normal:3.229           14    0.29%        0   768.0   1045  over allowance
```

A checked row says "held" if it's still within the allowance and misses no crash. None did here, and
that's common. A tuned threshold is chosen with hindsight, and has no margin: fixed:2460 just clears
Monday's longest healthy silence. That silence was a matter of luck, and a second trace of the same
kind and length is about as likely as not to have a longer one. So a setting that you mean to keep
needs a higher threshold than the tuned one, and pays for that in delay.

In `--allow` and `--window`, a comma always separates items, so `2,500` is 2 and 500. An item with a
leading zero is refused, as in `1,000`.

### Set the minimum deviation
A normal detector never assumes a deviation below `--min-deviation`, which by default is a twentieth
of the interval. One number can't suit both calm and noisy machines, so `compare`, `tune`, `alarms`
and `watch` also take `--min-deviation auto`. Each machine then gets half the range of its own first
ten gaps, rounded down and at least 1, so gaps from 80 to 125 give 22. `tune --check` measures the
second trace's machines afresh.

```
$ suspicion generate --pauses 0 | suspicion compare - normal:8:5 --min-deviation auto
8 machines, 3,936 heartbeats and 4 crashes, up to tick 600000.

             false     time   missed    mean  worst
setting     alarms  accused  crashes   delay  delay       jumpy|slow
normal:8:5       0       0%        0  1166.5   1524            |##########  <- best

Allowance: 0 false alarms.
Best tested: normal:8:5, with 0 false alarms and a mean delay of 1166.5 ticks.
```

Without `auto`, that setting raises 3 false alarms here, and has a mean delay of 840.3 ticks.

A detector can't measure gaps that it hasn't heard yet. So a machine has the usual default until its
eleventh heartbeat, and keeps it if that never comes.

**A pause among a machine's first ten gaps makes it slow to be suspected** for the rest of the
trace, since it's only measured once.

## Help and exit codes
Each command has `--help`. It exits with 1 for a mistake in a trace, 2 for a wrong argument or a
file that can't be read, and 3 if its report, trace or help couldn't be written. A closed pipe ends
it quietly with 141. An option that takes a value is a wrong argument if it's given twice.

## Limits
- A machine's name is one word and a tick has no spaces, so `beat node 1 100` is the machine `node`,
  heard at ticks 1 and 100.
- A calm start can make `auto` jumpier than the default.
- The allowance doesn't limit the time accused, so even the best setting may accuse a healthy
  machine for a long time.
- "held" says nothing about detection if nothing crashed in the check trace.
- Very long tables are slow. `watch` took about a minute for 600,001 rows of one normal setting, and
  `tune` took half a minute for 101 allowances on a day of 100 machines.

## What's proved, and what's only tested
The proofs hold for any trace and setting, whenever the program gives an answer. They assume that the
C code gives an input the same answer each time, and not that its answers are right or in order.
`stet prove --thorough` checks them, and `stet test --thorough --scripts` runs the tests.

### The three promises
SPEC.md makes three promises, and each is proved.
1. **A detector never sees future heartbeats or the true crash times.** Besides its setting, it's
   told only the interval and `--min-deviation`, and it hears a machine's heartbeats just as they
   were read. Its suspicion at a tick comes from the heartbeats up to that tick alone, both for the
   alarms and for `watch`. If two machines' heartbeats have been the same so far, so have their
   alarms. `compare` and `tune` do use the whole trace, crashes included, to choose among settings.
2. **Suspicion never falls during an unbroken silence,** even when probabilities become too small to
   represent.
3. **Each alarm is dated to the first whole tick that reaches its threshold.** The next heartbeat
   clears it, and no silence has two. A machine is under an alarm exactly when suspicion is at or
   above the threshold.

### Also proved
- **Scores are counted fairly.** An alarm counts as false exactly when it's raised while its machine
  is healthy. Each crash is missed, or else detected by an alarm that's never cleared, and the total
  delay is measured to those alarms. So a setting with no false alarms never suspects a healthy
  machine, and one with no misses suspects every crashed machine at the end.
- **The best setting is the quickest that qualifies.** `compare` scores each setting that you name,
  and recommends the best whenever a machine crashed and any of them qualifies. A tie goes to fewer
  false alarms, and then to the earlier setting. `compare` and `tune` both choose the row to mark by
  that rule.
- **`tune` finds the quickest threshold that qualifies** for each row, among the multiples of 0.001
  up to 1,000,000 or, for fixed, the whole numbers up to one past the largest tick. A tie goes to
  fewer false alarms, and then to the lower threshold. If nothing crashed or none qualifies, it finds
  the lowest within the allowance, or the highest if none is within it.
- **`tune` scores each row as `compare` would,** in either table. The check scores the settings that
  were found on the first trace. It never changes them, or which is marked best.
- **An adaptive detector learns every gap,** and keeps the latest ones, as many as its window holds.
  The running sums behind its mean and deviation are always those of these gaps.
- **A machine's minimum deviation is its own.** With `auto`, it's the default until the machine's
  eleventh heartbeat, and then half the range of its first ten gaps, rounded down and at least 1.
  Without `auto`, it's the given number or the default throughout. It never affects a fixed or
  exponential detector's suspicion. That a normal detector really keeps to it is only tested.
- **No trace is scored in which a machine is heard more than ten intervals after its crash.** That
  exactly ten is accepted, and which line is named, are only tested.

### Where the proofs stop
They start once a trace's lines have been read, and end before the tables and their marks are printed.
"Suspicion" is the floating-point number that the program works out. The proofs use the program's own
formulas for it, so they'd still hold if a mean, a deviation or either formula for phi were wrong.

That number has about 16 digits. So an alarm can be a tick away from where exact arithmetic would
put it, which starts to show when a silence lasts around a trillion ticks.

### Checked at run time
Reading a trace sorts its heartbeats, and refuses one that's after the end. The program then checks
that both were done. It also checks that a score from C is never negative or NaN, that the mean and
deviation that it uses are in range, and that no sum overflows. If a check failed, it would stop with
a panic.

### Only tested
- **The formulas,** and the two gaps that a detector starts from, are tested by comparing whole
  replays with a detector that's asked at every tick.
- **The worst delay and the time accused** are only tested. So is the rule that `alarms` and `watch`
  use the settings and the machine that you name.
- **What's printed** is compared with test/reference.py, which works in 60-digit decimals. It works
  out every row of `alarms` and `watch`, and `compare`'s counts, time accused, delays and best
  setting. Its thresholds run from 1e-20 to a million, on both sides of the switch of formulas and
  of the underflow. For thresholds down to 1e-307, it checks an alarm's tick.
- **`tune`'s tables** are worked out by the same reference, without a binary search. The tests cover
  which kinds and windows get a row, their order, their marks and remarks, and that a printed setting
  reads back as the one that was scored.
- **Printed suspicion never falls,** and is never overstated. That's tried on drawn values, and
  float by float where a digit turns or the form changes to an exponent.
- **Practice traces** are accepted whole, and refused once they've lost their last line.
- **Line endings** make no difference. Any mix of LF, CR LF and CR gives the same trace, or the same
  line in a message.
- **The other tests** cover reading traces, settings, lists and `--min-deviation`, the default
  settings, generating traces, the chart's bars, repeated options, the help and the exit codes.
