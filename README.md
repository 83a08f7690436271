# Heartbeat Suspicion Lab
A silent machine may only be slow. This command replays heartbeat traces through fixed and adaptive
failure detectors, to show the trade between noticing crashes quickly and accusing healthy machines.

To build it, you need Stet, a C compiler and the GNU C library. Keep the folder suspicion.foreign
beside the program.

    stet build -o tmp/suspicion
    export PATH="$PWD/tmp:$PATH"

## Try it
Make up a practice trace, and find the quickest setting that raises at most 10 false alarms. With no
settings named, `compare` tests 21 of its own.

```
$ suspicion generate | suspicion compare - fixed:1250 fixed:2000 fixed:3000 normal:2 normal:8 normal:400 --allow 10
8 machines, 4,016 heartbeats and 4 crashes, up to tick 600000.

             false     time   missed    mean  worst
setting     alarms  accused  crashes   delay  delay       jumpy|slow
fixed:1250      34    0.13%        0   946.0   1212  !!!!!!!!!!|##          over allowance
fixed:2000       3    0.01%        0  1696.0   1962        !!!!|####
fixed:3000       0       0%        0  2696.0   2962            |#####
normal:2        36    0.14%        0   959.5   1305  !!!!!!!!!!|##          over allowance
normal:8         4    0.07%        0  1329.3   1788       !!!!!|###         <- best
normal:400       0       0%        0  5513.0   7249            |##########

Allowance: 10 false alarms.
Best tested: normal:8, with 4 false alarms and a mean delay of 1329.3 ticks.
```

"Time accused" is the share of the machines' healthy time that they spent under an alarm. The bars
show false alarms, on a log scale, and the mean delay.

To supply your own trace, write a file like examples/pause.trace. Times are whole ticks, in any unit.

```
interval 100   # How often a machine is meant to send a heartbeat.
end 1000       # The last tick that was observed.

# web stalls once, but stays healthy.
beat web 0 100 200 300 520 600 700 800 900 1000

# db really crashes.
beat db 50 150 250 350 450
crash db 480
```

`alarms` lists one setting's alarms, and `watch` shows suspicion of one machine as it rises.

```
$ suspicion alarms examples/pause.trace normal:8
machine  last heard  alarm  cleared  verdict
web             300    489      520  false alarm
db              450    632        -  detected the crash at 480, with a delay of 152
```

```
$ suspicion watch examples/pause.trace db fixed:250 exponential:1 normal:8 --step 100
   tick  silence  truth     fixed:250    exponential:1      normal:8
    450        0  healthy       0.000            0.000         0.000
    550      100  crashed     100.000            0.434         0.301
    650      200  crashed     200.000            0.868        11.671 !
    750      300  crashed     300.000 !          1.302 !      43.235 !
    850      400  crashed     400.000 !          1.737 !      95.525 !
    950      500  crashed     500.000 !          2.171 !     168.611 !

A ! marks suspicion that has reached its threshold.
```

Each command has `--help`. It exits with 1 for a mistake in the trace, 2 for a wrong argument or a
file that can't be read, and 3 if its output was lost.

## The detectors
A detector raises an alarm when its suspicion reaches the threshold, and clears it at the next
heartbeat. For the adaptive ones, suspicion is phi, which is -log10 of the chance that a healthy
machine would be silent for so long. So a phi of 3 means one chance in a thousand.

| Setting | Suspicion |
|-|-|
| `fixed:TICKS` | The length of the silence. |
| `exponential:PHI[:WINDOW]` | Phi, if gaps were exponential, with the mean of the last WINDOW gaps (100 by default). |
| `normal:PHI[:WINDOW]` | Phi, if gaps were normal, with their mean and standard deviation. |

The normal score comes from C (src/normal_tail.c), which runs in a sandbox. It uses `log1p` and
`erfc` below the mean, and `erfc` above it. From 30 deviations on, shortly before the probability
becomes too small to represent, it switches to a series for the probability's logarithm.

## What's proved, and what's only tested
These are proved. The second and third assume only that the C code gives an input the same answer
each time, and not that its answers are right or in order.
- What a detector expects during a silence depends only on the heartbeats up to that silence.
- Suspicion never falls as a silence grows.
- A silence gets an alarm exactly if its suspicion reaches the threshold, and the alarm is dated to
  the first tick at which it does.
- Of a machine's alarms, just those that are raised while it's healthy count as false. Its crash
  counts as missed unless an alarm is never cleared, and the delay is measured to that alarm. The
  totals of false alarms, missed crashes and delays leave no machine's result out.
- The score that's chosen as best is within the allowance and misses no crash, and no other such
  score has less delay. One is chosen if there is one.

The replay isn't passed the crash times, so it can't use them.

These are only tested:
- The formulas are the right ones: the C code's scores, and the means and deviations.
- The proved parts are joined up properly. Whole replays are compared with a detector that's asked
  at every tick, and with a separate calculation in Python.
- Reading traces, generating them, time accused, the worst delay, breaking ties and all printing.
