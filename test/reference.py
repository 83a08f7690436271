#!/usr/bin/env python3
"""Checks what the built program prints against a calculation that shares none of its methods.

It works in 60-digit decimals, which don't underflow, and uses neither erfc nor the C code's series.
An alarm's tick comes from solving for the deadline, and not from a search over ticks.
"""
import collections
import functools
import itertools
import math
import os
import random
import subprocess
from decimal import MIN_EMIN, ROUND_DOWN, Decimal, getcontext
from fractions import Fraction

getcontext().prec = 60
getcontext().Emin = MIN_EMIN
LN_10 = Decimal(10).ln()
ROOT_2_PI = (2 * Decimal("3.14159265358979323846264338327950288419716939937510582097494")).sqrt()

Trace = collections.namedtuple("Trace", "text interval end beats crashes crash_lines")
Setting = collections.namedtuple("Setting", "text kind threshold window")
Alarm = collections.namedtuple("Alarm", "last_heard raised cleared")
Score = collections.namedtuple("Score",
                               "false_alarms percent_accused missed mean_delay worst_delay")

# A trace is refused if a machine is heard any longer than this after its crash.
MOST_INTERVALS_LATE = 10

ORDINARY = ["normal:0.2:5", "normal:3:20", "normal:250:4", "exponential:0.7:6"]

# The formulas switch at a threshold of 197.309. A probability starts to lose digits at 307.65, and
# is 0 from 323.6 on.
EXTREME = [f"normal:{threshold}:4" for threshold in
           ["1e-20", "197.3", "197.31", "307.6", "307.7", "320", "323.3", "324", "1000", "1000000"]]
SETTINGS = ORDINARY + EXTREME + ["exponential:324:2", "normal:8", "fixed:3", "fixed:2500.5"]

# The traces have to reach each of these, and raise an alarm for each setting.
VERDICTS = ["false alarm", "made it true", "but cleared", "detected the crash", "missed the crash"]
OUTCOMES = ["winner", "tie", "no machine crashed", "over the allowance", "missed a crash"]
TUNINGS = [f"tuned {how}" for how in
           ["to the quickest", "past a tie", "to the lowest", "to the highest"]]

# What the traces turned out to exercise, so that no check can pass by never being reached.
reached = set()


def run(*arguments, trace=None):
    command = [os.environ["PROGRAM"], *map(str, arguments)]
    return subprocess.run(command, input=trace, text=True, capture_output=True, check=True).stdout


def replay(*arguments, trace, is_auto):
    options = ["--min-deviation", "auto"] if is_auto else []
    return run(*arguments, *options, trace=trace.text)


def read_trace(text):
    header, beats, crashes, crash_lines = {}, {}, {}, {}
    for line, words in enumerate(map(str.split, text.splitlines()), start=1):
        if words[:1] == ["beat"]:
            beats.setdefault(words[1], set()).update(map(int, words[2:]))
        elif words[:1] == ["crash"]:
            crashes[words[1]] = int(words[2])
            crash_lines[words[1]] = line
        elif words[:1] in (["interval"], ["end"]):
            header[words[0]] = int(words[1])
    beats = {name: sorted(ticks) for name, ticks in beats.items()}
    return Trace(text, header["interval"], header["end"], beats, crashes, crash_lines)


def read_setting(text):
    kind, threshold, *window = text.split(":")
    return Setting(text, kind, Decimal(threshold), int(window[0]) if window else 100)


def surprise(z):
    """Returns -log10 of the chance that a normal variable is over z deviations above its mean."""
    if z < -12:
        # 1 - p would round p away, and -ln(1 - p) is p to over 30 digits.
        return 10 ** -surprise(-z) / LN_10
    if z < -5:
        return -(1 - 10 ** -surprise(-z)).log10()
    if z <= 5:
        # The area from the mean to z is the density times z + z^3/3 + z^5/15 + ...
        term = total = z
        for n in range(3, 300, 2):
            term *= z * z / n
            total += term
        return -(Decimal("0.5") - total * (-z * z / 2).exp() / ROOT_2_PI).log10()

    # Laplace's continued fraction gives the ratio of the density to the tail.
    ratio = z
    for n in range(200, 0, -1):
        ratio = z + n / ratio
    return (z * z / 2 + (ROOT_2_PI * ratio).ln()) / LN_10


@functools.cache
def deviations_to_reach(threshold):
    low, high = Decimal(-40), Decimal(10**5)
    for _ in range(120):
        middle = (low + high) / 2
        low, high = (low, middle) if surprise(middle) >= threshold else (middle, high)
    return high


def min_deviation(trace, heard, is_auto):
    if not is_auto or len(heard) < 11:
        return max(trace.interval // 20, 1)
    gaps = [b - a for a, b in zip(heard, heard[1:11])]
    return max((max(gaps) - min(gaps)) // 2, 1)


def mean_and_deviation(setting, trace, heard, is_auto):
    guesses = [trace.interval - trace.interval // 4, trace.interval + trace.interval // 4]
    gaps = (guesses + [b - a for a, b in zip(heard, heard[1:])])[-setting.window:]
    count, total = len(gaps), sum(gaps)
    deviation = Decimal(count * sum(gap * gap for gap in gaps) - total * total).sqrt() / count
    return Decimal(total) / count, max(deviation, min_deviation(trace, heard, is_auto))


def timeout(setting, trace, heard, is_auto):
    mean, deviation = mean_and_deviation(setting, trace, heard, is_auto)
    if setting.kind == "fixed":
        return math.ceil(setting.threshold)
    if setting.kind == "exponential":
        return math.ceil(mean * setting.threshold * LN_10)
    return max(math.ceil(mean + deviations_to_reach(setting.threshold) * deviation), 0)


def alarms(setting, trace, name, is_auto):
    beats, found = trace.beats[name], []
    for i, following in enumerate(beats[1:] + [None]):
        deadline = beats[i] + timeout(setting, trace, beats[:i + 1], is_auto)
        if deadline < (following or trace.end + 1):
            found.append(Alarm(beats[i], deadline, following))
    return found


def verdict(alarm, crash):
    if crash is None or (alarm.raised < crash and alarm.cleared):
        return "false alarm"
    if alarm.raised < crash:
        return f"false alarm, until the crash at {crash} made it true"
    if alarm.cleared:
        return "true, but cleared by a delayed heartbeat"
    return f"detected the crash at {crash}, with a delay of {alarm.raised - crash}"


def check_alarms(trace, setting, is_auto):
    expected = []
    for name, beats in trace.beats.items():
        found, crash = alarms(setting, trace, name, is_auto), trace.crashes.get(name)
        for alarm in found:
            ticks = f"{alarm.last_heard} {alarm.raised} {alarm.cleared or '-'}"
            expected.append(f"{name} {ticks} {verdict(alarm, crash)}")
        if crash is not None and all(alarm.cleared for alarm in found):
            expected.append(f"{name} {beats[-1]} - - missed the crash at {crash}")
        if found:
            reached.add(setting.text)

    rows = replay("alarms", "-", setting.text, trace=trace, is_auto=is_auto).splitlines()[1:]
    assert [" ".join(row.split()) for row in rows] == expected, (setting.text, trace.text)
    reached.update(words for words in VERDICTS if any(words in row for row in rows))
    return expected


def score(setting, trace, is_auto):
    false_alarms, accused, missed, delays = 0, 0, 0, []
    for name in trace.beats:
        found, crash = alarms(setting, trace, name, is_auto), trace.crashes.get(name)
        healthy_until = trace.end + 1 if crash is None else crash
        for alarm in found:
            false_alarms += alarm.raised < healthy_until
            accused += len(range(alarm.raised, min(alarm.cleared or math.inf, healthy_until)))
        if crash is not None and found and not found[-1].cleared:
            delays.append(max(found[-1].raised - crash, 0))
        elif crash is not None:
            missed += 1

    healthy = sum(len(range(beats[0], trace.crashes.get(name, trace.end + 1)))
                  for name, beats in trace.beats.items())
    return Score(false_alarms, Fraction(100 * accused, healthy or 1), missed,
                 Fraction(sum(delays), len(delays)) if delays else None, max(delays, default=None))


def is_rounded(text, exact, places):
    error = abs(Fraction(text) - exact)
    return text == f"{Decimal(text):.{places}f}" and error <= Fraction(1, 2 * 10**places)


def check_score(row, expected):
    false_alarms, accused, missed, mean_delay, worst_delay = row.split()[1:6]
    assert (int(false_alarms), int(missed)) == (expected.false_alarms, expected.missed), row
    if expected.percent_accused < Fraction(1, 100):
        assert accused == ("<0.01%" if expected.percent_accused else "0%"), row
    else:
        assert is_rounded(accused.removesuffix("%"), expected.percent_accused, 2), row
    if expected.mean_delay is None:
        assert (mean_delay, worst_delay) == ("-", "-"), row
    else:
        assert is_rounded(mean_delay, expected.mean_delay, 1), row
        assert int(worst_delay) == expected.worst_delay, row


def ranked(scores, trace, allowance):
    """Returns the positions of the scores that qualify, best first, or none if nothing crashed."""
    qualifying = [at for at, each in enumerate(scores)
                  if trace.crashes and each.false_alarms <= allowance and not each.missed]
    return sorted(qualifying, key=lambda at: (scores[at].mean_delay, scores[at].false_alarms, at))


def remark(expected, allowance):
    if expected.false_alarms > allowance:
        return "over allowance"
    return "missed a crash" if expected.missed else ""


def last_cells(scores, trace, allowance):
    best = ranked(scores, trace, allowance)[:1]
    return ["<- best" if at in best else remark(each, allowance) for at, each in enumerate(scores)]


def check_compare(trace, settings, scores, allowance, is_auto):
    texts = [setting.text for setting in settings]
    report = replay("compare", "-", *texts, "--allow", allowance, trace=trace, is_auto=is_auto)
    lines = report.splitlines()
    rows, outcome = lines[4:-3], lines[-1]
    assert [row.split()[0] for row in rows] == texts

    for row, expected, last_cell in zip(rows, scores, last_cells(scores, trace, allowance)):
        check_score(row, expected)
        assert row.partition("|")[2].lstrip("# ") == last_cell, row

    if order := ranked(scores, trace, allowance):
        best, *others = order
        count = scores[best].false_alarms
        noun = "false alarm" if count == 1 else "false alarms"
        assert outcome == (f"Best tested: {texts[best]}, with {count:,} {noun}"
                           f" and a mean delay of {rows[best].split()[4]} ticks."), outcome
        is_tie = any(scores[at].mean_delay == scores[best].mean_delay for at in others)
        reached.add("tie" if is_tie else "winner")
    else:
        reason = ("no machine crashed" if not trace.crashes
                  else "over the allowance" if all(each.false_alarms > allowance for each in scores)
                  else "missed a crash")
        assert outcome.startswith("No setting is best") and reason in outcome, outcome
        reached.add(reason)


def suspicion(setting, trace, heard, tick, is_auto):
    mean, deviation = mean_and_deviation(setting, trace, heard, is_auto)
    silence = Decimal(tick - heard[-1])
    if setting.kind == "fixed":
        return silence
    if setting.kind == "exponential":
        return silence / mean / LN_10
    return surprise((silence - mean) / deviation)


def cut_short(number):
    if number < 10**6:
        return f"{number.quantize(Decimal('0.001'), ROUND_DOWN).copy_abs()}"
    return f"{cut_short(number.scaleb(-number.adjusted()))}e{number.adjusted()}"


def check_watch(trace, settings, name, first, last, is_auto):
    step = max((last - first) // 6, 1)
    table = replay("watch", "-", name, *(setting.text for setting in settings),
                   "--from", first, "--to", last, "--step", step, trace=trace, is_auto=is_auto)
    for tick, row in zip([*range(first, last, step), last], table.splitlines()[1:-2], strict=True):
        heard = [beat for beat in trace.beats[name] if beat <= tick]
        truth = "crashed" if trace.crashes.get(name, math.inf) <= tick else "healthy"
        expected = [str(tick), str(tick - heard[-1]), truth]
        for setting in settings:
            exact = suspicion(setting, trace, heard, tick, is_auto)
            expected += [cut_short(exact)] + ["!"] * (exact >= setting.threshold)
        assert row.split() == expected, (row, expected, trace.text)


def contenders(kind, window, trace, is_auto):
    """Returns the lowest and highest candidates, and each that's the first to be rid of some false
    alarm. Any other has as many false alarms as a lower one, and is no quicker."""
    per_unit, highest = (1, math.inf) if kind == "fixed" else (1000, 10**9)
    steps = {1} if kind == "fixed" else {1, highest}
    model = Setting("", kind, 0, window)
    for name, beats in trace.beats.items():
        for i, following in enumerate(beats[1:] + [trace.end + 1]):
            last_healthy = min(following, trace.crashes.get(name, math.inf)) - 1
            if last_healthy >= beats[i]:
                peak = suspicion(model, trace, beats[:i + 1], last_healthy, is_auto)
                steps.add(min(math.floor(peak * per_unit) + 1, highest))
    suffix = "" if window == 100 else f":{window}"
    return [read_setting(f"{kind}:{Decimal(step) / per_unit}{suffix}") for step in sorted(steps)]


def tuned(scored, trace, allowance):
    """Chooses among pairs of a setting and its score, which are in order of threshold."""
    within = [pair for pair in scored if pair[1].false_alarms <= allowance]
    order = ranked([each for _, each in scored], trace, allowance)
    if not order:
        reached.add("tuned to the lowest" if within else "tuned to the highest")
        return within[0] if within else scored[-1]

    chosen = scored[order[0]]
    reached.add("tuned to the quickest" if chosen is within[0] else "tuned past a tie")
    return chosen


def check_tuned_row(row, allowance, setting, expected, last_cell):
    words = row.split()
    assert words[:2] == [str(allowance), setting.text], (row, setting.text)
    check_score(" ".join(words[1:]), expected)
    assert " ".join(words[7:]) == last_cell, row


def check_tune(trace, second, is_auto=False):
    with open("second.trace", "w") as file:
        file.write(second.text)
    report = replay("tune", "-", "--allow", "0,1,3,20", "--window", "100,3",
                    "--check", "second.trace", trace=trace, is_auto=is_auto)
    sections = report.split("\n\n")
    assert len(sections) == (4 if trace.crashes else 5), report
    rows, checked_rows = (iter(sections[at].splitlines()[2:]) for at in (1, -1))

    models = [("fixed", 100), *itertools.product(["exponential", "normal"], [3, 100])]
    scored = [[(each, score(each, trace, is_auto)) for each in contenders(*model, trace, is_auto)]
              for model in models]
    for allowance in [0, 1, 3, 20]:
        found = [tuned(pairs, trace, allowance) for pairs in scored]
        cells = last_cells([each for _, each in found], trace, allowance)
        for (setting, expected), last_cell in zip(found, cells):
            check_tuned_row(next(rows), allowance, setting, expected, last_cell)
            checked = score(setting, second, is_auto)
            check_tuned_row(next(checked_rows), allowance, setting, checked,
                            remark(checked, allowance) or "held")
    assert not [*rows, *checked_rows], report


def check_tiny_threshold(threshold):
    """If the program accepts this threshold, it has to date its alarm exactly."""
    gap, deviation = 10**9, 10**7
    try:
        table = run("alarms", "-", f"normal:{threshold}:2", "--min-deviation", deviation,
                    trace=f"interval {gap}\nend {9 * gap}\nbeat a 0 {gap} {2 * gap}")
    except subprocess.CalledProcessError as refusal:
        assert refusal.returncode == 2 and Decimal(threshold) < Decimal("1e-307"), threshold
        return

    raised = int(table.splitlines()[-1].split()[2])
    expected = math.ceil(3 * gap + deviations_to_reach(Decimal(threshold)) * deviation)
    assert raised == expected, (threshold, raised, expected)


def generated_trace(seed, interval):
    return read_trace(run("generate", "--seed", seed, "--interval", interval,
                          "--duration", 200 * interval, "--pauses", 4, "--loss", 2))


def awkward_trace(seed, most_gaps=12, most_intervals_late=MOST_INTERVALS_LATE):
    """Has what `generate` never makes: very long silences, crashes at any time, and no order.
    No machine is heard more than most_intervals_late after its crash."""
    rng = random.Random(seed)
    interval = rng.choice([1, 3, 10, 1000, 10**6])
    lines, latest = [], 0
    for name in "abcd"[:rng.randint(1, 4)]:
        beats = [rng.randint(0, 3 * interval)]
        for _ in range(rng.randint(0, most_gaps)):
            stretch = rng.choice([1, 1, 1, 1, 1, 1, 2, 3, 40, 2000])
            beats.append(beats[-1] + stretch * interval + rng.randint(-interval, interval) // 4)
        lines += [f"beat {name} {tick}" for tick in beats]

        # The fixed:3 setting raises its last alarm 3 ticks after the last heartbeat.
        crash = rng.choice([None, rng.randint(0, beats[-1]), beats[-1] + rng.choice([0, 2, 3, 4])])
        if crash is not None:
            crash = max(crash, beats[-1] - most_intervals_late * interval)
            lines.append(f"crash {name} {crash}")
        latest = max(latest, beats[-1], crash or 0)

    end = latest + interval * rng.choice([0, 1, 30, 10**4, 10**8])
    lines += [f"interval {interval}", f"end {end}"]
    rng.shuffle(lines)
    return read_trace("\n".join(lines))


def check_refusal(trace):
    at_fault = [trace.crash_lines[name] for name, crash in trace.crashes.items()
                if trace.beats[name][-1] > crash + MOST_INTERVALS_LATE * trace.interval]
    try:
        run("compare", "-", "fixed:3", trace=trace.text)
    except subprocess.CalledProcessError as refusal:
        assert at_fault and (refusal.returncode, refusal.stdout) == (1, ""), trace.text
        assert f"line {min(at_fault)}: this machine is heard more" in refusal.stderr, trace.text
        reached.add("refused")
    else:
        assert not at_fault, trace.text


def check_reports(trace, is_auto=False, must_alarm=()):
    """Checks `alarms`, `compare` and `watch`. Each setting in must_alarm has to raise an alarm."""
    settings = [read_setting(text) for text in SETTINGS]
    for setting in settings:
        rows = check_alarms(trace, setting, is_auto)
        if setting.text in must_alarm:
            assert any(row.split()[2] != "-" for row in rows), setting.text

    # Each allowance is just enough for some setting, or one short.
    scores = [score(setting, trace, is_auto) for setting in settings]
    counts = {each.false_alarms for each in scores}
    for allowance in sorted(counts | {max(count - 1, 0) for count in counts}):
        check_compare(trace, settings, scores, allowance, is_auto)

    # Watch a machine through the whole trace, and tick by tick around its last heartbeat.
    name, beats = next(iter(trace.beats.items()))
    around_last = max(beats[-1] - 2, beats[0]), min(beats[-1] + 4, trace.end)
    for first, last in [(beats[0], trace.end), around_last]:
        check_watch(trace, settings, name, first, last, is_auto)


def main():
    generated = [generated_trace(*pair) for pair in enumerate([7, 1000, 10**6, 10**9])]
    for trace in generated:
        check_reports(trace, must_alarm=ORDINARY)

    for seed in range(40):
        check_reports(awkward_trace(seed))
        check_tune(awkward_trace(seed), awkward_trace(seed + 1))
        check_refusal(awkward_trace(seed, most_intervals_late=math.inf))

    # Most of these machines have enough gaps for `auto` to measure.
    measured = [awkward_trace(seed, most_gaps=25) for seed in range(20)]
    for trace in [generated[1], *measured]:
        check_reports(trace, is_auto=True)
    for first, second in zip(measured, measured[1:]):
        check_tune(first, second, is_auto=True)

    for exponent in [*range(20, 300, 20), *range(300, 326)]:
        check_tiny_threshold(f"1e-{exponent}")

    missing = set(SETTINGS + VERDICTS + OUTCOMES + TUNINGS + ["refused"]) - reached
    assert not missing, missing


if __name__ == "__main__":
    main()
