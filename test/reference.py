#!/usr/bin/env python3
"""Checks the built program's alarms against a calculation that uses neither erfc nor a search."""
import math
import os
import statistics
import subprocess


def run(*arguments, trace=None):
    command = [os.environ["PROGRAM"], *map(str, arguments)]
    return subprocess.run(command, input=trace, text=True, capture_output=True, check=True).stdout


def heartbeats(trace):
    machines = {}
    for words in map(str.split, trace.splitlines()):
        if words[:1] == ["beat"]:
            machines.setdefault(words[1], []).extend(map(int, words[2:]))
    return machines


def timeout(kind, threshold, gaps, interval):
    mean = statistics.fmean(gaps)
    if kind == "exponential":
        return math.ceil(mean * threshold * math.log(10))
    deviation = max(statistics.pstdev(gaps), interval // 20, 1)
    z = -statistics.NormalDist().inv_cdf(10**-threshold)
    return max(math.ceil(mean + z * deviation), 0)


def expected_alarms(trace, interval, end, kind, threshold, window):
    for name, beats in heartbeats(trace).items():
        gaps = [interval - interval // 4, interval + interval // 4]
        for heard, following in zip(beats, beats[1:] + [end + 1]):
            deadline = heard + timeout(kind, threshold, gaps[-window:], interval)
            if deadline < following:
                yield name, deadline
            gaps.append(following - heard)


# A threshold of 250 is past the switch of formulas.
SETTINGS = [("normal", 0.2, 5), ("normal", 3, 20), ("normal", 250, 4), ("exponential", 0.7, 6)]

for seed, interval in enumerate([7, 1000, 10**6, 10**9]):
    end = 200 * interval
    trace = run("generate", "--seed", seed, "--interval", interval, "--duration", end,
                "--pauses", 4, "--loss", 2)
    for setting in SETTINGS:
        rows = run("alarms", "-", ":".join(map(str, setting)), trace=trace).splitlines()[1:]
        actual = [(row[0], int(row[2])) for row in map(str.split, rows) if row[2] != "-"]
        expected = list(expected_alarms(trace, interval, end, *setting))
        assert expected and actual == expected, (interval, setting)
