#!/usr/bin/env python3
"""Plays the CSV that the built program prints, and compares the result with its report."""
import csv
import itertools
import math
import os
import re
import subprocess


def run(*arguments):
    command = [os.environ["PROGRAM"], *map(str, arguments)]
    return subprocess.run(command, check=True, capture_output=True, text=True).stdout


def jobs(rows, aid, action):
    """Returns (period, start, length, channel) for each row of one kind."""
    columns = ("period", "start", "length", "channel")
    return [
        tuple(int(row[column]) for column in columns)
        for row in rows
        if (row["aid"], row["action"]) == (aid, action)
    ]


def worst_wait(beacons, windows):
    """Tries every offset, and every beacon until both periods repeat."""
    sender_period, _, length, _ = beacons[0]
    listener_period = windows[0][0]
    repeat = math.lcm(sender_period, listener_period)
    heard_at = {
        (tick, channel)
        for _, start, window_length, channel in windows
        for tick in range(start, start + window_length - length + 1)
    }
    sent = [
        (base + start, channel)
        for base in range(0, repeat, sender_period)
        for _, start, _, channel in beacons
    ]
    worst = 0
    for offset in range(listener_period):
        heard = [t for t, channel in sent if ((t + offset) % listener_period, channel) in heard_at]
        assert heard, f"offset {offset} misses forever"
        for earlier, later in zip(heard, heard[1:] + [heard[0] + repeat]):
            worst = max(worst, later + length - (earlier + 1))
    return worst


def check(family, budget, beacon, channels):
    options = ["--family", family, "--budget", budget, "--beacon", beacon, "--channels", channels]
    rows = list(csv.DictReader(run(*options, "--csv").splitlines()))
    waits = []
    for aid, other in [("left", "right"), ("right", "left")]:
        beacons, windows = jobs(rows, aid, "send"), jobs(rows, aid, "listen")
        cycle = windows[0][0]
        awake = [
            base + start + tick
            for period, start, length, _ in beacons + windows
            for base in range(0, cycle, period)
            for tick in range(length)
        ]
        assert len(awake) == len(set(awake)), f"{options}: {aid} does two things at once"
        assert 100 * len(awake) <= budget * cycle, f"{options}: {aid} is over its budget"
        waits.append(worst_wait(beacons, jobs(rows, other, "listen")))

    printed = re.search(r"^Worst wait: ([\d,]+) ticks", run(*options), re.MULTILINE)[1]
    assert int(printed.replace(",", "")) == max(waits), f"{options}: {printed}, but {waits}"


for case in itertools.product(["coprime", "difference-set"], [15, 40], [1, 4], [1, 2, 3]):
    check(*case)
