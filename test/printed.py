#!/usr/bin/env python3
"""Plays the CSV that the built program prints, and compares the result with its report."""
import bisect
import collections
import csv
import itertools
import math
import os
import re
import subprocess
from fractions import Fraction

# A row of the CSV, which is a beacon, a window, a wake or a hop.
Job = collections.namedtuple("Job", "period start length channel")

TICK_RATE = 32_768

JAMMING_WARNING = "  With only one channel clear, drift may keep the aids apart."

# Each action of the CSV, and what the report calls it.
ACTIONS = {"send": "sending", "listen": "listening", "wake": "waking", "hop": "hopping"}


def run(*arguments):
    command = [os.environ["PROGRAM"], *map(str, arguments)]
    return subprocess.run(command, check=True, capture_output=True, text=True).stdout


def job_of(row):
    return Job(*(int(row[column]) for column in Job._fields))


def jobs(rows, aid, *actions):
    return [job_of(row) for row in rows if row["aid"] == aid and row["action"] in actions]


def heard_by_tick(beacons, windows):
    """Yields the times of the beacons that are heard, for every offset."""
    sender_period, listener_period = beacons[0].period, windows[0].period
    heard_at = {
        (tick, window.channel)
        for window in windows
        for tick in range(window.start, window.start + window.length - beacons[0].length + 1)
    }
    sent = [
        (base + beacon.start, beacon.channel)
        for base in range(0, math.lcm(sender_period, listener_period), sender_period)
        for beacon in beacons
    ]
    for offset in range(listener_period):
        yield [t for t, channel in sent if ((t + offset) % listener_period, channel) in heard_at]


def heard_by_edge(beacons, windows):
    """The same for long schedules, at just the offsets where a beacon enters or leaves a window.

    Adding the periods' greatest common divisor to an offset only moves its meetings in time.
    """
    sender_period, listener_period = beacons[0].period, windows[0].period
    divisor = math.gcd(sender_period, listener_period)
    laps = listener_period // divisor
    inverse = pow(sender_period // divisor, -1, laps)
    intervals = [
        (beacon.start, window.start - beacon.start, window.length - beacon.length + 1)
        for beacon, window in on_same_channel(beacons, windows)
    ]
    edges = sorted({edge % divisor for _, first, room in intervals for edge in (first, first + room)})
    heard = [[] for _ in edges]
    for start, first, room in intervals:
        # After this many of the sender's periods, the listener is `lap` divisors further on.
        for lap in range(first // divisor, (first + room) // divisor + 1):
            periods = lap * inverse % laps
            low = first - lap * divisor
            for at in range(bisect.bisect_left(edges, low), bisect.bisect_left(edges, low + room)):
                heard[at].append(start + periods * sender_period)
    return map(sorted, heard)


def on_same_channel(beacons, windows):
    by_channel = collections.defaultdict(list)
    for window in windows:
        by_channel[window.channel].append(window)
    return ((beacon, window) for beacon in beacons for window in by_channel[beacon.channel])


def worst_wait(play, beacons, windows):
    repeat = math.lcm(beacons[0].period, windows[0].period)
    worst = 0
    for heard in play(beacons, windows):
        assert heard, "an offset misses forever"
        for earlier, later in zip(heard, heard[1:] + [heard[0] + repeat]):
            worst = max(worst, later + beacons[0].length - (earlier + 1))
    return worst


def wait_after(beacons, sender_clock, windows, listener_clock):
    """Follows one dropout from window to window. The schedules must be known to meet."""
    for base in itertools.count(-listener_clock, windows[0].period):
        ends = []
        for beacon, window in on_same_channel(beacons, windows):
            opens = max(base + window.start, 0)
            end = opens + (beacon.start - sender_clock - opens) % beacon.period + beacon.length
            if end <= base + window.start + window.length:
                ends.append(end)
        if ends:
            return min(ends)


def check_wakes_and_hops(rows, aid, wake, hop):
    """Puts a wake or a hop above each beacon and window, which has to give the rows as printed."""
    printed = [(row["action"], job_of(row)) for row in rows if row["aid"] == aid]
    expected, last_end = [], None
    for action, job in printed:
        if action in ["wake", "hop"]:
            continue
        lead, length = ("hop", hop) if action == "send" and job.channel > 0 else ("wake", wake)
        assert lead == "wake" or job.start - hop == last_end, "an aid hops in its sleep"
        assert job.start >= length, "a wake or a hop begins before its period"
        if length > 0:
            expected.append((lead, job._replace(start=job.start - length, length=length)))
        expected.append((action, job))
        last_end = job.start + job.length
    assert printed == expected, "a wake or a hop is missing or misplaced"


def percent_on(all_jobs, cycle):
    assert all(cycle % job.period == 0 for job in all_jobs), "a job moves from cycle to cycle"
    awake = sorted(
        (base + job.start, base + job.start + job.length)
        for job in all_jobs
        for base in range(0, cycle, job.period)
    )
    for (_, end), (start, _) in zip(awake, awake[1:] + [(cycle, None)]):
        assert end <= start, "an aid does two things at once"
    return Fraction(100 * sum(end - start for start, end in awake), cycle)


def check_named_design(family, headline, sendings):
    numbers = numbers_in(headline)
    if family == "coprime":
        assert headline.startswith("Recommended: coprime periods")
        left, right, slot = numbers
        assert math.gcd(left, right) == 1
        assert [beacons[0].period for beacons in sendings] == [left * slot, right * slot]
        return

    assert headline.startswith("Recommended: a difference set")
    size, slots, slot = numbers
    for beacons in sendings:
        starts = [beacon.start for beacon in beacons if beacon.channel == 0]
        assert (len(starts), beacons[0].period) == (size, slots * slot)
        distances = sorted((a - b) % (slots * slot) for a, b in itertools.permutations(starts, 2))
        assert distances == list(range(slot, slots * slot, slot)), "it isn't a difference set"


def check_windows(family, slot, windows, beacon, channels, wake, hop, margin):
    """Each window opens at its channel's place in a slot, and has one whole margin."""
    burst_end = wake + channels * (beacon + hop) - hop if family == "coprime" else 0
    for channel in range(channels):
        for at, window in enumerate(job for job in windows if job.channel == channel):
            place = burst_end + wake + channel * (beacon + hop)
            assert (window.start - place) % slot == 0, "a window opens in the wrong place"
            slots = 2 if family == "difference-set" and at == 0 else 1
            assert window.length == slots * slot + beacon + margin, "a window has the wrong margin"


def span_of(family, slot, sends, listens, channels):
    """The slots between meetings. The listener spends an equal part of its cycle on each channel."""
    on_each_channel = listens["right"][0].period // channels // slot
    return on_each_channel * (sends["left"][0].period // slot if family == "coprime" else 1)


def numbers_in(line):
    return [int(number.replace(",", "")) for number in re.findall(r"\d[\d,]*", line)]


def rounded_up(fraction):
    return "{}.{:03}".format(*divmod(math.ceil(1000 * fraction), 1000))


def repeating(noun, rows):
    return f"{len(rows):,} {noun}{'s' * (len(rows) != 1)} every {rows[0].period:,} ticks"


def wait_row(label, wait):
    return f"{label} {wait:,} ticks {rounded_up(Fraction(wait, TICK_RATE))} s"


def check(play, family, budget, beacon, channels, drift=0, wake=0, hop=0, margin=0):
    options = ["--family", family, "--budget", budget, "--beacon", beacon, "--channels", channels]
    options += ["--drift", drift, "--wake", wake, "--hop", hop, "--margin", margin]
    print(*options)
    rows = list(csv.DictReader(run(*options, "--csv").splitlines()))
    sends = {aid: jobs(rows, aid, "send") for aid in ["left", "right"]}
    listens = {aid: jobs(rows, aid, "listen") for aid in ["left", "right"]}
    report = run(*options, "--tick-rate", TICK_RATE, "--trials", 1)

    def expect_line(line):
        assert line.split() in map(str.split, report.splitlines()), f"no '{line}' in:\n{report}"

    def expect_below(label, line):
        assert re.search(f"\n  {label} .*\n{re.escape(line)}\n", report), f"no '{line}':\n{report}"

    headline = report.splitlines()[0]
    slot = numbers_in(headline)[-1]
    check_named_design(family, headline, [sends["left"], sends["right"]])
    for aid in ["left", "right"]:
        assert {job.length for job in sends[aid]} == {beacon}
        for kind in [sends[aid], listens[aid]]:
            assert {job.channel for job in kind} == set(range(channels))
            assert len({job.period for job in kind}) == 1
        check_wakes_and_hops(rows, aid, wake, hop)
        check_windows(family, slot, listens[aid], beacon, channels, wake, hop, margin)
        cycle = listens[aid][0].period
        percent = percent_on(jobs(rows, aid, *ACTIONS), cycle)
        assert percent <= Fraction(budget), f"{aid} is over its budget"
        counts = f"{repeating('beacon', sends[aid])} {repeating('window', listens[aid])}"
        expect_line(f"{aid} on for {rounded_up(percent)}% {counts}")
        if wake or hop:
            shares = (
                f"{label} {rounded_up(percent_on(jobs(rows, aid, action), cycle))}%"
                for action, label in ACTIONS.items()
            )
            expect_line(" ".join([aid, *shares]))

    longest = max(job.length for job in listens["left"] + listens["right"])
    seconds = rounded_up(Fraction(longest, TICK_RATE))
    expect_below("right  on for", f"  The longest window lasts {longest:,} ticks ({seconds} s).")

    directions = [(sends["left"], listens["right"]), (sends["right"], listens["left"])]
    to_right, to_left = (worst_wait(play, *direction) for direction in directions)
    worst = max(to_right, to_left)
    expect_line(f"Worst wait: {worst:,} ticks ({rounded_up(Fraction(worst, TICK_RATE))} s)")
    expect_line(wait_row("right hears left", to_right))
    expect_line(wait_row("left hears right", to_left))

    if channels > 1:
        jammed = max(
            worst_wait(play, beacons, [window for window in windows if window.channel == clear])
            for beacons, windows in directions
            for clear in range(channels)
        )
        expect_line(wait_row("both, with only one channel clear", jammed))

    if span_of(family, slot, sends, listens, channels) * channels * drift > 400_000:
        expect_below("both, with only one channel clear", JAMMING_WARNING)
    else:
        assert JAMMING_WARNING not in report, f"a needless warning in:\n{report}"

    dropout = re.search(r"at tick ([\d,]+) of the left's cycle and ([\d,]+) of the right's", report)
    left, right = (int(clock.replace(",", "")) for clock in dropout.groups())
    assert left < listens["left"][0].period and right < listens["right"][0].period
    waited = max(
        wait_after(sends["left"], left, listens["right"], right),
        wait_after(sends["right"], right, listens["left"], left),
    )
    assert waited == worst, f"the printed dropout takes {waited:,} ticks:\n{report}"


for case in itertools.product(["coprime", "difference-set"], [15, 40], [1, 4], [1, 2, 3]):
    check(heard_by_tick, *case)
    check(heard_by_edge, *case)

for case in itertools.product(["0.1", "0.37", "1", "2"], [128, 625], [1, 3, 37, 40], [0, 20]):
    check(heard_by_edge, "coprime", *case)

for case in [("0.5", 625, 1), ("1", 376, 3), ("2", 128, 40)]:
    check(heard_by_edge, "difference-set", *case)

for case in itertools.product(["coprime", "difference-set"], [40, 100], [2], [1, 3], [0]):
    for wake, hop in [(3, 0), (0, 3), (5, 1)]:
        check(heard_by_tick, *case, wake, hop)

for wake, hop in [(400, 140), (100_000, 1), (1, 100_000)]:
    for case in itertools.product(["0.1", "2", "100"], [80], [1, 3, 40], [0, 20]):
        check(heard_by_edge, "coprime", *case, wake, hop)
    for case in [("1", 376, 3, 20), ("100", 128, 40, 20)]:
        check(heard_by_edge, "difference-set", *case, wake, hop)

for case in itertools.product(["coprime", "difference-set"], [40, 100], [1, 2], [1, 3], [0]):
    for wake, hop, margin in [(0, 0, 1), (0, 0, 20), (3, 1, 5)]:
        check(heard_by_tick, *case, wake, hop, margin)

for wake, hop, margin in [(0, 0, 32), (400, 140, 200), (1, 0, 100_000)]:
    for case in itertools.product(["0.1", "5", "100"], [80], [1, 3, 40], [0, 20]):
        check(heard_by_edge, "coprime", *case, wake, hop, margin)
    for case in [("2", 376, 3, 20), ("100", 128, 40, 20)]:
        check(heard_by_edge, "difference-set", *case, wake, hop, margin)
