#!/usr/bin/env python3
"""Plays the CSV that the built program prints, and compares the result with its report."""
import bisect
import collections
import csv
import dataclasses
import functools
import itertools
import math
import os
import re
import subprocess
from fractions import Fraction

# A row of the CSV, which is a beacon, a window, a wake or a hop.
Job = collections.namedtuple("Job", "period start length channel")

AIDS = ["left", "right"]

TICK_RATE = 32_768

JAMMING_WARNING = "  With only one channel clear, drift may keep the aids apart."

# Each action of the CSV, and what the report calls it.
ACTIONS = {"send": "sending", "listen": "listening", "wake": "waking", "hop": "hopping"}


@dataclasses.dataclass(kw_only=True)
class Options:
    family: str
    budget: str
    beacon: int
    channels: int
    drift: int = 0
    wake: int = 0
    hop: int = 0
    margin: int = 0

    def arguments(self):
        return [word for name, value in vars(self).items() for word in [f"--{name}", value]]


def run(*arguments):
    command = [os.environ["PROGRAM"], *map(str, arguments)]
    return subprocess.run(command, check=True, capture_output=True, text=True).stdout


def job_of(row):
    return Job(*(int(row[column]) for column in Job._fields))


class Plan:
    """The CSV and the report that the program prints for some options."""

    def __init__(self, options):
        self.options = options
        self.rows = list(csv.DictReader(run(*options.arguments(), "--csv").splitlines()))
        self.sends = {aid: self.jobs(aid, "send") for aid in AIDS}
        self.listens = {aid: self.jobs(aid, "listen") for aid in AIDS}
        self.report = run(*options.arguments(), "--tick-rate", TICK_RATE, "--trials", 1)
        self.headline = self.report.splitlines()[0]
        self.slot = numbers_in(self.headline)[-1]

    def jobs(self, aid, *actions):
        return [job_of(row) for row in self.rows if row["aid"] == aid and row["action"] in actions]

    def cycle(self, aid):
        return self.listens[aid][0].period

    def expect_line(self, line):
        lines = map(str.split, self.report.splitlines())
        assert line.split() in lines, f"no '{line}' in:\n{self.report}"

    def expect_below(self, label, line):
        pattern = f"\n  {label} .*\n{re.escape(line)}\n"
        assert re.search(pattern, self.report), f"no '{line}' in:\n{self.report}"


def heard_by_tick(beacons, windows):
    """Yields the times of the beacons that are heard, for every offset."""
    sender_period, listener_period = beacons[0].period, windows[0].period
    heard_at = {
        (tick, window.channel)
        for window in windows
        for tick in range(window.start, window.start + window.length - beacons[0].length + 1)
    }
    sent = [
        (base + beacon.start, beacon.channel)
        for base in range(0, math.lcm(sender_period, listener_period), sender_period)
        for beacon in beacons
    ]
    for offset in range(listener_period):
        yield [t for t, channel in sent if ((t + offset) % listener_period, channel) in heard_at]


def heard_by_edge(beacons, windows):
    """The same for long schedules, at just the offsets where a beacon enters or leaves a window.

    Adding the periods' greatest common divisor to an offset only moves its meetings in time.
    """
    sender_period, listener_period = beacons[0].period, windows[0].period
    divisor = math.gcd(sender_period, listener_period)
    laps = listener_period // divisor
    inverse = pow(sender_period // divisor, -1, laps)
    intervals = [
        (beacon.start, window.start - beacon.start, window.length - beacon.length + 1)
        for beacon, window in on_same_channel(beacons, windows)
    ]
    edges = sorted({edge % divisor for _, first, room in intervals for edge in (first, first + room)})
    heard = [[] for _ in edges]
    for start, first, room in intervals:
        # After this many of the sender's periods, the listener is `lap` divisors further on.
        for lap in range(first // divisor, (first + room) // divisor + 1):
            periods = lap * inverse % laps
            low = first - lap * divisor
            for at in range(bisect.bisect_left(edges, low), bisect.bisect_left(edges, low + room)):
                heard[at].append(start + periods * sender_period)
    return map(sorted, heard)


def on_same_channel(beacons, windows):
    by_channel = collections.defaultdict(list)
    for window in windows:
        by_channel[window.channel].append(window)
    return ((beacon, window) for beacon in beacons for window in by_channel[beacon.channel])


def worst_wait(play, beacons, windows):
    repeat = math.lcm(beacons[0].period, windows[0].period)
    worst = 0
    for heard in play(beacons, windows):
        assert heard, "an offset misses forever"
        for earlier, later in zip(heard, heard[1:] + [heard[0] + repeat]):
            worst = max(worst, later + beacons[0].length - (earlier + 1))
    return worst


def wait_after(beacons, sender_clock, windows, listener_clock):
    """Follows one dropout from window to window. The schedules must be known to meet."""
    for base in itertools.count(-listener_clock, windows[0].period):
        ends = []
        for beacon, window in on_same_channel(beacons, windows):
            opens = max(base + window.start, 0)
            end = opens + (beacon.start - sender_clock - opens) % beacon.period + beacon.length
            if end <= base + window.start + window.length:
                ends.append(end)
        if ends:
            return min(ends)


def percent_on(all_jobs, cycle):
    assert all(cycle % job.period == 0 for job in all_jobs), "a job moves from cycle to cycle"
    awake = sorted(
        (base + job.start, base + job.start + job.length)
        for job in all_jobs
        for base in range(0, cycle, job.period)
    )
    for (_, end), (start, _) in zip(awake, awake[1:] + [(cycle, None)]):
        assert end <= start, "an aid does two things at once"
    return Fraction(100 * sum(end - start for start, end in awake), cycle)


def span_of(plan):
    """The slots between meetings. The listener spends an equal part of its cycle on each channel."""
    on_each_channel = plan.cycle("right") // plan.options.channels // plan.slot
    if plan.options.family == "coprime":
        return on_each_channel * (plan.sends["left"][0].period // plan.slot)
    return on_each_channel


def numbers_in(line):
    return [int(number.replace(",", "")) for number in re.findall(r"\d[\d,]*", line)]


def rounded_up(fraction):
    return "{}.{:03}".format(*divmod(math.ceil(1000 * fraction), 1000))


def seconds(ticks):
    return rounded_up(Fraction(ticks, TICK_RATE))


def repeating(noun, rows):
    return f"{len(rows):,} {noun}{'s' * (len(rows) != 1)} every {rows[0].period:,} ticks"


def wait_row(label, wait):
    return f"{label} {wait:,} ticks {seconds(wait)} s"


def check_named_design(plan):
    numbers = numbers_in(plan.headline)
    sendings = [plan.sends[aid] for aid in AIDS]
    if plan.options.family == "coprime":
        assert plan.headline.startswith("Recommended: coprime periods")
        left, right, slot = numbers
        assert math.gcd(left, right) == 1
        assert [beacons[0].period for beacons in sendings] == [left * slot, right * slot]
        return

    assert plan.headline.startswith("Recommended: a difference set")
    size, slots, slot = numbers
    for beacons in sendings:
        starts = [beacon.start for beacon in beacons if beacon.channel == 0]
        assert (len(starts), beacons[0].period) == (size, slots * slot)
        distances = sorted((a - b) % (slots * slot) for a, b in itertools.permutations(starts, 2))
        assert distances == list(range(slot, slots * slot, slot)), "it isn't a difference set"


def check_beacons_and_channels(plan, aid):
    assert {job.length for job in plan.sends[aid]} == {plan.options.beacon}
    for kind in [plan.sends[aid], plan.listens[aid]]:
        assert {job.channel for job in kind} == set(range(plan.options.channels))
        assert len({job.period for job in kind}) == 1


def check_wakes_and_hops(plan, aid):
    """Puts a wake or a hop above each beacon and window, which has to give the rows as printed."""
    wake, hop = plan.options.wake, plan.options.hop
    printed = [(row["action"], job_of(row)) for row in plan.rows if row["aid"] == aid]
    expected, last_end = [], None
    for action, job in printed:
        if action in ["wake", "hop"]:
            continue
        lead, length = ("hop", hop) if action == "send" and job.channel > 0 else ("wake", wake)
        assert lead == "wake" or job.start - hop == last_end, "an aid hops in its sleep"
        assert job.start >= length, "a wake or a hop begins before its period"
        if length > 0:
            expected.append((lead, job._replace(start=job.start - length, length=length)))
        expected.append((action, job))
        last_end = job.start + job.length
    assert printed == expected, "a wake or a hop is missing or misplaced"


def check_windows(plan, aid):
    """Each window opens at its channel's place in a slot, and has one whole margin."""
    options = plan.options
    between_beacons = options.beacon + options.hop
    burst = options.channels * between_beacons - options.hop
    burst_end = options.wake + burst if options.family == "coprime" else 0
    for channel in range(options.channels):
        for at, window in enumerate(job for job in plan.listens[aid] if job.channel == channel):
            place = burst_end + options.wake + channel * between_beacons
            assert (window.start - place) % plan.slot == 0, "a window opens in the wrong place"
            slots = 2 if options.family == "difference-set" and at == 0 else 1
            length = slots * plan.slot + options.beacon + options.margin
            assert window.length == length, "a window has the wrong margin"


def check_time_on(plan, aid):
    percent = percent_on(plan.jobs(aid, *ACTIONS), plan.cycle(aid))
    assert percent <= Fraction(plan.options.budget), f"{aid} is over its budget"
    counts = f"{repeating('beacon', plan.sends[aid])} {repeating('window', plan.listens[aid])}"
    plan.expect_line(f"{aid} on for {rounded_up(percent)}% {counts}")
    if plan.options.wake or plan.options.hop:
        shares = (
            f"{label} {rounded_up(percent_on(plan.jobs(aid, action), plan.cycle(aid)))}%"
            for action, label in ACTIONS.items()
        )
        plan.expect_line(" ".join([aid, *shares]))


def check_longest_window(plan):
    longest = max(job.length for aid in AIDS for job in plan.listens[aid])
    line = f"  The longest window lasts {longest:,} ticks ({seconds(longest)} s)."
    plan.expect_below("right  on for", line)


def check_waits(plan, play):
    to_right = worst_wait(play, plan.sends["left"], plan.listens["right"])
    to_left = worst_wait(play, plan.sends["right"], plan.listens["left"])
    worst = max(to_right, to_left)
    plan.expect_line(f"Worst wait: {worst:,} ticks ({seconds(worst)} s)")
    plan.expect_line(wait_row("right hears left", to_right))
    plan.expect_line(wait_row("left hears right", to_left))
    check_dropout(plan, worst)


def check_dropout(plan, worst):
    pattern = r"at tick ([\d,]+) of the left's cycle and ([\d,]+) of the right's"
    left, right = numbers_in(re.search(pattern, plan.report).group())
    assert left < plan.cycle("left") and right < plan.cycle("right")
    waited = max(
        wait_after(plan.sends["left"], left, plan.listens["right"], right),
        wait_after(plan.sends["right"], right, plan.listens["left"], left),
    )
    assert waited == worst, f"the printed dropout takes {waited:,} ticks:\n{plan.report}"


def check_one_channel_wait(plan, play):
    jammed = max(
        worst_wait(play, plan.sends[sender], [job for job in windows if job.channel == clear])
        for sender, windows in [("left", plan.listens["right"]), ("right", plan.listens["left"])]
        for clear in range(plan.options.channels)
    )
    plan.expect_line(wait_row("both, with only one channel clear", jammed))


def check_jamming_warning(plan):
    if span_of(plan) * plan.options.channels * plan.options.drift > 400_000:
        plan.expect_below("both, with only one channel clear", JAMMING_WARNING)
    else:
        assert JAMMING_WARNING not in plan.report, f"a needless warning in:\n{plan.report}"


def check(play, options):
    print(*options.arguments())
    plan = Plan(options)
    check_named_design(plan)
    for aid in AIDS:
        check_beacons_and_channels(plan, aid)
        check_wakes_and_hops(plan, aid)
        check_windows(plan, aid)
        check_time_on(plan, aid)
    check_longest_window(plan)
    check_waits(plan, play)
    if options.channels > 1:
        check_one_channel_wait(plan, play)
    check_jamming_warning(plan)


def check_each(play, **choices):
    """Checks every combination of these options, each of which is one value or a list of them."""
    lists = [values if isinstance(values, list) else [values] for values in choices.values()]
    for values in itertools.product(*lists):
        check(play, Options(**dict(zip(choices, values))))


def check_short_schedules():
    """These can be played at every offset. The first are played both ways, which have to agree."""
    both = ["coprime", "difference-set"]
    for play in [heard_by_tick, heard_by_edge]:
        check_each(play, family=both, budget=["15", "40"], beacon=[1, 4], channels=[1, 2, 3])

    for lengths in [
        dict(beacon=2, wake=3),
        dict(beacon=2, hop=3),
        dict(beacon=2, wake=5, hop=1),
        dict(beacon=[1, 2], margin=[1, 20]),
        dict(beacon=[1, 2], wake=3, hop=1, margin=5),
    ]:
        check_each(heard_by_tick, family=both, budget=["40", "100"], channels=[1, 3], **lengths)


# Lengths such as a real radio has, and the longest that are allowed.
DELAYS = [dict(wake=400, hop=140), dict(wake=100_000, hop=1), dict(wake=1, hop=100_000)]
MARGINS = [dict(margin=32), dict(wake=400, hop=140, margin=200), dict(wake=1, margin=100_000)]


def check_long_coprime_periods():
    check_periods = functools.partial(check_each, heard_by_edge, family="coprime", drift=[0, 20])
    check_periods(budget=["0.1", "0.37", "1", "2"], beacon=[128, 625], channels=[1, 3, 37, 40])
    for lengths in DELAYS:
        check_periods(budget=["0.1", "2", "100"], beacon=80, channels=[1, 3, 40], **lengths)
    for lengths in MARGINS:
        check_periods(budget=["0.1", "5", "100"], beacon=80, channels=[1, 3, 40], **lengths)


def check_long_difference_sets():
    check_sets = functools.partial(check_each, heard_by_edge, family="difference-set")
    check_sets(budget="0.5", beacon=625, channels=1)
    check_sets(budget="1", beacon=376, channels=3)
    check_sets(budget="2", beacon=128, channels=40)
    for lengths in DELAYS:
        check_sets(budget="1", beacon=376, channels=3, drift=20, **lengths)
    for lengths in MARGINS:
        check_sets(budget="2", beacon=376, channels=3, drift=20, **lengths)
    for lengths in DELAYS + MARGINS:
        check_sets(budget="100", beacon=128, channels=40, drift=20, **lengths)


check_short_schedules()
check_long_coprime_periods()
check_long_difference_sets()
