#!/usr/bin/env python3
"""Runs the built program, with its real vector code, and checks it against the simulated yacht."""
import os
import re
import subprocess
import sys
from math import atan2, cos, degrees, hypot, radians, sin

SAMPLES = os.path.join(os.path.dirname(os.path.abspath(__file__)), "..", "samples")
sys.dont_write_bytecode = True
sys.path.insert(0, SAMPLES)
from simulate import horizontal_field


def simulate(*options):
    return subprocess.check_output([sys.executable, f"{SAMPLES}/simulate.py", *options], text=True)


def card(log):
    return subprocess.check_output([os.environ["PROGRAM"], "card", "-"], input=log, text=True)


def plain_counts(log):
    counts = [0] * 24
    for line in log.splitlines()[1:]:
        _, x, y, z, pitch, roll = map(float, line.split(","))
        if hypot(pitch, roll) <= 10:
            pitch, roll = radians(pitch), radians(roll)
            ahead = x * cos(pitch) + (y * sin(roll) + z * cos(roll)) * sin(pitch)
            starboard = y * cos(roll) - z * sin(roll)
            counts[int(degrees(atan2(-starboard, ahead)) // 15)] += 1
    return counts


def printed_counts(report):
    return [int(count) for _, count in sorted(re.findall(r"(\d{3})-\d{3} +(\d+)", report))]


def compass_error(magnetic, compass):
    ahead, starboard = horizontal_field(magnetic, equipment=False)
    return abs((degrees(atan2(-starboard, ahead)) - compass + 180) % 360 - 180)


def check_card(report):
    lines = re.findall(r"(\d{3}) +(\S+) +(\d{3}) +\| +(\d{3}) +(\d{3})", report)
    assert [int(line[0]) for line in lines] == list(range(0, 360, 15)), report
    for compass, correction, magnetic, wanted, steer in (map(float, line) for line in lines):
        assert compass_error(compass + correction, compass) < 0.1, report
        assert magnetic == (compass + correction + 0.5) // 1 % 360, report
        assert steer < 360 and compass_error(wanted, steer) < 0.55, report


# Half an hour at 100 samples a second. The odd size leaves a partly filled vector at the end.
log = simulate("--samples", "180003", "--turn", "3600", "--wake")
counts = plain_counts(log)
report = card(log)
assert printed_counts(report) == counts, report
check_card(report)

# The same for 14 hours, where the sums are far larger.
header, rows = log.split("\n", 1)
report = card(f"{header}\n{rows * 28}")
assert printed_counts(report) == [28 * count for count in counts], report
check_card(report)
