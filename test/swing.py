#!/usr/bin/env python3
"""Runs the built program, with its real vector code, and checks it against the simulated yacht."""
import os
import re
import subprocess
import sys
from math import atan2, cos, degrees, hypot, radians, sin

SAMPLES = os.path.join(os.path.dirname(os.path.abspath(__file__)), "..", "samples")
sys.dont_write_bytecode = True
sys.path.insert(0, SAMPLES)
from simulate import horizontal_field


def simulate(*options):
    return subprocess.check_output([sys.executable, f"{SAMPLES}/simulate.py", *options], text=True)


def card(log):
    return subprocess.check_output([os.environ["PROGRAM"], "card", "-"], input=log, text=True)


def card_of_files(names, cores="4", stdin=None):
    return subprocess.run([os.environ["PROGRAM"], "card", *names], stdin=stdin, text=True,
                          capture_output=True, env={**os.environ, "STET_CORES": cores})


def plain_counts(log):
    counts = [0] * 24
    for line in log.splitlines()[1:]:
        _, x, y, z, pitch, roll = map(float, line.split(","))
        if hypot(pitch, roll) <= 10:
            pitch, roll = radians(pitch), radians(roll)
            ahead = x * cos(pitch) + (y * sin(roll) + z * cos(roll)) * sin(pitch)
            starboard = y * cos(roll) - z * sin(roll)
            counts[int(degrees(atan2(-starboard, ahead)) // 15)] += 1
    return counts


def printed_counts(report):
    return [int(count) for _, count in sorted(re.findall(r"(\d{3})-\d{3} +(\d+)", report))]


def compass_error(magnetic, compass):
    ahead, starboard = horizontal_field(magnetic, equipment=False)
    return abs((degrees(atan2(-starboard, ahead)) - compass + 180) % 360 - 180)


def check_card(report):
    lines = re.findall(r"(\d{3}) +(\S+) +(\d{3}) +\| +(\d{3}) +(\d{3})", report)
    assert [int(line[0]) for line in lines] == list(range(0, 360, 15)), report
    for compass, correction, magnetic, wanted, steer in (map(float, line) for line in lines):
        assert compass_error(compass + correction, compass) < 0.1, report
        assert magnetic == (compass + correction + 0.5) // 1 % 360, report
        assert steer < 360 and compass_error(wanted, steer) < 0.55, report


# Half an hour at 100 samples a second. The odd size leaves a partly filled vector at the end.
log = simulate("--samples", "180003", "--turn", "3600", "--wake")
counts = plain_counts(log)
report = card(log)
assert printed_counts(report) == counts, report
check_card(report)

# The same for 14 hours, where the sums are far larger.
header, rows = log.split("\n", 1)
report = card(f"{header}\n{rows * 28}")
assert printed_counts(report) == [28 * count for count in counts], report
check_card(report)

# A file is read in pieces on every core, which mustn't change the report. Nor must a row that
# spans two lines, which the pieces can't take, or a different number of cores.
first, rest = rows.split(",", 1)
for body in [rows * 28, f'{rows * 14}"{first}\n",{rest}{rows * 13}']:
    with open("long.csv", "w") as file:
        file.write(f"{header}\n{body}")
    for cores in ["1", "3", "8"]:
        assert card_of_files(["long.csv"], cores).stdout == report, cores
with open("long.csv") as file:
    assert card_of_files(["-"], stdin=file).stdout == report

# With strong iron, a glitch on the weak side isn't the strongest reading. The line that's named is
# that of its first usable copy, whichever core reads it.
circle = "".join(f"0,{5 + 10 * cos(n / 2000):.2f},{10 * sin(n / 2000):.2f},-23,0,0\n"
                 for n in range(12566))
glitch = "0,-14.5,-1,-23,0,0\n"
glitched = f"{header}\n0,-14.9,-1,0,0,10.01\n{circle * 20}{glitch}{circle * 20}{glitch}{circle}"
with open("glitch.csv", "w") as file:
    file.write(glitched)
piped = subprocess.run([os.environ["PROGRAM"], "card", "-"], input=glitched, text=True,
                       capture_output=True)
assert piped.returncode == 1, piped
assert piped.stdout.endswith("this reading is a glitch, delete it: standard input, line 251323\n")
for cores in ["1", "3", "8"]:
    refusal = card_of_files(["glitch.csv"], cores)
    assert refusal.stdout == piped.stdout.replace("standard input", "glitch.csv"), refusal

# The mean roll is halfway, where the least change in rounding would show. Some rows are too long for
# the fast path.
heeled = header + "\n" + "".join(
    f"{'0' * (70 if n % 997 == 0 else 1)},{10 * cos(n / 900):.2f},{10 * sin(n / 900):.2f},0,-3.1,2.05\n"
    for n in range(400_000))
with open("heeled.csv", "w") as file:
    file.write(heeled)
warned = card(heeled)
assert "scatter\nWarning: mean pitch -3.1, mean roll +2.1. The card" in warned, warned
for cores in ["1", "3", "8"]:
    assert card_of_files(["heeled.csv"], cores).stdout == warned, cores

# A file that's both named and redirected would have each of its rows counted twice.
for names in [["long.csv", "-"], ["-", "long.csv"]]:
    with open("long.csv") as file:
        refusal = card_of_files(names, stdin=file)
    assert (refusal.returncode, refusal.stdout) == (2, "")
    assert refusal.stderr.endswith(": the log is given twice\n"), refusal.stderr

# Or it would be compared with itself.
for off, on in [("long.csv", "-"), ("-", "long.csv")]:
    with open("long.csv") as file:
        refusal = subprocess.run([os.environ["PROGRAM"], "compare", "--off", off, "--on", on],
                                 stdin=file, text=True, capture_output=True)
    assert (refusal.returncode, refusal.stdout) == (2, "")
    assert refusal.stderr.endswith(": the log is given twice\n"), refusal.stderr

# An empty file isn't passed over because it's redirected.
open("empty.csv", "w").close()
with open("empty.csv") as file:
    refusal = card_of_files(["long.csv", "-"], stdin=file)
assert (refusal.returncode, refusal.stderr) == (2, "swing: standard input: the log is empty\n")

# Many files share the cores, and a bad row is still found by its line.
names = [f"{number}.csv" for number in range(20)]
for name in names:
    with open(name, "w") as file:
        file.write(log)
assert printed_counts(card_of_files(names).stdout) == [20 * count for count in counts]
with open("17.csv", "a") as file:
    file.write(f"0,1,2,3,91,5\n{rows}")
refusal = card_of_files(names)
assert (refusal.returncode, refusal.stdout) == (2, "")
assert refusal.stderr == "swing: 17.csv, line 180005: pitch must be a number from -90 to 90\n"

# A report that can't be written isn't a success.
if os.path.exists("/dev/full"):
    with open("/dev/full", "w") as full:
        lost = subprocess.run([os.environ["PROGRAM"], "card", "0.csv"], stdout=full,
                              stderr=subprocess.PIPE, text=True)
    assert lost.returncode == 3 and lost.stderr.startswith("swing: output was lost"), lost
