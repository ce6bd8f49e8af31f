#!/usr/bin/env python3
"""Runs the built program, with its real vector code, and checks it against the simulated yacht."""
import os
import re
import subprocess
import sys
from math import atan2, cos, degrees, hypot, radians, sin

SAMPLES = os.path.join(os.path.dirname(os.path.abspath(__file__)), "..", "samples")
sys.dont_write_bytecode = True
sys.path.insert(0, SAMPLES)
from simulate import horizontal_field


def simulate(*options):
    return subprocess.check_output([sys.executable, f"{SAMPLES}/simulate.py", *options], text=True)


def card(log, *options):
    return subprocess.check_output([os.environ["PROGRAM"], "card", "-", *options], input=log,
                                   text=True)


def card_of_files(names, cores="4", stdin=None):
    return subprocess.run([os.environ["PROGRAM"], "card", *names], stdin=stdin, text=True,
                          capture_output=True, env={**os.environ, "STET_CORES": cores})


def plain_counts(log):
    counts = [0] * 24
    for line in log.splitlines()[1:]:
        _, x, y, z, pitch, roll = map(float, line.split(","))
        if hypot(pitch, roll) <= 10:
            pitch, roll = radians(pitch), radians(roll)
            ahead = x * cos(pitch) + (y * sin(roll) + z * cos(roll)) * sin(pitch)
            starboard = y * cos(roll) - z * sin(roll)
            counts[int(degrees(atan2(-starboard, ahead)) // 15)] += 1
    return counts


def printed_counts(report):
    return [int(count) for _, count in sorted(re.findall(r"(\d{3})-\d{3} +(\d+)", report))]


def compass_reading(magnetic):
    ahead, starboard = horizontal_field(magnetic, equipment=False)
    return degrees(atan2(-starboard, ahead)) % 360


def compass_error(magnetic, compass):
    return abs((compass_reading(magnetic) - compass + 180) % 360 - 180)


def check_card(report):
    lines = re.findall(r"(\d{3}) +(\S+) +(\d{3}) +\| +(\d{3}) +(\d{3})", report)
    assert [int(line[0]) for line in lines] == list(range(0, 360, 15)), report
    for compass, correction, magnetic, wanted, steer in (map(float, line) for line in lines):
        assert compass_error(compass + correction, compass) < 0.1, report
        assert magnetic == (compass + correction + 0.5) // 1 % 360, report
        assert steer < 360 and compass_error(wanted, steer) < 0.55, report


# Half an hour at 100 samples a second. The odd size leaves a partly filled vector at the end.
log = simulate("--samples", "180003", "--turn", "3600", "--wake")
counts = plain_counts(log)
report = card(log)
assert printed_counts(report) == counts, report
check_card(report)

# The same for 14 hours, where the sums are far larger.
header, rows = log.split("\n", 1)
report = card(f"{header}\n{rows * 28}")
assert printed_counts(report) == [28 * count for count in counts], report
check_card(report)

# A file is read in pieces on every core, which mustn't change the report. Nor must a row that
# spans two lines, which the pieces can't take, or a different number of cores.
first, rest = rows.split(",", 1)
for body in [rows * 28, f'{rows * 14}"{first}\n",{rest}{rows * 13}']:
    with open("long.csv", "w") as file:
        file.write(f"{header}\n{body}")
    for cores in ["1", "3", "8"]:
        assert card_of_files(["long.csv"], cores).stdout == report, cores
with open("long.csv") as file:
    assert card_of_files(["-"], stdin=file).stdout == report

# With strong iron, a glitch on the weak side isn't the strongest reading. The line that's named is
# that of its first usable copy, whichever core reads it.
circle = "".join(f"0,{5 + 10 * cos(n / 2000):.2f},{10 * sin(n / 2000):.2f},-23,0,0\n"
                 for n in range(12566))
glitch = "0,-14.5,-1,-23,0,0\n"
glitched = f"{header}\n0,-14.9,-1,0,0,10.01\n{circle * 20}{glitch}{circle * 20}{glitch}{circle}"
with open("glitch.csv", "w") as file:
    file.write(glitched)
piped = subprocess.run([os.environ["PROGRAM"], "card", "-"], input=glitched, text=True,
                       capture_output=True)
assert piped.returncode == 1, piped
assert piped.stdout.endswith("this reading is a glitch, delete it: standard input, line 251323\n")
for cores in ["1", "3", "8"]:
    refusal = card_of_files(["glitch.csv"], cores)
    assert refusal.stdout == piped.stdout.replace("standard input", "glitch.csv"), refusal

# The mean roll is halfway, where the least change in rounding would show. Some rows are too long for
# the fast path.
heeled = header + "\n" + "".join(
    f"{'0' * (70 if n % 997 == 0 else 1)},{10 * cos(n / 900):.2f},{10 * sin(n / 900):.2f},0,-3.1,2.05\n"
    for n in range(400_000))
with open("heeled.csv", "w") as file:
    file.write(heeled)
warned = card(heeled)
assert "scatter\nWarning: mean pitch -3.1, mean roll +2.1. The card" in warned, warned
for cores in ["1", "3", "8"]:
    assert card_of_files(["heeled.csv"], cores).stdout == warned, cores

# A breeze rolls the yacht to one side or the other, and a wake now and then rolls it over the limit.
# With no vertical field, the roll hardly moves a reading.
breezy = header + "\n" + "".join(
    f"0,{10 * cos(n / 900):.2f},{10 * sin(n / 900):.2f},0,0,"
    f"{35 if n % 89 == 0 else 2.05 if sin(n / 900) > 0 else -2.05}\n" for n in range(400_000))
with open("breezy.csv", "w") as file:
    file.write(breezy)
warned = card(breezy)
assert "scatter\nWarning: roll changes with the heading, from -2.0 to +2.1. That" in warned, warned
for cores in ["1", "3", "8"]:
    assert card_of_files(["breezy.csv"], cores).stdout == warned, cores

# A sensor that's askew, or faces aft, is on the yacht's heading minus its offset. The bearings are
# true, where the variation is 26.5W, and there are far more than a crew would take.
for askew in [4.1, -90.0, 180.0]:
    bearings = [f"--bearing={compass_reading(tenths / 10 + 26.5 - askew):.1f}={tenths / 10}T"
                for tenths in range(3600)]
    aligned = card(log, "--variation", "26.5W", *bearings)
    assert f"\nOffset: {askew:+.1f}, from bearings" in aligned, aligned
    lines = re.findall(r"(\d{3}) +\S+ +(\d{3}) +\| +\d{3} +(\d{3})\n", aligned)
    true_lines = re.findall(r"(?m)^ +(\d{3}) +(\d{3}) +\| +\d{3} +(\d{3})$", aligned)
    for table, turned in [(lines, askew), (true_lines, askew - 26.5)]:
        assert [int(line[0]) for line in table] == list(range(0, 360, 15)), aligned
        for heading, shown, steer in (map(int, line) for line in table):
            assert shown < 360 and compass_error(shown - turned, heading) < 0.7, aligned
            assert steer < 360 and compass_error(heading - turned, steer) < 0.55, aligned

    # An offset that's given is kept, or refused, however many bearings there are.
    for error, is_kept in [(2.5, True), (3.5, False)]:
        options = ["--variation", "26.5W", f"--offset={askew - error:.1f}"]
        checked = subprocess.run([os.environ["PROGRAM"], "card", "-", *options, *bearings],
                                 input=log, text=True, capture_output=True)
        if is_kept:
            listed = re.search(r"bearings that give .*", aligned)[0]
            expected = card(log, *options).replace("as given", f"as given, with {listed}")
            assert (checked.returncode, checked.stdout) == (0, expected), checked
        else:
            assert checked.returncode == 1 and "Steer" not in checked.stdout, checked
            assert "NO CARD: a bearing disagrees with the offset" in checked.stdout, checked

# With no deviation, every course is halfway, where the fit's last bits mustn't decide.
with open("round.csv", "w") as file:
    file.write(header + "\n" + 1000 * "".join(
        f"0,{10 * cos(radians(n + 0.5)):.2f},{10 * sin(radians(n + 0.5)):.2f},-23,0,0\n"
        for n in range(360)))
options = ["--offset", "4.5", "--variation", "26W"]
with open("round.csv") as file:
    halfway = card(file.read(), *options)
assert [int(steer) for steer in re.findall(r"\| +\d{3} +(\d{3})", halfway)] == [
    (heading + turned) % 360 for turned in [-4, 22] for heading in range(0, 360, 15)], halfway
for cores in ["1", "3", "8"]:
    assert card_of_files(["round.csv", *options], cores).stdout == halfway, cores

# A file that's both named and redirected would have each of its rows counted twice.
for names in [["long.csv", "-"], ["-", "long.csv"]]:
    with open("long.csv") as file:
        refusal = card_of_files(names, stdin=file)
    assert (refusal.returncode, refusal.stdout) == (2, "")
    assert refusal.stderr.endswith(": the log is given twice\n"), refusal.stderr

# Or it would be compared with itself.
for off, on in [("long.csv", "-"), ("-", "long.csv")]:
    with open("long.csv") as file:
        refusal = subprocess.run([os.environ["PROGRAM"], "compare", "--off", off, "--on", on],
                                 stdin=file, text=True, capture_output=True)
    assert (refusal.returncode, refusal.stdout) == (2, "")
    assert refusal.stderr.endswith(": the log is given twice\n"), refusal.stderr

# An empty file isn't passed over because it's redirected.
open("empty.csv", "w").close()
with open("empty.csv") as file:
    refusal = card_of_files(["long.csv", "-"], stdin=file)
assert (refusal.returncode, refusal.stderr) == (2, "swing: standard input: the log is empty\n")

# Many files share the cores, and a bad row is still found by its line.
names = [f"{number}.csv" for number in range(20)]
for name in names:
    with open(name, "w") as file:
        file.write(log)
assert printed_counts(card_of_files(names).stdout) == [20 * count for count in counts]
with open("17.csv", "a") as file:
    file.write(f"0,1,2,3,91,5\n{rows}")
refusal = card_of_files(names)
assert (refusal.returncode, refusal.stdout) == (2, "")
assert refusal.stderr == "swing: 17.csv, line 180005: pitch must be a number from -90 to 90\n"

# A report that can't be written isn't a success.
if os.path.exists("/dev/full"):
    with open("/dev/full", "w") as full:
        lost = subprocess.run([os.environ["PROGRAM"], "card", "0.csv"], stdout=full,
                              stderr=subprocess.PIPE, text=True)
    assert lost.returncode == 3 and lost.stderr.startswith("swing: output was lost"), lost
