#!/usr/bin/env python3
"""Runs the built program, with its real vector code, and checks it against the simulated yacht.

Each function whose name starts with `test_` is run, in an empty folder of its own.
"""
import os
import re
import subprocess
import sys
import tempfile
import time
from functools import cache
from math import atan2, cos, degrees, hypot, radians, sin
from pathlib import Path

SAMPLES = Path(__file__).resolve().parent.parent / "samples"
sys.dont_write_bytecode = True
sys.path.insert(0, str(SAMPLES))
from simulate import horizontal_field

PROGRAM = os.path.abspath(os.environ["PROGRAM"])
HEADER = "seconds,x,y,z,pitch,roll\n"
HEADINGS = list(range(0, 360, 15))


def swing(*arguments, piped=None, redirected=os.devnull, cores=4, stdout=subprocess.PIPE):
    """Runs the program. Its standard input is the text `piped`, or else the file `redirected`."""
    with open(redirected) as file:
        return subprocess.run([PROGRAM, *arguments], input=piped,
                              stdin=file if piped is None else None, stdout=stdout,
                              stderr=subprocess.PIPE, text=True,
                              env={**os.environ, "STET_CORES": str(cores)})


def card(log, *options):
    """Returns the report for a log that's piped in, which has to earn a card."""
    outcome = swing("card", "-", *options, piped=log)
    assert outcome.returncode == 0, outcome
    return outcome.stdout


def check_on_any_cores(log, report, *options):
    """Checks that the log gives this report as the file log.csv, which is read in pieces."""
    Path("log.csv").write_text(log)
    for cores in [1, 3, 8]:
        outcome = swing("card", "log.csv", *options, cores=cores)
        assert outcome.stdout == report, (cores, outcome)


def check_stopped(outcome, message):
    assert (outcome.returncode, outcome.stdout) == (2, ""), outcome
    assert outcome.stderr == f"swing: {message}\n", outcome


@cache
def half_hour():
    """Returns half an hour's rows, at 100 a second. The odd size leaves a partly filled vector."""
    options = ["--samples", "180003", "--turn", "3600", "--wake"]
    log = subprocess.check_output([sys.executable, SAMPLES / "simulate.py", *options], text=True)
    return log.removeprefix(HEADER)


@cache
def plain_counts(rows):
    counts = [0] * 24
    for line in rows.splitlines():
        _, x, y, z, pitch, roll = map(float, line.split(","))
        if hypot(pitch, roll) <= 10:
            pitch, roll = radians(pitch), radians(roll)
            ahead = x * cos(pitch) + (y * sin(roll) + z * cos(roll)) * sin(pitch)
            starboard = y * cos(roll) - z * sin(roll)
            counts[int(degrees(atan2(-starboard, ahead)) // 15)] += 1
    return counts


def check_counts(report, half_hours):
    printed = [int(count) for _, count in sorted(re.findall(r"(\d{3})-\d{3} +(\d+)", report))]
    assert printed == [half_hours * count for count in plain_counts(half_hour())], report


def compass_reading(magnetic):
    ahead, starboard = horizontal_field(magnetic, equipment=False)
    return degrees(atan2(-starboard, ahead)) % 360


def compass_error(magnetic, compass):
    return abs((compass_reading(magnetic) - compass + 180) % 360 - 180)


def check_card(report):
    lines = re.findall(r"(\d{3}) +(\S+) +(\d{3}) +\| +(\d{3}) +(\d{3})", report)
    assert [int(line[0]) for line in lines] == HEADINGS, report
    for compass, correction, magnetic, wanted, steer in (map(float, line) for line in lines):
        assert compass_error(compass + correction, compass) < 0.1, report
        assert magnetic == (compass + correction + 0.5) // 1 % 360, report
        assert steer < 360 and compass_error(wanted, steer) < 0.55, report


def test_the_counts_and_the_card_are_right():
    """The longer log is 14 hours, where the sums are far larger."""
    for half_hours in [1, 28]:
        report = card(HEADER + half_hour() * half_hours)
        check_counts(report, half_hours)
        check_card(report)


def test_a_file_gives_the_same_report_as_a_pipe():
    """That's so even with a row that spans two lines, which the pieces can't take."""
    rows = half_hour()
    report = card(HEADER + rows * 28)
    check_on_any_cores(HEADER + rows * 28, report)

    first, rest = rows.split(",", 1)
    check_on_any_cores(f'{HEADER}{rows * 14}"{first}\n",{rest}{rows * 13}', report)
    assert swing("card", "-", redirected="log.csv").stdout == report


def test_a_glitch_is_named_by_its_first_usable_copy_on_any_cores():
    """With strong iron, a glitch on the weak side isn't the strongest reading."""
    circle = "".join(f"0,{5 + 10 * cos(n / 2000):.2f},{10 * sin(n / 2000):.2f},-23,0,0\n"
                     for n in range(12566))
    glitch = "0,-14.5,-1,-23,0,0\n"
    log = f"{HEADER}0,-14.9,-1,0,0,10.01\n{circle * 20}{glitch}{circle * 20}{glitch}{circle}"
    outcome = swing("card", "-", piped=log)
    assert outcome.returncode == 1, outcome
    assert outcome.stdout.endswith(
        "this reading is a glitch, delete it: standard input, line 251323\n"), outcome
    check_on_any_cores(log, outcome.stdout.replace("standard input", "log.csv"))


def test_a_mean_roll_that_is_halfway_rounds_alike_on_any_cores():
    """The least change in rounding would show. Some rows are too long for the fast path."""
    log = HEADER + "".join(
        f"{'0' * (70 if n % 997 == 0 else 1)},{10 * cos(n / 900):.2f},{10 * sin(n / 900):.2f},"
        "0,-3.1,2.05\n" for n in range(400_000))
    report = card(log)
    assert "scatter\nWarning: mean pitch -3.1, mean roll +2.1. The card" in report, report
    check_on_any_cores(log, report)


def test_a_breeze_gets_the_same_warning_on_any_cores():
    """It rolls the yacht to one side or the other, and a wake now and then rolls it over the limit.

    With no vertical field, the roll hardly moves a reading.
    """
    log = HEADER + "".join(
        f"0,{10 * cos(n / 900):.2f},{10 * sin(n / 900):.2f},0,0,"
        f"{35 if n % 89 == 0 else 2.05 if sin(n / 900) > 0 else -2.05}\n" for n in range(400_000))
    report = card(log)
    warning = "Warning: roll changes with the heading, from -2.0 to +2.1. That"
    assert f"scatter\n{warning}" in report, report
    check_on_any_cores(log, report)


# A sensor that's askew, or faces aft, is on the yacht's heading minus its offset.
OFFSETS = [4.1, -90.0, 180.0]
VARIATION = ["--variation", "26.5W"]


def true_bearings(offset):
    """Returns far more bearings than a crew would take, where the variation is 26.5W."""
    return [f"--bearing={compass_reading(tenths / 10 + 26.5 - offset):.1f}={tenths / 10}T"
            for tenths in range(3600)]


def test_bearings_align_both_tables():
    for offset in OFFSETS:
        report = card(HEADER + half_hour(), *VARIATION, *true_bearings(offset))
        assert f"\nOffset: {offset:+.1f}, from bearings" in report, report
        lines = re.findall(r"(\d{3}) +\S+ +(\d{3}) +\| +\d{3} +(\d{3})\n", report)
        true_lines = re.findall(r"(?m)^ +(\d{3}) +(\d{3}) +\| +\d{3} +(\d{3})$", report)
        for table, turned in [(lines, offset), (true_lines, offset - 26.5)]:
            assert [int(line[0]) for line in table] == HEADINGS, report
            for heading, shown, steer in (map(int, line) for line in table):
                assert shown < 360 and compass_error(shown - turned, heading) < 0.7, report
                assert steer < 360 and compass_error(heading - turned, steer) < 0.55, report


def test_an_offset_is_kept_if_thousands_of_bearings_agree_with_it():
    log = HEADER + half_hour()
    for offset in OFFSETS:
        bearings = true_bearings(offset)
        listed = re.search(r"bearings that give .*", card(log, *VARIATION, *bearings))[0]
        options = [*VARIATION, f"--offset={offset - 2.5:.1f}"]
        expected = card(log, *options).replace("as given", f"as given, with {listed}")
        assert card(log, *options, *bearings) == expected, offset


def test_an_offset_is_refused_if_thousands_of_bearings_are_far_from_it():
    for offset in OFFSETS:
        outcome = swing("card", "-", *VARIATION, f"--offset={offset - 3.5:.1f}",
                        *true_bearings(offset), piped=HEADER + half_hour())
        assert outcome.returncode == 1 and "Steer" not in outcome.stdout, outcome
        assert "NO CARD: a bearing disagrees with the offset" in outcome.stdout, outcome


def test_halfway_courses_go_clockwise_on_any_cores():
    """With no deviation, every course is halfway, where the fit's last bits mustn't decide."""
    log = HEADER + 1000 * "".join(
        f"0,{10 * cos(radians(n + 0.5)):.2f},{10 * sin(radians(n + 0.5)):.2f},-23,0,0\n"
        for n in range(360))
    options = ["--offset", "4.5", "--variation", "26W"]
    report = card(log, *options)
    assert [int(steer) for steer in re.findall(r"\| +\d{3} +(\d{3})", report)] == [
        (heading + turned) % 360 for turned in [-4, 22] for heading in HEADINGS], report
    check_on_any_cores(log, report, *options)


def test_a_file_cannot_be_both_named_and_redirected():
    """Each of its rows would be counted twice, or it would be compared with itself."""
    Path("log.csv").write_text(HEADER + half_hour())
    for first, second, named in [("log.csv", "-", "standard input"), ("-", "log.csv", "log.csv")]:
        for arguments in [["card", first, second], ["compare", "--off", first, "--on", second]]:
            outcome = swing(*arguments, redirected="log.csv")
            check_stopped(outcome, f"{named}: the log is given twice")


def test_thousands_of_missing_logs_are_refused_promptly():
    """This takes under a second. Asking the system about each pair would take minutes."""
    start = time.monotonic()
    outcome = swing("card", *(f"{number}.csv" for number in range(20_000)))
    check_stopped(outcome, '"0.csv": no such file or folder')
    assert time.monotonic() - start < 30


def test_an_empty_file_is_not_passed_over_because_it_is_redirected():
    Path("log.csv").write_text(HEADER + half_hour())
    Path("empty.csv").touch()
    outcome = swing("card", "log.csv", "-", redirected="empty.csv")
    check_stopped(outcome, "standard input: the log is empty")


def test_many_files_share_the_cores_and_a_bad_row_is_found_by_its_line():
    names = [f"{number}.csv" for number in range(20)]
    for name in names:
        Path(name).write_text(HEADER + half_hour())
    check_counts(swing("card", *names).stdout, half_hours=20)

    Path("17.csv").write_text(f"{HEADER}{half_hour()}0,1,2,3,91,5\n{half_hour()}")
    check_stopped(swing("card", *names),
                  "17.csv, line 180005: pitch must be a number from -90 to 90")


def test_a_report_that_cannot_be_written_is_not_a_success():
    if not os.path.exists("/dev/full"):
        return
    Path("log.csv").write_text(HEADER + half_hour())
    with open("/dev/full", "w") as full:
        outcome = swing("card", "log.csv", stdout=full)
    assert outcome.returncode == 3 and outcome.stderr.startswith("swing: output was lost"), outcome


def main():
    top = os.getcwd()
    for name, test in list(globals().items()):
        if name.startswith("test_"):
            print(name, flush=True)
            with tempfile.TemporaryDirectory(dir=top) as folder:
                os.chdir(folder)
                test()
                os.chdir(top)


if __name__ == "__main__":
    main()
