#!/usr/bin/env python3
"""Runs the two-hour study with outages of just some signals.

Such an outage has to give the accuracy of a schedule that leaves those fixes out. And each length in
the report has to pass, and one step more to fail, in the CSV, which skips no step.
"""
import math
import re

from program import csv_rows, run
from two_hours_study import STUDY

RADAR_SET = next(each for each in STUDY["sets"] if each["name"] == "fiber+gps+radar")
OUTAGES = [
    {"start": 1203, "end": 2000, "signals": ["gnss"]},
    {"start": 1900, "end": 5001, "signals": ["pressure", "doppler"]},
]
JAMMED = {**STUDY, "sets": [RADAR_SET], "outages": OUTAGES}


def errors(study):
    return [float(row["before_fixes"]) for row in csv_rows(study)]


def passes(outages):
    return max(errors({**JAMMED, "outages": outages})) <= STUDY["limit"]["max"]


gaps = [
    {"signal": signal, "period": period, **times}
    for signal, period, last, resumed in [
        ("gnss", 1, 1202, 2000),
        ("doppler", 2, 1898, 5002),
        ("pressure", 5, 1895, 5005),
    ]
    for times in [{"start": 0, "end": last}, {"start": resumed}]
]
expected = errors({**JAMMED, "fixes": gaps, "outages": []})
assert len(expected) == 72001
for step, error in enumerate(errors(JAMMED)):
    assert math.isclose(error, expected[step], rel_tol=1e-10), step

report = run(JAMMED, exit_codes=(0, 1))
lines = report.split(" tolerates\n")[1].split("\n\n")[0].splitlines()[1:]
rows = [re.split(" {2,}", line.strip()) for line in lines]
assert [row[4] for row in rows] == ["gnss", "pressure, doppler"], report
for outage, other, row in zip(OUTAGES, reversed(OUTAGES), rows):
    for others, length in [([other], row[2]), ([], row[3])]:
        if length == "rest of flight":
            assert passes([*others, {**outage, "end": 7200.1}]), report
            continue
        end = round(10 * (outage["start"] + float(length)))
        assert passes([*others, {**outage, "end": end / 10}]), report
        assert not passes([*others, {**outage, "end": (end + 1) / 10}]), report
