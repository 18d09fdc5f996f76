#!/usr/bin/env python3
"""Runs the two-hour study with 20 phases.

Its report skips steps, so that's checked against its CSV, which has them all. And phases that are
all alike have to give the figures that the study has without them.
"""
from program import csv_rows, run, saved_report
from two_hours_study import PHASED, STUDY


def row(report, label):
    return next(line.split()[1:] for line in report.splitlines() if line.startswith(f"{label} "))


def share(step):
    return float(step["before_fixes"]) / float(step["limit"])


def expected_cells(steps):
    """Returns the worst step's error, limit and time, and the first step that fails."""
    worst = max(steps, key=share)
    breach = next((step for step in steps if share(step) > 1), None)
    error, limit = (f"{float(worst[column]):.5g}" for column in ["before_fixes", "limit"])
    return error, limit, worst["seconds"], breach


def verdict(breach):
    return f"fails at {breach['seconds']} s".split() if breach else ["passes"]


def check(name):
    steps = csv_rows(PHASED, "--set", name)
    report = run(PHASED, "--set", name)
    starts = [round(10 * phase["start"]) for phase in PHASED["phases"]]
    failures = []
    for phase, start, end in zip(PHASED["phases"], starts, starts[1:] + [72001]):
        assert all(float(step["limit"]) == phase["max"] for step in steps[start:end])
        error, limit, time, breach = expected_cells(steps[start:end])
        expected = [steps[start]["seconds"], limit, error, time, *verdict(breach)]
        assert row(report, phase["name"]) == expected, (expected, report)
        if breach:
            failures.append([*verdict(breach), "in", phase["name"]])

    expected = [*expected_cells(steps)[:3], *(failures[0] if failures else ["passes"])]
    assert row(report, name)[1:] == expected, (expected, report)
    return not failures


assert [check(name) for name in ["mems+gps", "fiber+gps", "laser+sbas+radar"]] == [False, False, True]

alike = [{"name": "cruise", "start": phase["start"]} for phase in PHASED["phases"]]
cut = run({**STUDY, "phases": alike})
whole = saved_report("two_hours")
assert cut.split("Longest outage")[1] == whole.split("Longest outage")[1], cut
for name in (sensor_set["name"] for sensor_set in STUDY["sets"]):
    cost, error, _, *rest = row(cut, name)
    assert [cost, error, *rest[:5]] == row(whole, name), cut
