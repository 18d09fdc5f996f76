#!/usr/bin/env python3
"""Checks the two-hour study's verdicts, which skip steps, against its CSV, which has them all."""
import itertools

from program import csv_rows, run
from two_hours_study import STUDY

# A limit that's this share away from an error is close, but too far for rounding to decide.
NUDGE = 1e-6


def check(study):
    rows = csv_rows(study)
    errors = [max(float(row["before_fixes"]), float(row["after_fixes"])) for row in rows]

    # A limit on either side of a record is where a ceiling that's too low would show.
    records = sorted(set(itertools.accumulate(errors, max)))
    for share, side in itertools.product([0.1, 0.5, 0.9, 1], [1 - NUDGE, 1 + NUDGE]):
        limit = records[round(share * (len(records) - 1))] * side
        breach = next((row for row, error in zip(rows, errors) if error > limit), None)
        exit_code, verdict = (1, f"fails at {breach['seconds']} s") if breach else (0, "passes")
        report = run({**study, "limit": {**study["limit"], "max": limit}}, exit_codes=(exit_code,))
        assert report.splitlines()[2].split(maxsplit=4)[4] == verdict, (limit, verdict, report)


# With a perfect start, the records are set during the runs of fixes.
EXACT_START = [{**state, "sigma": 0} for state in STUDY["states"]]

for sensor_set in STUDY["sets"][::5]:
    check({**STUDY, "sets": [sensor_set]})
    check({**STUDY, "sets": [sensor_set], "states": EXACT_START, "outages": []})
