#!/usr/bin/env python3
"""Checks the two-hour study's verdicts, which skip steps, against its CSV, which has them all."""
import csv
import io
import itertools
import json
import os
import subprocess

from two_hours_study import STUDY


def run(study, *options):
    command = [os.environ["PROGRAM"], "-", *options]
    return subprocess.run(command, input=json.dumps(study), text=True, stdout=subprocess.PIPE)


def check(study):
    rows = list(csv.DictReader(io.StringIO(run(study, "--csv").stdout)))
    errors = [max(float(row["before_fixes"]), float(row["after_fixes"])) for row in rows]

    # A limit on either side of a record is where a ceiling that's too low would show.
    records = sorted(set(itertools.accumulate(errors, max)))
    for share, nudge in itertools.product([0.1, 0.5, 0.9, 1], [0.999999, 1.000001]):
        limit = records[round(share * (len(records) - 1))] * nudge
        breach = next((row for row, error in zip(rows, errors) if error > limit), None)
        expected = (1, f"fails at {breach['seconds']} s") if breach else (0, "passes")
        result = run({**study, "limit": {**study["limit"], "max": limit}})
        verdict = result.stdout.splitlines()[2].split(maxsplit=4)[4]
        assert (result.returncode, verdict) == expected, (limit, expected, result.stdout)


# With a perfect start, the records are set during the runs of fixes.
EXACT_START = [{**state, "sigma": 0} for state in STUDY["states"]]

for sensor_set in STUDY["sets"][::5]:
    check({**STUDY, "sets": [sensor_set]})
    check({**STUDY, "sets": [sensor_set], "states": EXACT_START, "outages": []})
