#!/usr/bin/env python3
"""Runs one set of the two-hour study with a barometer at every step, and a radar fix now and then.

Rarer fixes have to be about as quick. Taking the barometer's one at a time is some 50 times slower.
"""
from program import allowance, run, saved_report
from two_hours_study import STUDY


def study(step, radar_period):
    return {
        **STUDY,
        "step": step,
        "sets": [each for each in STUDY["sets"] if each["name"] == "fiber+gps+radar"],
        "fixes": [
            {"signal": "gnss", "start": 0, "period": 1},
            {"signal": "doppler", "start": 0, "period": radar_period},
            {"signal": "pressure", "start": 0, "period": step},
        ],
    }


printed = run(study(0.02, 10), cpu_seconds=allowance(study(0.02, 5)))
assert printed == saved_report("frequent"), printed

cpu_seconds = allowance(study(0.01, 3))
for radar_period in [4, 60, 59.99]:
    assert " passes\n" in run(study(0.01, radar_period), cpu_seconds=cpu_seconds)
