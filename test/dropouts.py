#!/usr/bin/env python3
"""Runs one set of the two-hour study with a 50 Hz barometer, and many short losses of the satellites.

That has to be about as quick as losing every signal. Taking the barometer's fixes one at a time is
some 100 times slower.
"""
from program import allowance, run, saved_report
from two_hours_study import STUDY


def study(spacing, **signals):
    return {
        **STUDY,
        "step": 0.02,
        "limit": {"states": ["pos_d"], "max": 50},
        "sets": STUDY["sets"][:1],
        "sensors": [each for each in STUDY["sensors"] if each["name"] != "radar"],
        "fixes": [
            {"signal": "gnss", "start": 0, "period": 1},
            {"signal": "pressure", "start": 0, "period": 0.02},
        ],
        "outages": [{"start": at, "end": at + 5, **signals} for at in range(30, 7200, spacing)],
    }


printed = run(study(300, signals=["gnss"]), cpu_seconds=allowance(study(300)))
assert printed == saved_report("dropouts"), printed

printed = run(study(30, signals=["gnss"]), cpu_seconds=allowance(study(30)))
assert printed.count("rest of flight") == 2 * 239, printed
