#!/usr/bin/env python3
"""Runs the built program on 96 states for an hour at 10 Hz, against a closed form.

With no fixes, every step's variance is known. With nearly perfect ones, the error when the outage
ends is between that of the white noise alone and that of an unaided flight as long as the outage.
"""
import math
import re

from program import run

BIASES = [(0.001 * (1 + index % 7), 20.0 + 10 * index) for index in range(95)]
COAST_SECONDS = 600.1

errors = [
    {"name": f"bias{index}", "sigma": sigma, "correlation_time": time, "drives": {"position": 1}}
    for index, (sigma, time) in enumerate(BIASES)
]
noise = {"name": "white", "density": 2, "drives": {"position": 1}}
fix = {"name": "fix", "signal": "beacon", "sigma": 1e-6, "sees": {"position": 1}}
study = {
    "step": 0.1,
    "duration": 3600,
    "limit": {"states": ["position"], "max": 100},
    "states": [{"name": "position", "sigma": 0}],
    "sensors": [
        {"name": "log", "cost": 1, "errors": errors, "noises": [noise]},
        {"name": "receiver", "cost": 1, "measurements": [fix]},
    ],
    "sets": [
        {"name": "unaided", "sensors": ["log"]},
        {"name": "aided", "sensors": ["log", "receiver"]},
    ],
    "fixes": [{"signal": "beacon", "start": 0, "period": 0.1}],
    "outages": [{"start": 1800, "end": 2400}],
}


def unaided_variance(seconds):
    return 4 * seconds + sum(
        2 * (sigma * time) ** 2 * (seconds / time + math.expm1(-seconds / time))
        for sigma, time in BIASES
    )


rows = run(study, "--set", "unaided", "--csv").splitlines()[1:]
assert len(rows) == 36001
for row in rows:
    seconds, before, _ = map(float, row.split(","))
    assert math.isclose(before**2, unaided_variance(seconds), rel_tol=1e-10), row

report = run(study)
assert "Cheapest set that meets the limit: aided\n" in report, report
worst = float(re.search(r"at 2400 s, before any fix: (\S+) m", report)[1])
assert 4 * COAST_SECONDS < worst**2 < unaided_variance(COAST_SECONDS), worst

# The report prints five digits.
parts = [float(part) for part in re.findall(r"^(?:log|receiver): \w+ +(\S+)", report, re.M)]
assert len(parts) == 97 and math.isclose(math.hypot(*parts), worst, rel_tol=1e-4), parts
