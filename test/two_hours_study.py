"""Prints the study that the program is tuned on: two hours at 10 Hz, and 12 sets of 49 or 52 states.

No two drifts of a sensor have the same correlation time, so none of them could be merged.
With --phases it has 20 phases, which all drift differently.
"""
import itertools
import json
import pathlib
import sys

AXES = "ned"
AIRCRAFT = json.loads((pathlib.Path(__file__).parent.parent / "examples/aircraft.json").read_text())


def drifts(name, sigma, time, drives=None):
    return [
        {
            "name": f"{name}_{axis}",
            "sigma": sigma,
            **({"correlation_time": time * (10 + index) / 10} if time else {}),
            **({"drives": {f"{drives}_{axis}": 1}} if drives else {}),
        }
        for index, axis in enumerate(AXES)
    ]


def readings(name, signal, sigma, state, drift):
    return [
        {
            "name": f"{name}_{axis}",
            "signal": signal,
            "sigma": sigma,
            "sees": {f"{state}_{axis}": 1, f"{drift}_{axis}": 1},
        }
        for axis in AXES
    ]


def inertial_unit(name, cost, accel, gyro):
    errors, noises = [], []
    for kind, state, (bias, drift, density), times in [
        ("accel", "vel", accel, [20, 120, 600, 3600]),
        ("gyro", "tilt", gyro, [30, 180, 900, 5400]),
    ]:
        errors += drifts(f"{kind}_bias", bias, None, state)
        for time in times:
            errors += drifts(f"{kind}_drift{time}", drift, time, state)
        noises += [
            {"name": f"{kind}_noise_{axis}", "density": density, "drives": {f"{state}_{axis}": 1}}
            for axis in AXES
        ]
    return {"name": name, "cost": cost, "errors": errors, "noises": noises}


def receiver(name, cost, bias, noise):
    return {
        "name": name,
        "cost": cost,
        "errors": drifts("bias", bias, 900) + drifts("rate_bias", bias / 100, 60),
        "measurements": readings("fix", "gnss", noise, "pos", "bias")
        + readings("rate", "gnss", noise / 25, "vel", "rate_bias"),
    }


RADAR = {
    "name": "radar",
    "cost": 12000,
    "errors": drifts("drift", 0.05, 300),
    "measurements": readings("speed", "doppler", 0.1, "vel", "drift"),
}

STUDY = {
    "step": 0.1,
    "duration": 7200,
    "limit": {"states": ["pos_n", "pos_e"], "sigmas": 2, "max": 185},
    "states": AIRCRAFT["states"],
    "sensors": [
        inertial_unit("mems", 1500, (0.02, 2.5e-4, 1e-3), (5e-4, 1.2e-5, 6e-5)),
        inertial_unit("fiber", 18000, (3e-3, 1e-4, 4e-4), (5e-6, 2.5e-7, 6e-6)),
        inertial_unit("laser", 90000, (2.5e-4, 2.5e-5, 1e-4), (5e-8, 8e-9, 6e-7)),
        receiver("gps", 800, 3, 1.5),
        receiver("sbas", 4500, 0.7, 0.5),
        next(sensor for sensor in AIRCRAFT["sensors"] if sensor["name"] == "baro"),
        RADAR,
    ],
    "sets": [
        {"name": "+".join([unit, satellite, *radar]), "sensors": [unit, satellite, "baro", *radar]}
        for unit, satellite, radar in itertools.product(
            ["mems", "fiber", "laser"], ["gps", "sbas"], [[], ["radar"]]
        )
    ],
    "fixes": [
        {"signal": "gnss", "start": 0, "period": 1},
        {"signal": "doppler", "start": 0, "period": 2},
        {"signal": "pressure", "start": 0, "period": 5},
    ],
    "outages": [
        {"start": 1203, "end": 1263},
        {"start": 2717, "end": 2837},
        {"start": 4304, "end": 4604},
        {"start": 6128, "end": 6308},
    ],
}

# In a turn, an error in heading becomes one in velocity. Some phases start between fixes or in an
# outage, and some have a limit that's close to what the satellite fixes give.
TURNS = {f"leg{leg}": {"vel_n": 0.02 * leg * (-1) ** leg, "vel_e": 0.1} for leg in range(1, 20)}
LIMITS = {2: 9, 12: 400, 14: 8.5, 19: 6}
PHASED = {
    **STUDY,
    "states": [
        {**state, "during": TURNS} if state["name"] == "tilt_d" else state
        for state in STUDY["states"]
    ],
    "phases": [
        {"name": f"leg{leg}", "start": 3613 * leg / 10, "max": LIMITS.get(leg, 185)}
        for leg in range(20)
    ],
}

if __name__ == "__main__":
    print(json.dumps(PHASED if "--phases" in sys.argv else STUDY, indent=1))
