{
  "step": 1,
  "duration": 600,
  "limit": {"states": ["p"], "max": 3},
  "states": [{"name": "p", "sigma": 3, "correlation_time": 20}],
  "sensors": [
    {"name": "r", "cost": 1, "measurements": [{"name": "m", "signal": "g", "sigma": 1, "sees": {"p": 1}}]}
  ],
  "sets": [{"name": "A", "sensors": ["r"]}],
  "fixes": [{"signal": "g", "start": 0, "period": 1}],
  "outages": [{"start": 100, "end": 500}]
}
