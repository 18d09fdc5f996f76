{
  "step": 1,
  "duration": 36000,
  "limit": {"states": ["p"], "max": 1},
  "phases": [{"name": "align", "start": 0, "max": 1e9}, {"name": "fly", "start": 60}],
  "states": [
    {"name": "p", "sigma": 1},
    {"name": "v", "sigma": 1, "drives": {"p": 1}},
    {"name": "tilt", "sigma": 10, "drives": {"v": 9.81}}
  ],
  "sensors": [
    {"name": "cheap", "cost": 100, "errors": [{"name": "bias", "sigma": 10, "drives": {"v": 1}}]},
    {"name": "dear", "cost": 9000, "errors": [{"name": "bias", "sigma": 1, "drives": {"v": 1}}]},
    {"name": "gps", "cost": 10, "measurements": [{"name": "m", "signal": "g", "sigma": 1, "sees": {"p": 1}}]}
  ],
  "sets": [{"name": "A", "sensors": ["cheap", "gps"]}, {"name": "B", "sensors": ["dear", "gps"]}],
  "fixes": [{"signal": "g", "start": 0, "period": 1}],
  "outages": [{"start": 18000, "end": 36000}]
}
