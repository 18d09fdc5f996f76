{
  "step": 1,
  "duration": 100,
  "limit": {"states": ["position"], "max": 9},
  "states": [{"name": "position", "sigma": 3}],
  "sensors": [
    {
      "name": "air data", "cost": 100,
      "errors": [
        {"name": "wind", "sigma": 0.5, "correlation_time": 60, "drives": {"position": 1}}
      ],
      "noises": [{"name": "gusts", "density": 1, "drives": {"position": 1}}]
    },
    {
      "name": "doppler", "cost": 900,
      "noises": [{"name": "speckle", "density": 1.25, "drives": {"position": 1}}]
    },
    {
      "name": "receiver", "cost": 50,
      "measurements": [{"name": "range", "signal": "beacon", "sigma": 4, "sees": {"position": 1}}]
    }
  ],
  "one_of": [["air data", "doppler"]],
  "sets": [
    {"name": "basic", "sensors": ["air data", "receiver"]},
    {"name": "radar", "sensors": ["doppler", "receiver"]}
  ],
  "fixes": [{"signal": "beacon", "start": 0, "period": 1}],
  "outages": [{"start": 40, "end": 70}]
}
