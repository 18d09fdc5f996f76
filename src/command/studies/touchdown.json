{
  "step": 0.5,
  "duration": 4,
  "limit": {"states": ["position"], "max": 6},
  "states": [
    {"name": "position", "sigma": 8},
    {"name": "speed", "sigma": 2, "during": {"climb": {"position": 1}, "taxi": {"position": 9}}}
  ],
  "sensors": [
    {
      "name": "odometer", "cost": 10,
      "noises": [
        {"name": "slip", "density": 1, "drives": {"position": 1}, "during": {"align": {"position": 0.5}}}
      ]
    },
    {
      "name": "receiver", "cost": 50,
      "measurements": [{"name": "range", "signal": "beacon", "sigma": 3, "sees": {"position": 1}}]
    }
  ],
  "sets": [{"name": "only", "sensors": ["odometer", "receiver"]}],
  "fixes": [{"signal": "beacon", "start": 1}, {"signal": "beacon", "start": 4}],
  "phases": [
    {"name": "align", "start": 0, "max": 100},
    {"name": "climb", "start": 1.5},
    {"name": "cruise", "start": 3},
    {"name": "touchdown", "start": 4, "max": 4},
    {"name": "taxi", "start": 4.5, "max": 0.1}
  ]
}
