{
  "step": 1,
  "duration": 2400,
  "limit": {"states": ["position"], "sigmas": 2, "max": 60},
  "states": [
    {"name": "position", "sigma": 10},
    {"name": "speed", "sigma": 0.1, "drives": {"position": 1}},
    {"name": "heading", "sigma": 0.002, "during": {"turn": {"speed": 4}}}
  ],
  "sensors": [
    {
      "name": "coarse", "cost": 100,
      "errors": [
        {"name": "bias", "sigma": 0.003, "drives": {"speed": 1}},
        {"name": "scale", "sigma": 0.01, "during": {"turn": {"speed": 4}}}
      ],
      "noises": [{"name": "noise", "density": 0.002, "drives": {"speed": 1}}]
    },
    {
      "name": "fine", "cost": 900,
      "errors": [
        {"name": "bias", "sigma": 0.001, "drives": {"speed": 1}},
        {"name": "scale", "sigma": 0.0005, "during": {"turn": {"speed": 4}}}
      ],
      "noises": [{"name": "noise", "density": 0.002, "drives": {"speed": 1}}]
    },
    {
      "name": "receiver", "cost": 50,
      "errors": [{"name": "offset", "sigma": 2}],
      "measurements": [
        {"name": "range", "signal": "beacon", "sigma": 4, "sees": {"position": 1, "offset": 1}}
      ]
    }
  ],
  "one_of": [["coarse", "fine"]],
  "sets": [
    {"name": "cheap", "sensors": ["coarse", "receiver"]},
    {"name": "dear", "sensors": ["fine", "receiver"]}
  ],
  "fixes": [{"signal": "beacon", "start": 0, "period": 2}],
  "outages": [{"start": 1200, "end": 1300}],
  "phases": [
    {"name": "cruise", "start": 0},
    {"name": "turn", "start": 1211},
    {"name": "cruise", "start": 1241},
    {"name": "turn", "start": 1801},
    {"name": "approach", "start": 1831, "max": 8}
  ]
}
