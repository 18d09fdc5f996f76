{
  "step": 1,
  "duration": 3600,
  "limit": {"states": ["pos_n", "pos_e"], "sigmas": 2, "max": 185},
  "states": [
    {"name": "gravity_n", "sigma": 0.00025, "correlation_time": 150, "drives": {"vel_n": 1}},
    {"name": "gravity_e", "sigma": 0.00025, "correlation_time": 150, "drives": {"vel_e": 1}},
    {"name": "gravity_d", "sigma": 0.0005, "correlation_time": 150, "drives": {"vel_d": 1}},
    {"name": "tilt_n", "sigma": 0.001, "drives": {"vel_e": -9.81, "tilt_e": 5.156e-05}},
    {"name": "tilt_e", "sigma": 0.001, "drives": {"vel_n": 9.81, "tilt_n": -5.156e-05, "tilt_d": -5.156e-05}},
    {"name": "tilt_d", "sigma": 0.005, "drives": {"tilt_e": 5.156e-05}, "during": {"turn": {"vel_n": 4}}},
    {"name": "vel_n", "sigma": 0.1, "drives": {"pos_n": 1, "vel_e": 0.00010312}},
    {"name": "vel_e", "sigma": 0.1, "drives": {"pos_e": 1, "vel_n": -0.00010312, "vel_d": -0.00010312}},
    {"name": "vel_d", "sigma": 0.1, "drives": {"pos_d": 1, "vel_e": 0.00010312}},
    {"name": "pos_n", "sigma": 10, "drives": {"vel_n": -1.54e-06}},
    {"name": "pos_e", "sigma": 10, "drives": {"vel_e": -1.54e-06}},
    {"name": "pos_d", "sigma": 10, "drives": {"vel_d": 3.08e-06}}
  ],
  "sensors": [
    {
      "name": "mems", "cost": 1500,
      "errors": [
        {"name": "accel_bias_n", "sigma": 0.02, "drives": {"vel_n": 1}},
        {"name": "accel_bias_e", "sigma": 0.02, "drives": {"vel_e": 1}},
        {"name": "accel_bias_d", "sigma": 0.02, "drives": {"vel_d": 1}},
        {"name": "accel_drift_n", "sigma": 0.0005, "correlation_time": 600, "drives": {"vel_n": 1}},
        {"name": "accel_drift_e", "sigma": 0.0005, "correlation_time": 600, "drives": {"vel_e": 1}},
        {"name": "accel_drift_d", "sigma": 0.0005, "correlation_time": 600, "drives": {"vel_d": 1}},
        {"name": "gyro_bias_n", "sigma": 0.0005, "drives": {"tilt_n": -1}},
        {"name": "gyro_bias_e", "sigma": 0.0005, "drives": {"tilt_e": -1}},
        {"name": "gyro_bias_d", "sigma": 0.0005, "drives": {"tilt_d": -1}},
        {"name": "gyro_drift_n", "sigma": 2.5e-05, "correlation_time": 600, "drives": {"tilt_n": -1}},
        {"name": "gyro_drift_e", "sigma": 2.5e-05, "correlation_time": 600, "drives": {"tilt_e": -1}},
        {"name": "gyro_drift_d", "sigma": 2.5e-05, "correlation_time": 600, "drives": {"tilt_d": -1}}
      ],
      "noises": [
        {"name": "accel_noise_n", "density": 0.001, "drives": {"vel_n": 1}},
        {"name": "accel_noise_e", "density": 0.001, "drives": {"vel_e": 1}},
        {"name": "accel_noise_d", "density": 0.001, "drives": {"vel_d": 1}},
        {"name": "gyro_noise_n", "density": 6e-05, "drives": {"tilt_n": 1}},
        {"name": "gyro_noise_e", "density": 6e-05, "drives": {"tilt_e": 1}},
        {"name": "gyro_noise_d", "density": 6e-05, "drives": {"tilt_d": 1}}
      ]
    },
    {
      "name": "fiber", "cost": 18000,
      "errors": [
        {"name": "accel_bias_n", "sigma": 0.003, "drives": {"vel_n": 1}},
        {"name": "accel_bias_e", "sigma": 0.003, "drives": {"vel_e": 1}},
        {"name": "accel_bias_d", "sigma": 0.003, "drives": {"vel_d": 1}},
        {"name": "accel_drift_n", "sigma": 0.0002, "correlation_time": 600, "drives": {"vel_n": 1}},
        {"name": "accel_drift_e", "sigma": 0.0002, "correlation_time": 600, "drives": {"vel_e": 1}},
        {"name": "accel_drift_d", "sigma": 0.0002, "correlation_time": 600, "drives": {"vel_d": 1}},
        {"name": "gyro_bias_n", "sigma": 5e-06, "drives": {"tilt_n": -1}},
        {"name": "gyro_bias_e", "sigma": 5e-06, "drives": {"tilt_e": -1}},
        {"name": "gyro_bias_d", "sigma": 5e-06, "drives": {"tilt_d": -1}},
        {"name": "gyro_drift_n", "sigma": 5e-07, "correlation_time": 600, "drives": {"tilt_n": -1}},
        {"name": "gyro_drift_e", "sigma": 5e-07, "correlation_time": 600, "drives": {"tilt_e": -1}},
        {"name": "gyro_drift_d", "sigma": 5e-07, "correlation_time": 600, "drives": {"tilt_d": -1}}
      ],
      "noises": [
        {"name": "accel_noise_n", "density": 0.0004, "drives": {"vel_n": 1}},
        {"name": "accel_noise_e", "density": 0.0004, "drives": {"vel_e": 1}},
        {"name": "accel_noise_d", "density": 0.0004, "drives": {"vel_d": 1}},
        {"name": "gyro_noise_n", "density": 6e-06, "drives": {"tilt_n": 1}},
        {"name": "gyro_noise_e", "density": 6e-06, "drives": {"tilt_e": 1}},
        {"name": "gyro_noise_d", "density": 6e-06, "drives": {"tilt_d": 1}}
      ]
    },
    {
      "name": "laser", "cost": 90000,
      "errors": [
        {"name": "accel_bias_n", "sigma": 0.00025, "drives": {"vel_n": 1}},
        {"name": "accel_bias_e", "sigma": 0.00025, "drives": {"vel_e": 1}},
        {"name": "accel_bias_d", "sigma": 0.00025, "drives": {"vel_d": 1}},
        {"name": "accel_drift_n", "sigma": 5e-05, "correlation_time": 600, "drives": {"vel_n": 1}},
        {"name": "accel_drift_e", "sigma": 5e-05, "correlation_time": 600, "drives": {"vel_e": 1}},
        {"name": "accel_drift_d", "sigma": 5e-05, "correlation_time": 600, "drives": {"vel_d": 1}},
        {"name": "gyro_bias_n", "sigma": 5e-08, "drives": {"tilt_n": -1}},
        {"name": "gyro_bias_e", "sigma": 5e-08, "drives": {"tilt_e": -1}},
        {"name": "gyro_bias_d", "sigma": 5e-08, "drives": {"tilt_d": -1}},
        {"name": "gyro_drift_n", "sigma": 1.5e-08, "correlation_time": 600, "drives": {"tilt_n": -1}},
        {"name": "gyro_drift_e", "sigma": 1.5e-08, "correlation_time": 600, "drives": {"tilt_e": -1}},
        {"name": "gyro_drift_d", "sigma": 1.5e-08, "correlation_time": 600, "drives": {"tilt_d": -1}}
      ],
      "noises": [
        {"name": "accel_noise_n", "density": 0.0001, "drives": {"vel_n": 1}},
        {"name": "accel_noise_e", "density": 0.0001, "drives": {"vel_e": 1}},
        {"name": "accel_noise_d", "density": 0.0001, "drives": {"vel_d": 1}},
        {"name": "gyro_noise_n", "density": 6e-07, "drives": {"tilt_n": 1}},
        {"name": "gyro_noise_e", "density": 6e-07, "drives": {"tilt_e": 1}},
        {"name": "gyro_noise_d", "density": 6e-07, "drives": {"tilt_d": 1}}
      ]
    },
    {
      "name": "gps", "cost": 800,
      "errors": [
        {"name": "bias_n", "sigma": 3, "correlation_time": 900},
        {"name": "bias_e", "sigma": 3, "correlation_time": 900},
        {"name": "bias_d", "sigma": 6, "correlation_time": 900}
      ],
      "measurements": [
        {"name": "fix_n", "signal": "gnss", "sigma": 1.5, "sees": {"pos_n": 1, "bias_n": 1}},
        {"name": "fix_e", "signal": "gnss", "sigma": 1.5, "sees": {"pos_e": 1, "bias_e": 1}},
        {"name": "fix_d", "signal": "gnss", "sigma": 3.0, "sees": {"pos_d": 1, "bias_d": 1}}
      ]
    },
    {
      "name": "sbas", "cost": 4500,
      "errors": [
        {"name": "bias_n", "sigma": 0.7, "correlation_time": 900},
        {"name": "bias_e", "sigma": 0.7, "correlation_time": 900},
        {"name": "bias_d", "sigma": 1.4, "correlation_time": 900}
      ],
      "measurements": [
        {"name": "fix_n", "signal": "gnss", "sigma": 0.5, "sees": {"pos_n": 1, "bias_n": 1}},
        {"name": "fix_e", "signal": "gnss", "sigma": 0.5, "sees": {"pos_e": 1, "bias_e": 1}},
        {"name": "fix_d", "signal": "gnss", "sigma": 1.0, "sees": {"pos_d": 1, "bias_d": 1}}
      ]
    },
    {
      "name": "baro", "cost": 600,
      "errors": [
        {"name": "offset", "sigma": 30, "correlation_time": 1800}
      ],
      "measurements": [
        {"name": "height", "signal": "pressure", "sigma": 2, "sees": {"pos_d": -1, "offset": 1}}
      ]
    }
  ],
  "one_of": [["mems", "fiber", "laser"]],
  "sets": [
    {"name": "mems+gps", "sensors": ["mems", "gps", "baro"]},
    {"name": "mems+sbas", "sensors": ["mems", "sbas", "baro"]},
    {"name": "fiber+gps", "sensors": ["fiber", "gps", "baro"]},
    {"name": "fiber+sbas", "sensors": ["fiber", "sbas", "baro"]},
    {"name": "laser+gps", "sensors": ["laser", "gps", "baro"]},
    {"name": "laser+sbas", "sensors": ["laser", "sbas", "baro"]}
  ],
  "fixes": [
    {"signal": "gnss", "start": 0, "period": 1},
    {"signal": "pressure", "start": 0, "period": 5}
  ],
  "outages": [{"start": 1200, "end": 1260}, {"start": 2400, "end": 2700}],
  "phases": [
    {"name": "cruise", "start": 0},
    {"name": "turn", "start": 2430},
    {"name": "cruise", "start": 2460},
    {"name": "approach", "start": 3300, "max": 6}
  ]
}
