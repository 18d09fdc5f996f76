Limit: 185 m (2 sigma of pos_n, pos_e)
set                  cost  worst (m)  at (s)  verdict
fiber+gps+radar  31400.00     122.56    4604  passes

Cheapest set that meets the limit: fiber+gps+radar

Longest outage that fiber+gps+radar tolerates
from (s)  listed (s)  with the others (s)  alone (s)
    1203          60                  357        357
    2717         120                  359        359
    4304         300                  360        360
    6128         180                  361        361

Accuracy of fiber+gps+radar over time
up to (s)  best (m)  worst (m)
        0    8.9944     28.284  #####
      360    8.1823     8.9955  #
      720    8.2736     8.3361  #
     1080    8.3254     8.3617  #
     1440    8.3509     11.013  ##
     1800    8.3657     8.3817  #
     2160    8.3709     8.3843  #
     2520    8.3734     8.3855  #
     2880    8.3746     21.819  ####
     3240    8.3813     8.3968  #
     3600    8.3785     8.3921  #
     3960    8.3772     8.3894  #
     4320    8.3765     8.6347  #
     4680     8.423     122.56  ####################
     5040    8.3998     8.4329  #
     5400    8.3877     8.4103  #
     5760    8.3817     8.3984  #
     6120    8.3787     8.3925  #
     6480    8.3788     42.947  #######
     6840     8.386     8.4071  #
     7200    8.3809     8.3967  #

Error budget of fiber+gps+radar at 4604 s, before any fix: 122.56 m
sensor     error (m)  share
fiber         103.46  71.3%  #####################
gps           55.859  20.8%  ######
(vehicle)     29.514   5.8%  ##
radar         18.024   2.2%  #
baro        0.017774   0.0%

source                     error (m)  share
fiber: gyro_noise_e           57.967  22.4%  #######
fiber: gyro_noise_n           55.679  20.6%  ######
fiber: gyro_drift180_e        28.334   5.3%  ##
gps: rate_bias_n              27.941   5.2%  ##
fiber: gyro_drift180_n        27.135   4.9%  #
gps: rate_bias_e              26.209   4.6%  #
fiber: gyro_drift900_n        24.831   4.1%  #
fiber: gyro_drift900_e        24.062   3.9%  #
(vehicle): gravity_n          21.298   3.0%  #
(vehicle): gravity_e          20.425   2.8%  #
gps: bias_n                    19.38   2.5%  #
fiber: gyro_drift30_e         18.475   2.3%  #
gps: bias_e                   18.474   2.3%  #
gps: rate_n                   17.761   2.1%  #
fiber: gyro_drift30_n         17.065   1.9%  #
gps: rate_e                   16.972   1.9%  #
fiber: gyro_drift5400_n       15.004   1.5%
gps: fix_n                    12.996   1.1%
gps: fix_e                    12.778   1.1%
fiber: gyro_bias_d            12.198   1.0%
fiber: gyro_drift5400_e       12.009   1.0%
radar: speed_n                11.859   0.9%
radar: speed_e                11.154   0.8%
fiber: accel_drift120_n       8.8385   0.5%
fiber: accel_drift120_e       8.3589   0.5%
fiber: accel_drift20_n        7.0072   0.3%
fiber: accel_drift20_e        6.9612   0.3%
radar: drift_n                5.7051   0.2%
fiber: accel_drift600_n       5.3885   0.2%
radar: drift_e                5.2191   0.2%
fiber: accel_drift600_e        4.954   0.2%
fiber: accel_noise_n          4.8986   0.2%
fiber: accel_noise_e          4.7114   0.1%
fiber: accel_drift3600_n      2.3147   0.0%
fiber: accel_drift3600_e      2.1189   0.0%
fiber: gyro_drift900_d       0.92634   0.0%
fiber: gyro_noise_d          0.82839   0.0%
fiber: gyro_drift5400_d      0.78299   0.0%
fiber: gyro_bias_n           0.72231   0.0%
fiber: gyro_drift180_d       0.64369   0.0%
fiber: gyro_bias_e            0.6184   0.0%
(vehicle): gravity_d         0.39486   0.0%
(vehicle): vel_n             0.31116   0.0%
fiber: gyro_drift30_d        0.29072   0.0%
(vehicle): vel_e             0.17956   0.0%
(vehicle): tilt_e            0.12123   0.0%
gps: rate_bias_d             0.09913   0.0%
gps: bias_d                 0.098386   0.0%
fiber: accel_drift120_d     0.079093   0.0%
(vehicle): tilt_n           0.076059   0.0%
fiber: accel_bias_n         0.075573   0.0%
fiber: accel_drift600_d     0.067465   0.0%
fiber: accel_drift20_d      0.059458   0.0%
gps: fix_d                  0.051543   0.0%
gps: rate_d                 0.047996   0.0%
radar: speed_d              0.044829   0.0%
fiber: accel_drift3600_d    0.044552   0.0%
fiber: accel_noise_d        0.037501   0.0%
(vehicle): tilt_d           0.031885   0.0%
(vehicle): pos_n            0.028558   0.0%
fiber: accel_bias_e         0.023339   0.0%
radar: drift_d               0.02307   0.0%
(vehicle): pos_e            0.020548   0.0%
baro: offset                0.017732   0.0%
fiber: accel_bias_d        0.0043776   0.0%
baro: height               0.0012212   0.0%
(vehicle): vel_d           0.0007032   0.0%
(vehicle): pos_d          0.00033159   0.0%
