Limit: 185 m (2 sigma of pos_n, pos_e)
set                    cost  worst (m)  at (s)  verdict
mems+gps            2900.00     1910.3    4604  fails at 4429.9 s
mems+gps+radar     14900.00     1897.8    4604  fails at 4430.7 s
mems+sbas           6600.00     1795.4    4604  fails at 4436.7 s
mems+sbas+radar    18600.00     1794.8    4604  fails at 4436.7 s
fiber+gps          19400.00     123.98    4604  passes
fiber+gps+radar    31400.00     120.35    4604  passes
fiber+sbas         23100.00     99.166    4604  passes
fiber+sbas+radar   35100.00     99.033    4604  passes
laser+gps          91400.00      39.87    4604  passes
laser+gps+radar   103400.00     38.916    4604  passes
laser+sbas         95100.00     28.898    4604  passes
laser+sbas+radar  107100.00     28.848    4604  passes

Cheapest set that meets the limit: fiber+gps

Longest outage that fiber+gps tolerates
from (s)  listed (s)  with the others (s)  alone (s)
    1203          60                  355        355
    2717         120                  357        357
    4304         300                  359        359
    6128         180                  360        360

Accuracy of fiber+gps over time
up to (s)  best (m)  worst (m)
        0    8.9944     28.284  #####
      360    8.1881     8.9958  #
      720    8.2891     8.3528  #
     1080    8.3423      8.379  #
     1440    8.3684     11.167  ##
     1800    8.3833     8.3993  #
     2160    8.3886     8.4019  #
     2520    8.3913     8.4032  #
     2880    8.3925     22.174  ####
     3240    8.3991     8.4139  #
     3600    8.3964     8.4097  #
     3960    8.3951      8.407  #
     4320    8.3945     8.6665  #
     4680    8.4381     123.98  ####################
     5040    8.4169     8.4481  #
     5400    8.4052     8.4275  #
     5760    8.3994     8.4158  #
     6120    8.3966       8.41  #
     6480    8.3965     43.512  #######
     6840    8.4036     8.4243  #
     7200    8.3986     8.4142  #

Error budget of fiber+gps at 4604 s, before any fix: 123.98 m
sensor     error (m)  share
fiber         104.35  70.8%  #####################
gps           60.025  23.4%  #######
(vehicle)     29.626   5.7%  ##
baro        0.017153   0.0%

source                     error (m)  share
fiber: gyro_noise_e           58.392  22.2%  #######
fiber: gyro_noise_n           56.069  20.5%  ######
gps: rate_bias_n              29.993   5.9%  ##
fiber: gyro_drift180_e        28.678   5.4%  ##
gps: rate_bias_e              28.071   5.1%  ##
fiber: gyro_drift180_n        27.447   4.9%  #
fiber: gyro_drift900_n        25.146   4.1%  #
fiber: gyro_drift900_e        24.378   3.9%  #
(vehicle): gravity_n           21.38   3.0%  #
gps: bias_n                   21.205   2.9%  #
(vehicle): gravity_e            20.5   2.7%  #
gps: bias_e                    20.16   2.6%  #
gps: rate_n                   18.788   2.3%  #
fiber: gyro_drift30_e         18.637   2.3%  #
gps: rate_e                   17.914   2.1%  #
fiber: gyro_drift30_n         17.206   1.9%  #
fiber: gyro_drift5400_n       15.197   1.5%
gps: fix_n                    14.013   1.3%
gps: fix_e                    13.754   1.2%
fiber: gyro_bias_d            12.376   1.0%
fiber: gyro_drift5400_e       12.168   1.0%
fiber: accel_drift120_n       8.8649   0.5%
fiber: accel_drift120_e       8.3855   0.5%
fiber: accel_drift20_n        6.9607   0.3%
fiber: accel_drift20_e        6.9192   0.3%
fiber: accel_drift600_n       5.4246   0.2%
fiber: accel_drift600_e       4.9858   0.2%
fiber: accel_noise_n          4.8485   0.2%
fiber: accel_noise_e          4.6645   0.1%
fiber: accel_drift3600_n      2.3316   0.0%
fiber: accel_drift3600_e      2.1337   0.0%
fiber: gyro_drift900_d       0.93878   0.0%
fiber: gyro_noise_d          0.83935   0.0%
fiber: gyro_drift5400_d      0.79378   0.0%
fiber: gyro_bias_n           0.73219   0.0%
fiber: gyro_drift180_d       0.65236   0.0%
fiber: gyro_bias_e           0.62781   0.0%
(vehicle): gravity_d         0.40055   0.0%
(vehicle): vel_n             0.33762   0.0%
fiber: gyro_drift30_d        0.29458   0.0%
(vehicle): vel_e             0.19417   0.0%
(vehicle): tilt_e            0.12666   0.0%
gps: bias_d                  0.10707   0.0%
gps: rate_bias_d             0.10476   0.0%
fiber: accel_drift120_d     0.080227   0.0%
(vehicle): tilt_n           0.079122   0.0%
fiber: accel_bias_n         0.077795   0.0%
fiber: accel_drift600_d     0.068513   0.0%
fiber: accel_drift20_d      0.059885   0.0%
gps: fix_d                  0.054898   0.0%
gps: rate_d                 0.049315   0.0%
fiber: accel_drift3600_d    0.045237   0.0%
fiber: accel_noise_d         0.03765   0.0%
(vehicle): tilt_d            0.03237   0.0%
(vehicle): pos_n             0.02983   0.0%
fiber: accel_bias_e         0.024276   0.0%
(vehicle): pos_e            0.019003   0.0%
baro: offset                0.016547   0.0%
baro: height               0.0045215   0.0%
fiber: accel_bias_d        0.0044458   0.0%
(vehicle): vel_d           0.0007481   0.0%
(vehicle): pos_d          0.00033289   0.0%
