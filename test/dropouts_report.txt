Limit: 50 m (1 sigma of pos_d)
set          cost  worst (m)  at (s)  verdict
mems+gps  2900.00         10       0  passes

Cheapest set that meets the limit: mems+gps

Longest outage that mems+gps tolerates
from (s)  listed (s)  with the others (s)       alone (s)  signals
      30           5       rest of flight  rest of flight  gnss
     330           5       rest of flight  rest of flight  gnss
     630           5       rest of flight  rest of flight  gnss
     930           5       rest of flight  rest of flight  gnss
    1230           5       rest of flight  rest of flight  gnss
    1530           5       rest of flight  rest of flight  gnss
    1830           5       rest of flight  rest of flight  gnss
    2130           5       rest of flight  rest of flight  gnss
    2430           5       rest of flight  rest of flight  gnss
    2730           5       rest of flight  rest of flight  gnss
    3030           5       rest of flight  rest of flight  gnss
    3330           5       rest of flight  rest of flight  gnss
    3630           5       rest of flight  rest of flight  gnss
    3930           5       rest of flight  rest of flight  gnss
    4230           5       rest of flight  rest of flight  gnss
    4530           5       rest of flight  rest of flight  gnss
    4830           5       rest of flight  rest of flight  gnss
    5130           5       rest of flight  rest of flight  gnss
    5430           5       rest of flight  rest of flight  gnss
    5730           5       rest of flight  rest of flight  gnss
    6030           5       rest of flight  rest of flight  gnss
    6330           5       rest of flight  rest of flight  gnss
    6630           5       rest of flight  rest of flight  gnss
    6930           5       rest of flight  rest of flight  gnss

Accuracy of mems+gps over time
up to (s)  best (m)  worst (m)
        0    3.1624         10  ######
      360    2.8829     3.1628  ##
      720    2.9207     2.9608  ##
     1080    2.9416     2.9721  ##
     1440    2.9529     2.9788  ##
     1800    2.9589     2.9828  ##
     2160    2.9621     2.9865  ##
     2520    2.9638     2.9874  ##
     2880    2.9647     2.9879  ##
     3240    2.9652     2.9882  ##
     3600    2.9654     2.9883  ##
     3960    2.9656     2.9885  ##
     4320    2.9656     2.9885  ##
     4680    2.9657     2.9886  ##
     5040    2.9657     2.9886  ##
     5400    2.9657     2.9886  ##
     5760    2.9657     2.9886  ##
     6120    2.9657     2.9886  ##
     6480    2.9657     2.9886  ##
     6840    2.9657     2.9886  ##
     7200    2.9657     2.9886  ##

Error budget of mems+gps at 0 s, before any fix: 10 m
sensor     error (m)   share
(vehicle)         10  100.0%  ##############################
mems               0    0.0%
gps                0    0.0%
baro               0    0.0%

source                   error (m)   share
(vehicle): pos_d                10  100.0%  ##############################
(vehicle): gravity_n             0    0.0%
(vehicle): gravity_e             0    0.0%
(vehicle): gravity_d             0    0.0%
(vehicle): tilt_n                0    0.0%
(vehicle): tilt_e                0    0.0%
(vehicle): tilt_d                0    0.0%
(vehicle): vel_n                 0    0.0%
(vehicle): vel_e                 0    0.0%
(vehicle): vel_d                 0    0.0%
(vehicle): pos_n                 0    0.0%
(vehicle): pos_e                 0    0.0%
mems: accel_bias_n               0    0.0%
mems: accel_bias_e               0    0.0%
mems: accel_bias_d               0    0.0%
mems: accel_drift20_n            0    0.0%
mems: accel_drift20_e            0    0.0%
mems: accel_drift20_d            0    0.0%
mems: accel_drift120_n           0    0.0%
mems: accel_drift120_e           0    0.0%
mems: accel_drift120_d           0    0.0%
mems: accel_drift600_n           0    0.0%
mems: accel_drift600_e           0    0.0%
mems: accel_drift600_d           0    0.0%
mems: accel_drift3600_n          0    0.0%
mems: accel_drift3600_e          0    0.0%
mems: accel_drift3600_d          0    0.0%
mems: gyro_bias_n                0    0.0%
mems: gyro_bias_e                0    0.0%
mems: gyro_bias_d                0    0.0%
mems: gyro_drift30_n             0    0.0%
mems: gyro_drift30_e             0    0.0%
mems: gyro_drift30_d             0    0.0%
mems: gyro_drift180_n            0    0.0%
mems: gyro_drift180_e            0    0.0%
mems: gyro_drift180_d            0    0.0%
mems: gyro_drift900_n            0    0.0%
mems: gyro_drift900_e            0    0.0%
mems: gyro_drift900_d            0    0.0%
mems: gyro_drift5400_n           0    0.0%
mems: gyro_drift5400_e           0    0.0%
mems: gyro_drift5400_d           0    0.0%
mems: accel_noise_n              0    0.0%
mems: accel_noise_e              0    0.0%
mems: accel_noise_d              0    0.0%
mems: gyro_noise_n               0    0.0%
mems: gyro_noise_e               0    0.0%
mems: gyro_noise_d               0    0.0%
gps: bias_n                      0    0.0%
gps: bias_e                      0    0.0%
gps: bias_d                      0    0.0%
gps: rate_bias_n                 0    0.0%
gps: rate_bias_e                 0    0.0%
gps: rate_bias_d                 0    0.0%
gps: fix_n                       0    0.0%
gps: fix_e                       0    0.0%
gps: fix_d                       0    0.0%
gps: rate_n                      0    0.0%
gps: rate_e                      0    0.0%
gps: rate_d                      0    0.0%
baro: offset                     0    0.0%
baro: height                     0    0.0%
