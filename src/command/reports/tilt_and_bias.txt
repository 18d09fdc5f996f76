Limit: 1 m (1 sigma of p)
set     cost  worst (m)  limit (m)  at (s)  verdict
A     110.00    0.39778          1      60  passes
B    9010.00    0.39778          1      60  passes

Cheapest set that meets the limit: A

Phases of A
phase  from (s)  limit (m)  worst (m)  at (s)  verdict
align         0      1e+09     49.319       1  passes
fly          60          1    0.39778      60  passes

Longest outage that A tolerates
from (s)  listed (s)  with the others (s)       alone (s)
   18000       18000       rest of flight  rest of flight

Accuracy of A over time
up to (s)  best (m)  worst (m)
        0   0.70711          1  #
     1800  0.070593     49.319  ##############################
     3600  0.049958    0.07075
     5400  0.040802   0.050014
     7200  0.035341   0.040832
     9000  0.031612    0.03536
    10800  0.028859   0.031626
    12600   0.02672    0.02887
    14400  0.024995   0.026728
    16200  0.023566   0.025002
    18000  0.022358   0.023572
    19800  0.022368   0.032575
    21600  0.032581   0.045123
    23400  0.045131   0.059842
    25200   0.05985   0.076654
    27000  0.076664   0.095522
    28800  0.095533    0.11643
    30600   0.11644    0.13935
    32400   0.13937     0.1643
    34200   0.16431    0.19125
    36000   0.19127    0.22021

Error budget of A at 1 s, before any fix: 49.319 m
sensor     error (m)  share
(vehicle)     49.063  99.0%  ##############################
cheap              5   1.0%
gps              0.5   0.0%

source           error (m)  share
(vehicle): tilt      49.05  98.9%  ##############################
cheap: bias              5   1.0%
(vehicle): v             1   0.0%
(vehicle): p           0.5   0.0%
gps: m                 0.5   0.0%
