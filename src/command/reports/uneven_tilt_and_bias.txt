Limit: 1 m (1 sigma of p)
set     cost  worst (m)  limit (m)  at (s)  verdict
A     110.00    0.93455        1.5    2000  passes
B    9010.00    0.93455        1.5    2000  passes

Cheapest set that meets the limit: A

Phases of A
phase  from (s)  limit (m)   worst (m)  at (s)  verdict
align         0      1e+09  1.7923e+05       1  passes
fly          60        1.5     0.93455    2000  passes

Longest outage that A tolerates
from (s)  listed (s)  with the others (s)       alone (s)
    1000        1000       rest of flight  rest of flight

Accuracy of A over time
up to (s)  best (m)   worst (m)
        0   0.89443           2
      100   0.29237  1.7923e+05  ##############################
      200   0.20939     0.30416
      300   0.17171      0.2136
      400   0.14902       0.174
      500   0.13346     0.15052
      600   0.12194     0.13453
      700   0.11297     0.12276
      800   0.10572     0.11361
      900  0.099709     0.10625
     1000  0.094667     0.10015
     1100  0.095427     0.13841
     1200   0.13889     0.19167
     1300   0.19225     0.25414
     1400   0.25481     0.32548
     1500   0.32624     0.40555
     1600   0.40639     0.49424
     1700   0.49517     0.59151
     1800   0.59253     0.69733
     1900   0.69843     0.81168
     2000   0.68279     0.93455

Error budget of A at 1 s, before any fix: 1.7923e+05 m
sensor     error (m)  share
cheap        1.5e+05  70.0%  #####################
(vehicle)      98100  30.0%  #########
gps              0.8   0.0%

source           error (m)  share
cheap: bias        1.5e+05  70.0%  #####################
(vehicle): tilt      98100  30.0%  #########
(vehicle): v             1   0.0%
gps: m                 0.8   0.0%
(vehicle): p           0.4   0.0%
