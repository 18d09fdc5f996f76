Limit: 4.3 m (1 sigma of position)
set      cost  worst (m)  at (s)  verdict
radar  950.00          3       0  passes
basic  950.00     3.3684      10  passes

Cheapest set that meets the limit: radar

Longest outage that radar tolerates
from (s)  listed (s)  with the others (s)  alone (s)
      11           -                    7          7

Accuracy of radar over time
up to (s)  best (m)  worst (m)
        0       2.4          3  #####################
        2    2.3901     2.9808  #####################
        4     2.386     2.9728  #####################
        6    2.3843     2.9695  #####################
        8    2.3836     2.9682  #####################
       10    2.3833     2.9676  #####################
       12    2.3832     2.9673  #####################
       14    2.3831     2.9672  #####################
       16    2.3831     2.9672  #####################
       18    2.3831     2.9672  #####################
       20    2.3831     2.9672  #####################
       21     2.691      2.691  ###################

Error budget of radar at 0 s, before any fix: 3 m
sensor     error (m)   share
(vehicle)          3  100.0%  ##############################
doppler            0    0.0%
receiver           0    0.0%

source               error (m)   share
(vehicle): position          3  100.0%  ##############################
doppler: speckle             0    0.0%
receiver: range              0    0.0%
