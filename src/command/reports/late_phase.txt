Limit: 9 m (1 sigma of position)
set      cost  worst (m)  limit (m)  at (s)  verdict
basic  150.00     7.8143          9      40  passes
radar  950.00     5.5536          9      40  passes

Cheapest set that meets the limit: basic

Phases of radar
phase   from (s)  limit (m)  worst (m)  at (s)  verdict
cruise         0          9     5.5536      40  passes

Longest outage that radar tolerates
from (s)  listed (s)  with the others (s)       alone (s)
      24         376       rest of flight  rest of flight

Accuracy of radar over time
up to (s)  best (m)  worst (m)
        0       2.4          3  ##########
        2      2.16      2.706  #########
        4    2.0947     2.4956  ########
        6    2.0761     2.4393  ########
        8    2.0708     2.4234  ########
       10    2.0693     2.4188  ########
       12    2.0689     2.4175  ########
       14    2.0687     2.4172  ########
       16    2.0687      2.417  ########
       18    2.0687      2.417  ########
       20    2.0687      2.417  ########
       22    2.0687      2.417  ########
       24    2.0687      2.417  ########
       26    2.7211     2.9945  ##########
       28    3.2449     3.4773  ############
       30    3.6952     3.9009  #############
       32    4.0963     4.2827  ##############
       34    4.4614     4.6332  ###############
       36    4.7989      4.959  #################
       38    5.1141     5.2647  ##################
       40     5.411     5.5536  ###################

Error budget of radar at 40 s, before any fix: 5.5536 m
sensor     error (m)  share
doppler       5.3265  92.0%  ############################
receiver      1.5716   8.0%  ##
(vehicle)  0.0013034   0.0%

source               error (m)  share
doppler: speckle        5.3265  92.0%  ############################
receiver: range         1.5716   8.0%  ##
(vehicle): position  0.0013034   0.0%
