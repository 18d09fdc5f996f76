Limit: 6 m (1 sigma of position)
set      cost  worst (m)  at (s)  verdict
basic  150.00     17.436      40  fails at 13 s
radar  950.00      7.787      40  fails at 25 s

No listed set meets the limit.

Longest outage that radar tolerates
from (s)  listed (s)  with the others (s)  alone (s)
       5         395                   19         19

Accuracy of radar over time
up to (s)  best (m)  worst (m)
        0       2.4          3  ############
        2      2.16      2.706  ##########
        4    2.0947     2.4956  ##########
        6    2.4393     2.7409  ###########
        8    3.0125     3.2615  #############
       10    3.4929     3.7098  ##############
       12    3.9147     4.1095  ################
       14    4.2954     4.4736  #################
       16    4.6449     4.8102  ###################
       18    4.9699     5.1247  ####################
       20     5.275      5.421  #####################
       22    5.5633      5.702  ######################
       24    5.8374     5.9697  #######################
       26    6.0992      6.226  ######################## over the limit
       28    6.3502     6.4721  ######################### over the limit
       30    6.5917     6.7091  ########################## over the limit
       32    6.8246     6.9381  ########################### over the limit
       34    7.0498     7.1598  ############################ over the limit
       36    7.2681     7.3748  ############################ over the limit
       38      7.48     7.5837  ############################# over the limit
       40     7.686      7.787  ############################## over the limit

Error budget of radar at 40 s, before any fix: 7.787 m
sensor     error (m)  share
doppler       7.6036  95.3%  #############################
receiver      1.6081   4.3%  #
(vehicle)    0.48747   0.4%

source               error (m)  share
doppler: speckle        7.6036  95.3%  #############################
receiver: range         1.6081   4.3%  #
(vehicle): position    0.48747   0.4%
