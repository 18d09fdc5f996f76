Limit: 9 m (1 sigma of position)
set        cost  worst (m)  at (s)  verdict
basic    150.00     12.625      60  fails at 50 s
sighted  350.00     9.5834      60  fails at 59 s
radar    950.00     7.2606      60  passes

Cheapest set that meets the limit: radar

Longest outage that sighted tolerates
from (s)  listed (s)  with the others (s)       alone (s)  signals
      30          30                   28  rest of flight  beacon
      50           8                    7  rest of flight  landmark

Accuracy of sighted over time
up to (s)  best (m)  worst (m)
        0       2.4          3  #########
        5    2.0977     2.6474  ########
       10    2.1356     2.6103  ########
       15    2.0994     2.5578  ########
       20    2.0609     2.4836  ########
       25    2.0413     2.4443  ########
       30     2.033     2.4294  ########
       35    2.7573     3.9419  ############
       40    4.1767     5.1389  ################
       45    5.0094     5.9435  ###################
       50     5.496     6.5786  #####################
       55    6.7033     7.9596  #########################
       60    3.6914     9.5834  ############################## over the limit
       65    2.1068     3.9388  ############
       70    2.0387     2.4503  ########
       75     2.036     2.4345  ########
       80     2.034     2.4309  ########
       85    2.0309     2.4257  ########
       90    2.0291     2.4227  ########
       95    2.0283     2.4213  ########
      100     2.028     2.4208  ########

Error budget of sighted at 60 s, before any fix: 9.5834 m
sensor     error (m)  share
air data      7.7698  65.7%  ####################
camera        5.4775  32.7%  ##########
receiver      1.2023   1.6%
(vehicle)    0.15674   0.0%

source               error (m)  share
air data: wind          6.4425  45.2%  ##############
camera: sighting        5.4775  32.7%  ##########
air data: gusts         4.3433  20.5%  ######
receiver: range         1.2023   1.6%
(vehicle): position    0.15674   0.0%
