Limit: 9 m (1 sigma of position)
set        cost  worst (m)  limit (m)  at (s)  verdict
basic    150.00     12.599          9      70  fails at 60 s in cruise
sighted  350.00     7.2096          9      67  passes
radar    950.00     7.2606          9      70  passes

Cheapest set that meets the limit: sighted

Phases of sighted
phase     from (s)  limit (m)  worst (m)  at (s)  verdict
cruise           0          9     7.2096      67  passes
approach        80        3.5     2.4329      82  passes

Longest outage that sighted tolerates
from (s)  listed (s)  with the others (s)  alone (s)  signals
      40          30                   38         38  beacon

Accuracy of sighted over time
up to (s)  best (m)  worst (m)
        0       2.4          3  ##########
        5    2.0977     2.6474  #########
       10    2.1356     2.6103  #########
       15    2.0994     2.5578  #########
       20    2.0609     2.4836  ########
       25    2.0413     2.4443  ########
       30     2.033     2.4294  ########
       35    2.0298     2.4238  ########
       40    2.0285     2.4217  ########
       45     2.752     3.9336  #############
       50    4.1691     5.1292  #################
       55    5.0024     5.9352  ####################
       60    5.4908     6.5697  ######################
       65    5.7385     7.0071  #######################
       70    3.4342     7.2096  ########################
       75    2.1039     3.6949  ############
       80    2.0385     2.4488  ########
       85    2.0351     2.4329  ########
       90    2.0332     2.4296  ########
       95    2.0305      2.425  ########
      100    2.0289     2.4224  ########

Error budget of sighted at 67 s, before any fix: 7.2096 m
sensor     error (m)  share
camera        5.1183  50.4%  ###############
air data      5.0242  48.6%  ###############
receiver     0.73239   1.0%
(vehicle)   0.036034   0.0%

source               error (m)  share
camera: sighting        5.1183  50.4%  ###############
air data: wind          4.0224  31.1%  #########
air data: gusts         3.0105  17.4%  #####
receiver: range        0.73239   1.0%
(vehicle): position   0.036034   0.0%
