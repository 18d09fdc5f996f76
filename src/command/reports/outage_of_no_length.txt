Limit: 6 m (1 sigma of position)
set        cost  worst (m)  at (s)  verdict
basic    150.00          3       0  passes
sighted  350.00          3       0  passes
radar    950.00          3       0  passes

Cheapest set that meets the limit: basic

Longest outage that sighted tolerates
from (s)  listed (s)  with the others (s)  alone (s)  signals
      31           0                   14         14  beacon

Accuracy of sighted over time
up to (s)  best (m)  worst (m)
        0       2.4          3  ###############
        5    2.0977     2.6474  #############
       10    2.1356     2.6103  #############
       15    2.0994     2.5578  #############
       20    2.0609     2.4836  ############
       25    2.0413     2.4443  ############
       30     2.033     2.4294  ############
       35    2.0298     2.4238  ############
       40    2.0285     2.4217  ############
       45    2.0281     2.4209  ############
       50    2.0279     2.4206  ############
       55    2.0279     2.4205  ############
       60    2.0278     2.4205  ############
       65    2.0278     2.4205  ############
       70    2.0278     2.4205  ############
       75    2.0278     2.4205  ############
       80    2.0278     2.4205  ############
       85    2.0278     2.4205  ############
       90    2.0278     2.4205  ############
       95    2.0278     2.4205  ############
      100    2.0278     2.4205  ############

Error budget of sighted at 50 s, before any fix: 2.4104 m
sensor     error (m)  share
receiver      1.7125  50.5%  ###############
air data      1.6753  48.3%  ##############
camera       0.26552   1.2%
(vehicle)  0.0083541   0.0%

source               error (m)  share
receiver: range         1.7125  50.5%  ###############
air data: gusts          1.441  35.7%  ###########
air data: wind         0.85442  12.6%  ####
camera: sighting       0.26552   1.2%
(vehicle): position  0.0083541   0.0%
