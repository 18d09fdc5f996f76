Limit: 6 m (1 sigma of position)
set    cost  worst (m)  limit (m)  at (s)  verdict
only  60.00     4.4181          4       4  fails at 4 s in touchdown

No listed set meets the limit.

Phases of only
phase      from (s)  limit (m)  worst (m)  at (s)  verdict
align             0        100     8.0156       1  passes
climb           1.5          6     3.6082     2.5  passes
cruise            3          6     4.3611     3.5  passes
touchdown         4          4     4.4181       4  fails at 4 s

Longest outage that only tolerates
from (s)  listed (s)  with the others (s)     alone (s)
       2           -         fails anyway  fails anyway

Accuracy of only over time
up to (s)  best (m)  worst (m)
        0         8          8  ##############################
      0.5    8.0078     8.0078  ##############################
        1    2.8097     8.0156  ##############################
      1.5    2.8318     2.8318  ###########
        2    3.0853     3.0853  ############
      2.5    3.6082     3.6082  ##############
        3    4.3034     4.3034  ################
      3.5    4.3611     4.3611  ################
        4    2.4819     4.4181  ################# over the limit

Error budget of only at 2 s, before any fix: 3.0853 m
sensor     error (m)  share
receiver      2.6314  72.7%  ######################
(vehicle)     1.4022  20.7%  ######
odometer     0.79295   6.6%  ##

source               error (m)  share
receiver: range         2.6314  72.7%  ######################
(vehicle): speed             1  10.5%  ###
(vehicle): position    0.98294  10.1%  ###
odometer: slip         0.79295   6.6%  ##
