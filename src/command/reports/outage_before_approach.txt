Limit: 9 m (1 sigma of position)
set      cost  worst (m)  limit (m)  at (s)  verdict
basic  150.00     2.4436        2.5      82  passes
radar  950.00     2.4204        2.5      80  passes

Cheapest set that meets the limit: basic

Phases of basic
phase     from (s)  limit (m)  worst (m)  at (s)  verdict
cruise           0         15     12.599      70  passes
descent         72          9     3.1056      72  passes
approach        80        2.5     2.4436      82  passes

Longest outage that basic tolerates
from (s)  listed (s)  with the others (s)  alone (s)
      10           -                   29         32
      40          30                   31         31
      84           -                    0          0

Accuracy of basic over time
up to (s)  best (m)  worst (m)
        0       2.4          3  #######
        5    2.1414     2.6474  ######
       10    2.1703     2.6133  ######
       15    2.1232      2.567  ######
       20    2.0949     2.4932  ######
       25    2.0822     2.4534  ######
       30     2.077     2.4363  ######
       35     2.075     2.4294  ######
       40    2.0744     2.4268  ######
       45    2.7663     4.0859  ##########
       50    4.4134     5.7312  ##############
       55    6.0637     7.4071  ##################
       60    7.7463     9.1151  ######################
       65      9.46     10.848  ##########################
       70    3.8125     12.599  ##############################
       75    2.1186     4.0441  ##########
       80    2.0839     2.4614  ######
       85     2.084     2.4436  ######
       90    2.0794     2.4401  ######

Error budget of basic at 82 s, before any fix: 2.4436 m
sensor     error (m)  share
receiver       1.762  52.0%  ################
air data      1.6932  48.0%  ##############
(vehicle)  0.0011959   0.0%

source               error (m)  share
receiver: range          1.762  52.0%  ################
air data: gusts         1.4192  33.7%  ##########
air data: wind          0.9234  14.3%  ####
(vehicle): position  0.0011959   0.0%
