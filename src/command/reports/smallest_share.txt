Limit: 9 m (1 sigma of position)
set      cost  worst (m)  limit (m)  at (s)  verdict
basic  150.00     12.599         12      70  fails at 69 s in cruise
radar  950.00     2.6889        2.4      83  fails at 74 s in approach

No listed set meets the limit.

Phases of basic
phase     from (s)  limit (m)  worst (m)  at (s)  verdict
cruise           0         12     12.599      70  fails at 69 s
approach        74        2.6     2.5773      74  passes
rollout         83        2.4     2.4434      83  fails at 83 s

Longest outage that basic tolerates
from (s)  listed (s)  with the others (s)     alone (s)
      40          30         fails anyway  fails anyway

Accuracy of basic over time
up to (s)  best (m)  worst (m)
        0       2.4          3  #######
        5    2.1414     2.6474  ######
       10    2.1703     2.6133  ######
       15    2.1232      2.567  ######
       20    2.0949     2.4932  ######
       25    2.0822     2.4534  ######
       30     2.077     2.4363  ######
       35     2.075     2.4294  ######
       40    2.0744     2.4268  ######
       45    2.7663     4.0859  ##########
       50    4.4134     5.7312  ##############
       55    6.0637     7.4071  ##################
       60    7.7463     9.1151  ######################
       65      9.46     10.848  ##########################
       70    3.8125     12.599  ############################## over the limit
       75    2.1186     4.0441  ##########
       80    2.0839     2.4614  ######
       85     2.084     2.4436  ###### over the limit
       90    2.0794     2.4401  ###### over the limit

Error budget of basic at 70 s, before any fix: 12.599 m
sensor     error (m)  share
air data      12.036  91.3%  ###########################
receiver      3.7232   8.7%  ###
(vehicle)    0.12901   0.0%

source               error (m)  share
air data: wind          10.062  63.8%  ###################
air data: gusts         6.6048  27.5%  ########
receiver: range         3.7232   8.7%  ###
(vehicle): position    0.12901   0.0%
