Limit: 9 m (1 sigma of position)
set        cost  worst (m)  at (s)  verdict
basic    150.00     10.837      70  fails at 62 s
sighted  350.00     10.831      70  fails at 62 s
radar    950.00     6.8378      70  passes

Cheapest set that meets the limit: radar

Longest outage that sighted tolerates
from (s)  listed (s)  with the others (s)  alone (s)  signals
      40          30                   21         21  landmark, beacon

Accuracy of sighted over time
up to (s)  best (m)  worst (m)
        0       2.4          3  ########
        5    2.0977     2.6474  #######
       10    2.1335     2.6065  #######
       15    2.0994     2.5576  #######
       20    2.0586      2.477  #######
       25    2.0412     2.4439  #######
       30    2.0309     2.4257  #######
       35    2.0297     2.4236  #######
       40    2.0264     2.4181  #######
       45    2.7514     4.0077  ###########
       50    4.3343     5.6484  ################
       55      5.98     6.9829  ###################
       60     7.248     8.5791  ########################
       65    8.8963     9.9331  ############################ over the limit
       70    3.7523     10.831  ############################## over the limit
       75    2.0995     3.9891  ###########
       80    2.0375     2.4443  #######
       85     2.038     2.4378  #######
       90     2.033     2.4293  #######
       95    2.0313     2.4264  #######
      100    2.0272     2.4194  #######

Error budget of sighted at 66 s, before any fix: 9.5336 m
sensor     error (m)  share
air data      7.8089  67.1%  ####################
receiver      5.4579  32.8%  ##########
camera       0.34022   0.1%
(vehicle)    0.08109   0.0%

source               error (m)  share
air data: wind          6.4076  45.2%  ##############
receiver: bearing        4.942  26.9%  ########
air data: gusts         4.4634  21.9%  #######
receiver: range         2.3163   5.9%  ##
camera: sighting       0.34022   0.1%
(vehicle): position    0.08109   0.0%
