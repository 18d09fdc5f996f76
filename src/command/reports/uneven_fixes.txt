Limit: 8.3 ft (2 sigma of position)
set      cost  worst (ft)  at (s)  verdict
basic  150.00      6.9288       9  passes
radar  950.00      6.5598     3.5  passes

Cheapest set that meets the limit: basic

Longest outage that basic tolerates
from (s)  listed (s)  with the others (s)       alone (s)
       2         1.5                    3               3
       7           -       rest of flight  rest of flight

Accuracy of basic over time
up to (s)  best (ft)  worst (ft)
        0          6           6  ######################
      0.5      4.893      6.1846  ######################
        1     5.1478      5.1478  ###################
      1.5     5.4361      5.4361  ####################
        2     5.7524      5.7524  #####################
      2.5     6.0921      6.0921  ######################
        3     6.4511      6.4511  #######################
      3.5     5.1927      6.8261  #########################
        4     5.5716      5.5716  ####################
      4.5     5.9629      5.9629  ######################
        5     4.9803      6.3639  #######################
      5.5     5.3789      5.3789  ###################
        6     5.7837      5.7837  #####################
      6.5     4.8972      6.1933  ######################
        7     5.3004      5.3004  ###################
      7.5     5.7055      5.7055  #####################
        8     6.1122      6.1122  ######################
      8.5     6.5201      6.5201  ########################
        9     5.2375      6.9288  #########################
      9.5     5.6283      5.6283  ####################
       10     6.0184      6.0184  ######################

Error budget of basic at 9.5 s, before any fix: 5.6283 ft
sensor     error (ft)  share
receiver       4.4769  63.3%  ###################
air data       3.4101  36.7%  ###########
(vehicle)     0.07743   0.0%

source               error (ft)  share
receiver: range          4.4769  63.3%  ###################
air data: wind            2.442  18.8%  ######
air data: gusts          2.3802  17.9%  #####
(vehicle): position     0.07743   0.0%
