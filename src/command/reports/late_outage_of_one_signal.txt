Limit: 9 m (1 sigma of position)
set        cost  worst (m)  at (s)  verdict
basic    150.00     12.599      70  fails at 60 s
sighted  350.00     12.588      70  fails at 60 s
radar    950.00     7.2606      70  passes

Cheapest set that meets the limit: radar

Longest outage that radar tolerates
from (s)  listed (s)  with the others (s)  alone (s)
      40          30                   48         48

Accuracy of radar over time
up to (s)  best (m)  worst (m)
        0       2.4          3  ##########
        5    2.0826      2.706  #########
       10    2.0693     2.4289  ########
       15    2.0687     2.4175  ########
       20    2.0687      2.417  ########
       25    2.0687      2.417  ########
       30    2.0687      2.417  ########
       35    2.0687      2.417  ########
       40    2.0687      2.417  ########
       45    2.7211     3.6952  ############
       50    3.9009     4.6332  ###############
       55    4.7989      5.411  ##################
       60    5.5535     6.0903  ####################
       65    6.2173     6.7011  ######################
       70    3.5035     7.2606  ########################
       75    2.1171     3.7198  ############
       80    2.0708     2.4586  ########
       85    2.0688     2.4188  ########
       90    2.0687     2.4171  ########
       95    2.0687      2.417  ########
      100    2.0687      2.417  ########

Error budget of radar at 70 s, before any fix: 7.2606 m
sensor      error (m)  share
doppler        7.0885  95.3%  #############################
receiver       1.5716   4.7%  #
(vehicle)  8.9608e-06   0.0%

source                error (m)  share
doppler: speckle         7.0885  95.3%  #############################
receiver: range          1.5716   4.7%  #
(vehicle): position  8.9608e-06   0.0%
