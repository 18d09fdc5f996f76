Limit: 10 m (1 sigma of position)
set      cost  worst (m)  limit (m)  at (s)  verdict
basic  150.00     10.518         10      70  fails at 69 s in cruise
radar  950.00     9.0325         10      70  passes

Cheapest set that meets the limit: radar

Phases of radar
phase   from (s)  limit (m)  worst (m)  at (s)  verdict
cruise         0         10          3       0  passes
turn          20         10     3.2201      25  passes
cruise        26         10     4.4891      49  passes
turn          50         10     7.4127      57  passes
cruise        58         10     9.0325      70  passes

Longest outage that radar tolerates
from (s)  listed (s)  with the others (s)       alone (s)
      40          30       rest of flight  rest of flight

Accuracy of radar over time
up to (s)  best (m)  worst (m)
        0       2.4          3  #########
        4     2.096     2.7063  ########
        8    2.0732      2.442  #######
       12    2.0716     2.4228  #######
       16    2.0715     2.4216  #######
       20    2.0715     2.4215  #######
       24    2.3051     3.1973  ##########
       28     2.188     3.2284  ##########
       32    2.0796     2.5199  ########
       36    2.0718     2.4278  #######
       40    2.0714     2.4215  #######
       44    2.7273     3.4904  ##########
       48    3.7108     4.3072  #############
       52    4.4891      5.445  ################
       56     5.836     7.0161  #####################
       60    7.4127     8.0259  ########################
       64    8.1313     8.4408  #########################
       68    8.5418      8.839  ###########################
       72    2.4263     9.0325  ###########################
       76    2.0991     2.7318  ########
       80    2.0736     2.4452  #######

Error budget of radar at 70 s, before any fix: 9.0325 m
sensor     error (m)  share
doppler       8.4324  87.2%  ##########################
(vehicle)     2.7485   9.3%  ###
receiver       1.711   3.6%  #

source               error (m)  share
doppler: speckle        8.1599  81.6%  ########################
(vehicle): heading       2.748   9.3%  ###
doppler: scale           2.126   5.5%  ##
receiver: range          1.711   3.6%  #
(vehicle): position    0.05301   0.0%
