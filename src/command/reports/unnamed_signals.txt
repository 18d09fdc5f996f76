Limit: 7.1 m (1 sigma of position)
set        cost  worst (m)  at (s)  verdict
basic    150.00      7.193      22  fails at 22 s
sighted  350.00     6.3206      22  passes
radar    950.00     4.9595      22  passes

Cheapest set that meets the limit: sighted

Longest outage that sighted tolerates
from (s)  listed (s)  with the others (s)  alone (s)  signals
      10          12                   21         21  beacon
      70          10                   14         14  (all)
     121           -                   14         14  (all)

Accuracy of sighted over time
up to (s)  best (m)  worst (m)
        0       2.4          3  #############
        8    2.0977     2.6474  ###########
       16    2.1616     4.6987  ####################
       24    2.3707     6.3206  ###########################
       32    2.0308     2.6913  ###########
       40    2.0304     2.4249  ##########
       48    2.0286     2.4232  ##########
       56    2.0281      2.421  ##########
       64    2.0279     2.4207  ##########
       72    2.0278     3.0854  #############
       80    3.2774     5.7169  ########################
       88    2.0357     3.5712  ###############
       96     2.029     2.4224  ##########
      104    2.0288     2.4233  ##########
      112     2.028     2.4212  ##########
      120    2.0279     2.4206  ##########
      128    2.0278     2.4205  ##########
      136    2.0278     2.4205  ##########
      144    2.0278     2.4205  ##########
      150    2.0278     2.4205  ##########

Error budget of sighted at 22 s, before any fix: 6.3206 m
sensor     error (m)  share
air data       4.997  62.5%  ###################
camera        2.9267  21.4%  ######
receiver      2.4018  14.4%  ####
(vehicle)    0.80369   1.6%

source               error (m)  share
air data: wind          3.7773  35.7%  ###########
air data: gusts         3.2714  26.8%  ########
camera: sighting        2.9267  21.4%  ######
receiver: range         2.4018  14.4%  ####
(vehicle): position    0.80369   1.6%
