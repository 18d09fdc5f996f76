Limit: 60 m (2 sigma of position)
set      cost  worst (m)  limit (m)  at (s)  verdict
cheap  150.00     181.25         60    1300  fails at 1251 s in cruise
dear   950.00     37.281         60    1300  passes

Cheapest set that meets the limit: dear

Phases of dear
phase     from (s)  limit (m)  worst (m)  at (s)  verdict
cruise           0         60         20       0  passes
turn          1211         60     8.5826    1240  passes
cruise        1241         60     37.281    1300  passes
turn          1801         60     4.3956    1830  passes
approach      1831          8     4.5242    1864  passes

Longest outage that dear tolerates
from (s)  listed (s)  with the others (s)  alone (s)
    1200         100                  144        144
    1700           -                  130        130

Accuracy of dear over time
up to (s)  best (m)  worst (m)
        0     8.165         20  ##########
      120    4.6876     8.1748  ####
      240    4.4818     4.7649  ##
      360    4.3883     4.5209  ##
      480     4.363      4.416  ##
      600    4.3531     4.3881  ##
      720    4.3473     4.3771  ##
      840    4.3434     4.3707  ##
      960    4.3407     4.3664  ##
     1080    4.3387     4.3634  ##
     1200    4.3371     4.3611  ##
     1320    4.3709     37.281  ###################
     1440    4.3453     4.8057  ##
     1560    4.3372      4.368  ##
     1680     4.335     4.3594  ##
     1800    4.3339      4.357  ##
     1920    4.3326     4.5242  ##
     2040    4.3318     4.4119  ##
     2160    4.3328     4.3563  ##
     2280    4.3322     4.3555  ##
     2400    4.3317     4.3539  ##

Error budget of dear at 1300 s, before any fix: 37.281 m
sensor     error (m)  share
(vehicle)     35.529  90.8%  ###########################
fine          10.047   7.3%  ##
receiver      5.1576   1.9%  #

source               error (m)  share
(vehicle): heading       35.52  90.8%  ###########################
fine: scale               8.88   5.7%  ##
fine: noise             4.6973   1.6%
receiver: offset        3.8414   1.1%
receiver: range         3.4416   0.9%
(vehicle): position    0.79306   0.0%
fine: bias             0.11686   0.0%
(vehicle): speed      0.075747   0.0%
