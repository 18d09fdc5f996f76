Limit: 9 m (1 sigma of position)
set      cost  worst (m)  at (s)  verdict
basic  150.00     4.1423      14  passes
radar  950.00      3.478      14  passes

Cheapest set that meets the limit: basic

Longest outage that basic tolerates
from (s)  listed (s)  with the others (s)  alone (s)
      10           4                   16         16

Accuracy of basic over time
up to (s)  best (m)  worst (m)
        0       2.4          3  ##########
        2    2.1454     2.6474  #########
        4    2.1414     2.5612  #########
        6    2.1736     2.6073  #########
        8    2.1855     2.6133  #########
       10    2.1791     2.5985  #########
       12    2.9796     3.3702  ###########
       14    2.8774     4.1423  ##############
       16    2.3288     3.2323  ###########
       18    2.1674     2.6797  #########
       20    2.1122     2.5211  ########
       22    2.0923     2.4672  ########
       24    2.0844     2.4472  ########
       26    2.0808     2.4388  ########
       28    2.0787     2.4345  ########
       30    2.0773     2.4319  ########
       32    2.0764       2.43  ########
       34    2.0756     2.4287  ########
       36    2.0751     2.4277  ########
       38    2.0747      2.427  ########
       40    2.0745     2.4265  ########

Error budget of basic at 14 s, before any fix: 4.1423 m
sensor     error (m)  share
air data      3.3024  63.6%  ###################
receiver      2.4539  35.1%  ###########
(vehicle)    0.48083   1.3%

source               error (m)  share
receiver: range         2.4539  35.1%  ###########
air data: gusts         2.4133  33.9%  ##########
air data: wind          2.2543  29.6%  #########
(vehicle): position    0.48083   1.3%
