Undated.
Possible break: rings 31 to 80 would gain 366 points 6 years earlier. Date the pieces separately.

Rank  First  Last  Score  Overlap  Supposing
   1   1711  1814    318      104  -

The sample is above, with its ring numbers, and the master is below, with its years.
M missing ring   DD doubled ring   = the same year again   . outside the master

Candidate 1: 1711 to 1814

                |                     | |                | |
                |                     | |                | |    |
     |         ||| |         |        | |      |         | |    |
     |   | |   ||| |         |        | |      | |       | |    |
  31 ---------+---------+---------+---------+---------+---------+ 90
1711 ---------+---------+---------+---------+---------+---------+ 1770
         |||           |  |   | | |   |  | |     |   ||  | ||   |
          ||           |        | |              |       | |    |
          |            |        | |                      |
          |                     | |                      |

      |                                 |
      |         ||         | |          |    |
      |      |  ||         | |  |       | |  |
      ||     |  ||   |     | |  ||      | | ||
  91 ---------+---------+---------+---------+---- 134
1771 ---------+---------+---------+---------+---- 1814
      ||     | |||    |    | || ||      | |  |
      |      | |||         | |  ||      | |  |
      |      |  |            |          |
      |      |  |
