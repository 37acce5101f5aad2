Dated: 1730 to 1800, supposing 1765 missing.
The marks don't pin down rings 211 to 217, so the first year could be off.
The marks don't pin down rings 279 to 280, so the last year could be off.

Rank  First  Last  Score  Overlap  Supposing
   1   1730  1800    463       70  1765 missing

The sample is above, with its ring numbers, and the master is below, with its years.
M missing ring   DD doubled ring   = the same year again   . outside the master

Candidate 1: 1730 to 1800
Missing ring: 1765 falls between rings 245 and 246 (the year could be from 1764 to 1769).

             | |
             | |
       |     | |   |               |  |
      ||     | |   |  |       |    |  |
 211 ---------+---------+---------+-----M---- 249
1730 +---------+---------+---------+--------- 1769
       |   | | |   |  | |     |   ||  | ||
             | |              |       | |
             | |                      |
             | |                      |

     |           |
     |        | ||                |
     | |      | |||            | ||
     | ||     | |||  |      | || ||
 250 +---------+---------+---------+ 280
1770 +---------+---------+---------+ 1800
     | ||     | |||    |    | || ||
     | |      | |||         | |  ||
       |      |  |            |
       |      |  |
