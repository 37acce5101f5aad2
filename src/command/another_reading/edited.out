Dated: 1710 to 1789, supposing 1741 missing, 1753 doubled.
Another reading of these years scores 484, supposing no missing or doubled ring.
The marks don't pin down rings 1 to 4, so the first year could be off.
The marks don't pin down ring 80, so the last year could be off.

Rank  First  Last  Score  Overlap  Supposing
   1   1710  1789    492       78  1741 missing, 1753 doubled

The sample is above, with its ring numbers, and the master is below, with its years.
M missing ring   DD doubled ring   = the same year again   . outside the master

Candidate 1: 1710 to 1789
Missing ring: 1741 falls between rings 31 and 32 (the year could be from 1736 to 1744).
Doubled ring: 1753 is both rings 43 and 44.

         |  |                                  |        |
         |  |     |                            |        | | |
         |  |     |           |                |  |     | | |
         |  |     | |         |         |      |  |||   ||| |
   1 ---------+---------+---------+-M--------+--DD-----+--------- 59
1710 +---------+---------+---------+---------+---=------+-------- 1768
         |  |     | |         |     |   |      |  |||   ||| |
         |  |     |           |     |          |  |     | | |
         |  |     |                 |          |        | | |
         |  |                       |          |        |

                     |
                     |
       |            ||  |
      ||        |   ||  |
  60 +---------+---------+ 80
1769 -+---------+--------- 1789
      ||        |   ||  |
       |            ||  |
                     |
                     |
