Dated: 1710 to 1789.
Another reading of these years scores 435, supposing 1737 missing, 1747 doubled.
The marks don't pin down rings 1 to 8, so the first year could be off.
The marks don't pin down ring 80, so the last year could be off.

Rank  First  Last  Score  Overlap  Supposing
   1   1710  1789    440       80  -

The sample is above, with its ring numbers, and the master is below, with its years.
M missing ring   DD doubled ring   = the same year again   . outside the master

Candidate 1: 1710 to 1789

                         |                     |
                 |       |   |          |  |   |
                 |       |   |     |   ||  |  ||        | |
             |   |       |   |     |   ||  |  ||     |  | |    |
   1 ---------+---------+---------+---------+---------+---------+ 60
1710 +---------+---------+---------+---------+---------+--------- 1769
             |   |       |   |  |   |   || |  ||     |  | |    |
                 |       |   |      |   || |  ||        | |
                 |       |   |           | |   |
                         |                     |

                       |
     |                 |
     |      |     |    |
  61 ---------+---------+ 80
1770 +---------+--------- 1789
     |      |     |    |
     |                 |
                       |
