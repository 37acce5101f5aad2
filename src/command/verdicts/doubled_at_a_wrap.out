Dated: -30 to 29, supposing -1 doubled.
The marks don't pin down rings 58 to 61, so the last year could be off.

Rank  First  Last  Score  Overlap  Supposing
   1    -30    29    576       59  -1 doubled

The sample is above, with its ring numbers, and the master is below, with its years.
M missing ring   DD doubled ring   = the same year again   . outside the master

Candidate 1: -30 to 29
Doubled ring: -1 is both rings 30 and 31 (the year could be from -2 to 0).

    |     | |
    |     | |           |  |  || |
    |  || | |  | ||  |  |  |  || |
    |  || |||| | ||  |  |  |  || |
  1 ---------+---------+---------D 30
-30 +---------+---------+--------- -1
    |  || |||| | ||  |  |  |  ||
    |  || | |  | ||  |  |  |  ||
    |     | |           |  |  ||
    |     | |

    |                      |  |
    |               |      |  |
    |   |           |      | ||
 31 D--------+---------+---------+ 60
 -1 =+---------+---------+-------- 28
        |           |      | ||
                    |      |  |
                           |  |

 61 - 61
 29 - 29
