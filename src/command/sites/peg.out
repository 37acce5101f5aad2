Dated: 1664 to 1719.
The marks don't pin down ring 1, so the first year could be off.
The marks don't pin down rings 54 to 56, so the last year could be off.

Rank  First  Last  Score  Overlap  Supposing
   1   1664  1719    275       56  -

The sample is above, with its ring numbers, and the master is below, with its years.
M missing ring   DD doubled ring   = the same year again   . outside the master

Candidate 1: 1664 to 1719

      |
      |                |      |
      |                |      |                   |      |
      |               ||   |  |                  || |    |
      |               ||   |  |     |       |    || |    |
   1 ---------+---------+---------+---------+---------+------ 56
1664 ------+---------+---------+---------+---------+--------- 1719
     ||               ||      |     |       |    || |   ||
      |               ||      |     |       |    || |    |
      |               ||      |     |             | |    |
      |               ||      |                   |      |
      |                                           |      |
                                                  |
                                                  |
