Dated: 1761 to 1814.
The marks don't pin down rings 81 to 82, so the first year could be off.
The marks don't pin down rings 132 to 134, so the last year could be off.

Rank  First  Last  Score  Overlap  Supposing
   1   1761  1814    426       54  -

The sample is above, with its ring numbers, and the master is below, with its years.
M missing ring   DD doubled ring   = the same year again   . outside the master

Candidate 1: 1761 to 1814

       | |      |                                 |
       | |    | |         ||         | |          |    |
       | |    | |      |  ||         | |  |       | |  |
       | |    | ||     |  ||   |     | |  ||      | | ||
  81 ---------+---------+---------+---------+---------+---- 134
1761 ---------+---------+---------+---------+---------+---- 1814
       | ||   | ||     | |||    |    | || ||      | |  |
       | |    | |      | |||         | |  ||      | |  |
       |        |      |  |            |          |
       |        |      |  |
