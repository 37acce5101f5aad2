Dated: 1715 to 1764.
The marks don't pin down rings -20 to -16, so the first year could be off.
The marks don't pin down ring 29, so the last year could be off.

Rank  First  Last  Score  Overlap  Supposing
   1   1715  1764    456       50  -

The sample is above, with its ring numbers, and the master is below, with its years.
M missing ring   DD doubled ring   = the same year again   . outside the master

Candidate 1: 1715 to 1764

                            | |               |
                       |    |||  |        |   |      |
     |    |          | |    |||  |        |   |      ||
     |    |  |       | |   ||||  |    |   |   |      ||
 -20 +---------+---------+---------+---------+--------- 29
1715 -----+---------+---------+---------+---------+---- 1764
     |    |  |       | |   ||||  |    |   |   |      ||
     |    |          | |    |||  |        |   |      ||
                       |    |||  |        |   |      |
                            | |               |
