Dated: 1712 to 1769.
The marks don't pin down rings 1 to 8, so the first year could be off.
The marks don't pin down ring 58, so the last year could be off.

Rank  First  Last  Score  Overlap  Supposing
   1   1712  1769    428       58  -

The sample is above, with its ring numbers, and the master is below, with its years.
M missing ring   DD doubled ring   = the same year again   . outside the master

Candidate 1: 1712 to 1769

                               | |               |           |
                          |    |||  |        |   |      |    |
             |          | |    |||  |        |   |      ||   |
             |  |       | |   ||||  |    |   |   |      ||   |
   1 ---------+---------+---------+---------+---------+-------- 58
1712 --------+---------+---------+---------+---------+--------- 1769
     ||||    |  |       | |   ||||  |    |   |   |      ||   |
     ||||    |          | |    |||  |        |   |      ||   |
     |                    |    |||  |        |   |      |    |
     |                         | |               |           |
