Undated.
Near tie: the best two candidates score 750 and 500.

Rank  First  Last  Score  Overlap  Supposing
   1   1702  1750    750       49  -
   2   1701  1749    500       49  -
There are more near ties than these. Raise --top to list them.

The sample is above, with its ring numbers, and the master is below, with its years.
M missing ring   DD doubled ring   = the same year again   . outside the master

Candidate 1: 1702 to 1750

       |||||     |||||   |||||       |||||    |||||
   1 ---------+---------+---------+---------+--------- 49
1702 --------+---------+---------+---------+---------+ 1750
       |||||     |||||   |||||       |||||    |||||

Candidate 2: 1701 to 1749

       |||||     |||||   |||||       |||||    |||||
   1 ---------+---------+---------+---------+--------- 49
1701 ---------+---------+---------+---------+--------- 1749
        |||||     |||||   |||||       |||||    |||||
