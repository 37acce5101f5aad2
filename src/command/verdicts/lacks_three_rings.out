Undated.
Too few edits: 1705 to 1814 would score 657, supposing 1731 missing, 1758 missing, 1783 missing. Raise --edits to 3.

Rank  First  Last  Score  Overlap  Supposing
   1   1706  1814    415      107  1758 missing, 1783 missing

The sample is above, with its ring numbers, and the master is below, with its years.
M missing ring   DD doubled ring   = the same year again   . outside the master

Candidate 1: 1706 to 1814
Missing ring: 1758 falls between rings 52 and 53 (the year could be from 1754 to 1763).
Missing ring: 1783 falls between rings 76 and 77 (the year could be from 1782 to 1790).

     ||  |     |
     ||  |  |  |               |      |
     ||  || |  |               |      |     |                  |
     ||  || || |               |      |     |       |          |
   1 ---------+---------+---------+---------+---------+--M------- 59
1706 ----+---------+---------+---------+---------+---------+----- 1765
     |  || || |               ||      |     |       |    |     |
     |  || |  |               ||      |     |                  |
     |  |  |  |               ||      |
     |  |     |

        |           |                    |      | |
        |         | |         |          || ||  | |
        |   |     | |         |  |   ||  || ||  | |  |
  60 +---------+------M---+---------+---------+------- 107
1766 ----+---------+---------+---------+---------+---- 1814
        |   |     | | |       |  |   ||  || ||  | |  |
        |         | | |       |          || ||  | |
        |           | |                  |      | |
                      |
