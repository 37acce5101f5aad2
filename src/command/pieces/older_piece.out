Dated: 1675 to 1754.
The rings before 1700 lie outside the master, so they're only counted.
The marks don't pin down rings 1 to 25, so the first year could be off.
The marks don't pin down rings 76 to 80, so the last year could be off.

Rank  First  Last  Score  Overlap  Supposing
   1   1675  1754    290       55  -

The sample is above, with its ring numbers, and the master is below, with its years.
M missing ring   DD doubled ring   = the same year again   . outside the master

Candidate 1: 1675 to 1754

                                              |
             |                                |
     |       | | |            |    |         ||| |         |
     || |    | | |    |       |    |   | |   ||| |         |
   1 ---------+---------+---------+---------+---------+---------+ 60
1675 .........................+---------+---------+---------+---- 1734
                              |  | |         |||           |  |
                              |               ||           |
                              |               |            |
                                              |

        | |
        | |
        | |      |
        | |      | |
  61 ---------+---------+ 80
1735 -----+---------+---- 1754
      | | |   |  | |
        | |
        | |
        | |
