Dated: -7 to 92, supposing 63 missing.
The rings before 1 lie outside the master, so they're only counted.
The rings after 82 lie outside the master, so they're only counted.
The marks don't pin down rings 1 to 22, so the first year could be off.
The marks don't pin down rings 90 to 99, so the last year could be off.

Rank  First  Last  Score  Overlap  Supposing
   1     -7    92    280       81  63 missing

The sample is above, with its ring numbers, and the master is below, with its years.
M missing ring   DD doubled ring   = the same year again   . outside the master

Candidate 1: -7 to 92
Missing ring: 63 falls between rings 70 and 71.

                                                    |
        |                |                          |      |
        |               ||      |     |             |      |
   | |  |               ||      |     |             |     ||
   | || |               ||      |     |    |  |    || |   ||
 1 ---------+---------+---------+---------+---------+---------+ 60
-7 ........---------+---------+---------+---------+---------+-- 52
                        ||      |     |       |    || |    |
                        ||      |     |             | |    |
                                |                   |      |
                                                    |      |
                                                    |

                                |      |
                     |          |  |   | |
         | |         |          |  ||  | |
         | |         |      ||  || ||  | |
61 ---------+M---------+---------+--------- 99
53 -------+---------+---------+--.......... 92
   ||   || | |       || |   ||  |
   ||   |  | |       |          |
    |   |  | |
        |    |
             |
