         |     |          |         |  |                 |
         | ||  |   |      |         | |||       |        |   |
         | ||  |   |      |         | |||       |       ||   |
         | ||  |   |     || |       | |||   |   |  |    ||  ||
1 ---------+---------+---------+---------+---------+---------+ 60

                              ||    |   |
            |     |  |        ||    |   |            |        |
            |     |  |        ||    |  || |       |  |       ||
            |     | ||        ||    |  || |       |  |    |  ||
61 ---------+---------+---------+---------+---------+---------+ 120

     ||        |   |
     ||        ||  |  |
    ||| |      ||  |  |
121 ---------+---------+ 140
