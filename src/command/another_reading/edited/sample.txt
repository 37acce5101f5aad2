      |  |                                 |        |
      |  |     |                           |        | | |
      |  |     |           |               |  |     | | |
      |  |     | |         |        |      |  |||   ||| |
1 ---------+---------+---------+---------+---------+---------+ 60

                  |
                  |
    |            ||  |
   ||        |   ||  |
61 ---------+---------+ 80
