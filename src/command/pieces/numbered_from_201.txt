             |        | |                            |
             |        | |                            |        |
             |  |     | |   |               |  |     | |      |
         |   | ||     | |   |  |       |    |  |     | ||     |
201 ---------+---------+---------+---------+---------+---------+ 260

     |
    ||                |
    |||            | ||      | |
    |||  |      | || ||    | | |
261 ---------+---------+--------- 289
