             |                                      |
    ||       |      |          |                    |
    ||      ||      |   |      |            |     | |
  | ||      ||     ||   |   || |  |       | |   | | |        |
  | ||  |   ||     |||  |   ||||  |  |    | |   | | |        |
1 ---------+---------+---------+---------+---------+---------+ 60

        |
        |      |
        |      |
   |||  |      |
   ||| ||     ||
61 ---------+--- 73
