  | |    |                         | |
  | |    |                    |    |||  |        |
  | |    ||||    |          | |    |||  |        |
  | ||   ||||    |  |       | |   ||||  |    |   |
1 ---------+---------+---------+---------+---------+ 50
