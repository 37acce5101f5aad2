# North wall
  | |    |                         | |               |
  | |    |                    |    |||  |        |   |      |
  | |    ||||    |          | |    |||  |        |   |      ||
  | ||   ||||    |  |       | |   ||||  |    |   |   |      ||
1 ---------+---------+---------+---------+---------+---------+ 60

      |    |
      |    |
      |    |
      |    |
61 ---------+ 70
