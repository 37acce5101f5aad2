    | |    |                         | |
    | |    |                    |    |||  |
    | |    ||||    |          | |    |||  |
    | ||   ||||    |  |       | |   ||||  |
-30 +---------+---------+---------+--------- 9

              |           |    |
          |   |      |    |    |
          |   |      ||   |    |
      |   |   |      ||   |    |
10 +---------+---------+--------- 39
