    |     |          |           |                 |
    | ||  |   |      |          |||       |        |   |
    | ||  |   |      |     |    |||       |       ||   |
    | ||  |   |     || |   |    |||   |   |  | |  ||  ||
1 ---------+---------+---------+---------+---------+---------+ 60

      |     |
      |     |
      |     |
61 ---------+ 70
