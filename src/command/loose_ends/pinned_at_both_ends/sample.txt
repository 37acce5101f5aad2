                      |              ||
  |             |     |     |   |    |||
  |       |     |     |     |   |    |||  |   |
1 ---------+---------+---------+---------+----- 45
