                               |            |
      |   |                    |  |         |        |
  |   |   |  |           ||    |  |         ||  ||  ||  |
1 ---------+---------+---------+---------+---------+--------- 59
