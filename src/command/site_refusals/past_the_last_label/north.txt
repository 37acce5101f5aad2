    |                         | |               |
    |                    |    |||  |        |   |
    ||||    |          | |    |||  |        |   |
    ||||    |  |       | |   ||||  |    |   |   |
1 ---------+---------+---------+---------+---------+ 50
