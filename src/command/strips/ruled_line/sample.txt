# North wall
--------

                  | |               |           |
             |    |||  |        |   |      |    |
|          | |    |||  |        |   |      ||   |
|  |       | |   ||||  |    |   |   |      ||   |
---------+---------+---------+---------+---------+
