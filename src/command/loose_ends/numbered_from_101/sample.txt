                |        |                              |
     |     |    |        ||     |           |  |        |
     ||  | |    |        ||     | |         || |        |
101 ---------+---------+---------+---------+---------+-------- 158
