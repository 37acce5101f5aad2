                                        |         |
        ||          | || |         |  | |         |
       |||  | |    ||||| |        || || | | |     |
1 ---------+---------+---------+---------+---------+---------+ 60

     ||
   | ||
   | ||       |
61 ---------+-- 72
