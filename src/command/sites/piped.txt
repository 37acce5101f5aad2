                                    |
    |        |                      |      |
    ||       |  |         ||  |     |      |   |      |  |
    ||       || |     | | ||  | | | |      |   |      |  |
    || |     || |    |||| ||  | | | |     ||   |   | ||  |  |
101 ---------+---------+---------+---------+---------+---------+ 160

             |                       |
           | |                   |   |   |
           | | |       |         |  ||   |
       |   | | |       | | |  |  |  ||  |||
     |||   | | |       ||||| ||  |  ||  |||
161 ---------+---------+---------+---------+- 201
