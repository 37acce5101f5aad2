  ||  |     |
  ||  |  |  |               |      |
  ||  || |  |               |      |     |                 |
  ||  || || |               |      |     |       |         |
1 ---------+---------+---------+---------+---------+---------+ 60

     |           |                   |      | |
     |         | |        |          || ||  | |
     |   |     | |        |  |   ||  || ||  | |  |
61 ---------+---------+---------+---------+------- 107
