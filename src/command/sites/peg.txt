   |
   |                |      |
   |                |      |                   |      |
   |               ||   |  |                  || |    |
   |               ||   |  |     |       |    || |    |
1 ---------+---------+---------+---------+---------+------ 56
