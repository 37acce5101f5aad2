        |                |
        |               ||      |     |
   | |  |               ||      |     |
   | || |               ||      |     |    |  |
11 ---------+---------+---------+---------+----- 55

       |
       |      |                               |
       |      |                    |          |
       |     ||         | |        |          |
      || |   ||         | |        |      ||  ||
56 ----+---------+---------+---------+---------+ 100

         |
     |   | |
     ||  | |
     ||  | |
101 --------- 109
