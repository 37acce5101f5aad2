1 ---------+---------+---------+---------+---------+---------+ 60
               ||      |     |       |    || |    |   ||   ||
               ||      |     |             | |    |   ||   |
                       |                   |      |    |   |
                                           |      |        |
                                           |

61 ---------+---------+-- 82
   | |       || |   ||  |
   | |       |          |
   | |
     |
     |
