# A made-up core, which starts 32 years before the master

                                           |
                                           |      |        |
                       |                   |      |    |   |
               ||      |     |             | |    |   ||   |
               ||      |     |       |    || |    |   ||   ||
1 ---------+---------+---------+---------+---------+---------+ 60

     |
     |
   | |
   | |       |          |
   | |       || |   ||  |
61 ---------+---------+-- 82
