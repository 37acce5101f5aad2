# A made-up core, which starts 40 years before the master and lacks a ring

                                                   |
       |                |                          |      |
       |               ||      |     |             |      |
  | |  |               ||      |     |             |     ||
  | || |               ||      |     |    |  |    || |   ||
1 ---------+---------+---------+---------+---------+---------+ 60

                               |      |
                    |          |  |   | |
         | |        |          |  ||  | |
         | |        |      ||  || ||  | |
61 ---------+---------+---------+--------- 99
