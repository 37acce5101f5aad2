# A made-up roof beam, which grew no ring in one dry year

                                        |
                                |       |
     |    |    |      |     |   |       |
   1 ---------+---------+---------+---------+ 40

      |       |
      | |     |
      | ||  | |      |                 |
  41 ---------+---------+---------+--------- 79
