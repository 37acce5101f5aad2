# A made-up sill, with too few years in the master to date by itself

       |                                                     |
   |   ||        |       |                                   |
   |   ||  |  |  |       |       ||      |                   |
  ||   ||  |  |  |       |       ||      |     |             |
  ||   ||  || ||||       |       ||      |     |       |    ||
1 ---------+---------+---------+---------+---------+---------+ 60

    |
    |
    |
61 -- 62
