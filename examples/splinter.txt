# A made-up splinter, with too few rings to date

           |
     |     |  |            ||
     | |   |  |||    ||  | ||
   1 ---------+---------+---- 24
