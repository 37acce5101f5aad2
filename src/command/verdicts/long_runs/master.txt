1700 +---------+---------+---------+---------+---------+-- 1752
         |||||     |||||   |||||       |||||    |||||
