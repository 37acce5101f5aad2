    |||||     |||||   |||||       |||||    |||||
1 ---------+---------+---------+---------+--------- 49
