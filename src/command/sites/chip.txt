        |
  |     |
1 -------- 8
