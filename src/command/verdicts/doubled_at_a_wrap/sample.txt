  |     | |
  |     | |           |  |  || ||                      |  |
  |  || | |  | ||  |  |  |  || ||               |      |  |
  |  || |||| | ||  |  |  |  || ||   |           |      | ||
1 ---------+---------+---------+---------+---------+---------+ 60

61 - 61
