-40 +---------+---------+---------+---------+---------+--------- 19
          | | |  || |||| | ||  |  |  |  ||     |           |
          |   |  || | |  | ||  |  |  |  ||                 |
          |   |     | |           |  |  ||
          |   |     | |

20 +---------+--------- 39
     | ||      |     ||
     |  |            ||
     |  |            ||
                     |
