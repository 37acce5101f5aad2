-60 +---------+---------+---------+---------+---------+--------- -1
       |||| |   | || ||   |||| ||  | | ||     |||  |   | ||  |
        |||     | || ||    |   ||  | | ||      |   |      |  |
        ||      | ||  |        ||    |  |      |   |      |  |
         |      | |   |        ||       |      |   |      |

0 +---------+--------- 19
  |    |||   | |||
  |      |   | |||
             | |||
               |||
