1700 +---------+---------+---------+---------+---------+--------- 1759
     ||   ||  || || |               ||      |     |       |    |
      |   ||  || |  |               ||      |     |
      |   ||  |  |  |               ||      |
      |   ||  |     |

1760 +---------+---------+---------+---------+---------+--------- 1819
         |    |   |     | | |       |  |   ||  || ||  | |  ||   |
         |    |         | | |       |          || ||  | |   |   |
              |           | |                  |      | |       |
                            |                                   |
