1660 +---------+---------+---------+---------+---------+--------- 1719
     | ||||               ||      |     |       |    || |   ||
     | || |               ||      |     |       |    || |    |
       |  |               ||      |     |             | |    |
          |               ||      |                   |      |
          |                                           |      |
                                                      |
                                                      |

1720 +---------+---------+---------+---------+---------+--------- 1779
     ||   || | |       || |   ||  || ||  | |  ||   ||         |
     ||   || | |       |      ||  || ||  | |  ||   ||         |
           | | |       |          || ||  | |   |   ||         |
             | |       |          |  |   | |       |          |
               |                  |      | |       |          |
               |                                   |
               |
