# A made-up master, from 1700 to 1779

1700 +---------+---------+---------+---------+---------+--------- 1759
        |    || |    |   |     | | |       |  |   ||  || ||  | |
              | |    |         | | |       |          || ||  | |
              |      |           | |                  |      | |
              |                    |

1760 +---------+--------- 1779
      ||   ||         |
       |   ||         |
           |          |
           |
