# splinter.txt, round 1
# Undated.
# Short overlap: the best candidate compares 8 years, and a date needs 30.
# Weak match: the best candidate scores 52, and a date needs 150.
# Near tie: the best two candidates score 52 and 45.
#
# Rank  First  Last  Score  Overlap  Supposing
#    1   1703  1710     52        8  -
#    2   1720  1727     45        8  -
# There are more near ties than these. Raise --top to list them.

# Samples dated: 0 of 1. Years added: 0.
1700 +---------+---------+---------+---------+---------+--------- 1759
        |    || |    |   |     | | |       |  |   ||  || ||  | |
        |    || |    |   |     | | |       |  |   ||  || ||  | |
              | |    |         | | |       |          || ||  | |
              |      |           | |                  |      | |
              |      |           | |                  |      | |
              |                    |

1760 +---------+--------- 1779
      ||   ||         |
      ||   ||         |
       |   ||         |
           |          |
           |          |
           |
