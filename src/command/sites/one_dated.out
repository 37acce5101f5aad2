# north.txt, round 1
# Dated: 1660 to 1759, supposing 1730 missing.
# The rings before 1700 lie outside the master, so they're only counted.
# The marks don't pin down rings 1 to 44, so the first year could be off.
# The marks don't pin down ring 99, so the last year could be off.
#
# Rank  First  Last  Score  Overlap  Supposing
#    1   1660  1759    369       59  1730 missing

# sill.txt, round 2
# Undated.
# Short overlap: the best candidate compares 12 years, and a date needs 30.
# Weak match: the best candidate scores 105, and a date needs 150.
# Near tie: the best two candidates score 105 and 89.
#
# Rank  First  Last  Score  Overlap  Supposing
#    1   1650  1711    105       12  -
#    2   1744  1804     89       35  1757 doubled
# There are more near ties than these. Raise --top to list them.

# Samples dated: 1 of 2. Years added: 0.
1700 +---------+---------+---------+--------- 1739
        |    || |   ||   |     | | |       |
        |    || |   ||         | | |       |
              | |    |         | | |       |
              |      |           | |       |
              |      |             |
              |                    |
              |

1740 +---------+---------+---------+--------- 1779
      |   ||  || ||  | |  ||   ||         |
          ||  || ||  | |  ||   ||         |
              || ||  | |   |   ||         |
              |  |   | |       |          |
              |      | |       |          |
                               |
