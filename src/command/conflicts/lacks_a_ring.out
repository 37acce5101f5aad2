# north.txt, round 1
# Dated: 1610 to 1749.
# The rings before 1700 lie outside the master, so they're only counted.
# The marks don't pin down rings 1 to 93, so the first year could be off.
# The marks don't pin down ring 140, so the last year could be off.
#
# Rank  First  Last  Score  Overlap  Supposing
#    1   1610  1749    492       50  -

# south.txt, round 1
# Dated: 1600 to 1759.
# The rings before 1700 lie outside the master, so they're only counted.
# The marks don't pin down rings 1 to 103, so the first year could be off.
# The marks don't pin down ring 160, so the last year could be off.
#
# Rank  First  Last  Score  Overlap  Supposing
#    1   1600  1759    636       60  -

# post.txt, round 1
# Dated: 1723 to 1794, supposing 1754 missing, 1758 missing.
# Conflict: the new master dates it 1615 to 1685.
# The rings after 1779 lie outside the master, so they're only counted.
# The marks don't pin down rings 1 to 25, so the first year could be off.
# The marks don't pin down rings 55 to 70, so the last year could be off.
#
# Rank  First  Last  Score  Overlap  Supposing
#    1   1723  1794    156       55  1754 missing, 1758 missing

# Samples dated: 3 of 3. Years added: 90.
1610 +---------+---------+---------+---------+---------+--------- 1669
            | ||  |   |     || |   |   | |||   |   |  | |  ||  ||
            | ||  |   |      |         | |||       |       ||   |
            | ||  |   |      |         | |||       |       ||   |
            | ||  |   |      |         | |||       |        |   |
            |     |          |         |  |                 |

1670 +---------+---------+---------+---------+---------+--------- 1729
              |     | ||        ||    |  || |       |  |    |  ||
              |     |  |        ||    |  || |       |  |       ||
              |     |  |        ||    |  || |       |  |       ||
              |     |  |        ||    |   |            |        |
                                ||    |   |

1730 +---------+---------+---------+---------+--------- 1779
     ||| |      ||  |  |    | || |  ||  |  | |  ||  ||
      ||        ||  |  |    | || |   |  |    |  ||   |
      ||        ||  |  |    | |  |   |  |    |  ||   |
      ||        |   |       | |  |      |        |   |
                            | |
