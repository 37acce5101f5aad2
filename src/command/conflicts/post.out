# north.txt, round 1
# Dated: 1610 to 1749.
# The rings before 1700 lie outside the master, so they're only counted.
# The marks don't pin down rings 1 to 91, so the first year could be off.
# The marks don't pin down rings 139 to 140, so the last year could be off.
#
# Rank  First  Last  Score  Overlap  Supposing
#    1   1610  1749    241       50  -

# south.txt, round 1
# Dated: 1600 to 1759.
# The rings before 1700 lie outside the master, so they're only counted.
# The marks don't pin down rings 1 to 101, so the first year could be off.
# The marks don't pin down rings 155 to 160, so the last year could be off.
#
# Rank  First  Last  Score  Overlap  Supposing
#    1   1600  1759    374       60  -

# post.txt, round 1
# Dated: 1714 to 1782, supposing 1743 doubled.
# Conflict: the new master dates it 1615 to 1684.
# The marks don't pin down rings 1 to 24, so the first year could be off.
# The marks don't pin down rings 64 to 70, so the last year could be off.
#
# Rank  First  Last  Score  Overlap  Supposing
#    1   1714  1782    178       68  1743 doubled

# Samples dated: 3 of 3. Years added: 90.
1610 +---------+---------+---------+---------+---------+--------- 1669
     |   |  | || |     | | |   |   || | ||  | | ||||  | |    | |
     |   |  |  | |     | |     |   || | ||  | | ||||  | |    |
     |   |     | |     | |     |   || | ||  |    |||
     |   |     |       |           |  | ||  |     |
         |                            | |
         |

1670 +---------+---------+---------+---------+---------+--------- 1729
         || || |   ||  |   |        |      |    |  | |  |   |  ||
         || || |       |            |      |    |  |        |  ||
         |  ||                      |      |    |           |  ||
         |  |                       |      |                |  ||
            |                       |      |
                                           |

1730 +---------+---------+---------+---------+---------+--------- 1789
       |      || | |  | | ||||  | |    |      ||| ||    |
              || |    |     |          |       || ||    |
               | |    |     |                  || ||
               |      |     |                     ||
               |            |                     ||
                                                  ||

1790 +--------- 1799
      |     |
      |     |
      |
