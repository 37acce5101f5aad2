# core.txt:81..134, round 1
# Dated: 1761 to 1814.
# The marks don't pin down rings 81 to 82, so the first year could be off.
# The marks don't pin down rings 132 to 134, so the last year could be off.
#
# Rank  First  Last  Score  Overlap  Supposing
#    1   1761  1814    426       54  -

# east.txt, round 1
# Dated: 1680 to 1749.
# The rings before 1700 lie outside the master, so they're only counted.
# The marks don't pin down rings 1 to 20, so the first year could be off.
# The marks don't pin down rings 61 to 70, so the last year could be off.
#
# Rank  First  Last  Score  Overlap  Supposing
#    1   1680  1749    259       50  -

# core.txt:1..80, round 1
# Dated: 1675 to 1754.
# The rings before 1700 lie outside the master, so they're only counted.
# The marks don't pin down rings 1 to 25, so the first year could be off.
# The marks don't pin down rings 76 to 80, so the last year could be off.
#
# Rank  First  Last  Score  Overlap  Supposing
#    1   1675  1754    290       55  -

# Samples dated: 3 of 3. Years added: 20.
1680 +---------+---------+---------+---------+---------+--------- 1739
        | | |    |       |  | |   |||   ||| || |      || |   | |
        | | |    |       |  | |         |||           |  |     |
        |   |            |    |         |||           |        |
            |            |               |            |        |
            |                            |                     |
                                         |                     |
                                         |                     |

1740 +---------+---------+---------+---------+---------+--------- 1799
     |   |  | |     |   ||  | ||   | ||     | |||   ||    | || ||
     |      | |     |   ||  | |    | ||     | |||         | |  ||
     |      |       |       | |    | |      |  ||         | |  |
     |                      | |    | |      |  ||         | |
     |                      |        |      |  |            |
     |                      |        |
     |

1800 +---------+--------- 1819
           | | ||       |
           | |  |       |
           | |  |
           |    |
           |
