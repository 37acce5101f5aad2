# -, round 1
# Dated: -55 to 44, supposing -25 doubled.
# The rings after 19 lie outside the master, so they're only counted.
# The marks don't pin down rings 101 to 108, so the first year could be off.
# The marks don't pin down rings 171 to 201, so the last year could be off.
#
# Rank  First  Last  Score  Overlap  Supposing
#    1    -55    44    692       74  -25 doubled

# post.txt, round 1
# Dated: -35 to 37.
# The rings after 19 lie outside the master, so they're only counted.
# The marks don't pin down rings 1 to 2, so the first year could be off.
# The marks don't pin down rings 50 to 73, so the last year could be off.
#
# Rank  First  Last  Score  Overlap  Supposing
#    1    -35    37    512       55  -

# Samples dated: 2 of 2. Years added: 18.
-60 +---------+---------+---------+---------+--------- -11
       |||| |   | || ||   |||| ||  | | ||     |||  |
        |||     | || ||   |||| ||  | | ||     ||   |
        |||     | || ||    |   ||  |   ||      |   |
        ||      | || |         ||       |      |   |
         |      | |            ||       |      |   |
                  |                     |

-10 +---------+---------+---------+---------+------- 37
     ||||  |  |    |||   | |||       ||||| ||  |  ||
     |  |  |  |    | |   | |||       ||||| ||  |  ||
        |  |         |   | |||         | |  |  |  ||
        |  |             | |||              |      |
        |                  |||              |      |
                                                   |
