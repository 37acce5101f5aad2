# sill.txt, round 2
# Dated: 1650 to 1711.
# The rings before 1668 lie outside the master, so they're only counted.
# The marks don't pin down rings 1 to 32, so the first year could be off.
#
# Rank  First  Last  Score  Overlap  Supposing
#    1   1650  1711    213       44  -
#    2   1744  1804     89       35  1757 doubled
#    3   1752  1813     87       28  -

# stray.txt, round 3
# Undated.
# Weak match: the best candidate scores 71, and a date needs 150.
# Near tie: the best two candidates score 71 and 66.
#
# Rank  First  Last  Score  Overlap  Supposing
#    1   1702  1752     71       50  1710 missing
#    2   1682  1730     66       48  1711 doubled
#    3   1703  1752     61       50  -
# There are more near ties than these. Raise --top to list them.

# south.txt, round 1
# Dated: 1668 to 1749.
# The rings before 1700 lie outside the master, so they're only counted.
# The marks don't pin down rings 1 to 35, so the first year could be off.
# The marks don't pin down rings 80 to 82, so the last year could be off.
#
# Rank  First  Last  Score  Overlap  Supposing
#    1   1668  1749    347       50  -
#    2   1695  1777    119       77  1741 missing
#    3   1656  1738     30       38  1727 missing

# north.txt, round 1
# Dated: 1660 to 1759, supposing 1730 missing.
# The rings before 1700 lie outside the master, so they're only counted.
# The marks don't pin down rings 1 to 44, so the first year could be off.
# The marks don't pin down ring 99, so the last year could be off.
#
# Rank  First  Last  Score  Overlap  Supposing
#    1   1660  1759    369       59  1730 missing
#    2   1614  1712     52       13  -
#    3   1756  1854     47       24  -

# Samples dated: 3 of 4. Years added: 40.
