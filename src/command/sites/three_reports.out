# north.txt, round 1
# Dated: 1660 to 1759, supposing 1730 missing.
# The rings before 1700 lie outside the master, so they're only counted.
# The marks don't pin down rings 1 to 44, so the first year could be off.
# The marks don't pin down ring 99, so the last year could be off.
#
# Rank  First  Last  Score  Overlap  Supposing
#    1   1660  1759    369       59  1730 missing

# south.txt, round 1
# Dated: 1668 to 1749.
# The rings before 1700 lie outside the master, so they're only counted.
# The marks don't pin down rings 1 to 35, so the first year could be off.
# The marks don't pin down rings 80 to 82, so the last year could be off.
#
# Rank  First  Last  Score  Overlap  Supposing
#    1   1668  1749    347       50  -

# sill.txt, round 2
# Dated: 1650 to 1711.
# The rings before 1668 lie outside the master, so they're only counted.
# The marks don't pin down rings 1 to 32, so the first year could be off.
#
# Rank  First  Last  Score  Overlap  Supposing
#    1   1650  1711    213       44  -

# Samples dated: 3 of 3. Years added: 40.
