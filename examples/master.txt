# A made-up master, from 1700 to 1849

1700 +---------+---------+---------+---------+--------- 1749
            | ||      | |   |  |||    ||  | || ||
                      |     |  |            ||
                      |     |
                            |

1750 +---------+---------+---------+---------+--------- 1799
       |       |        |       | |    | ||    |      |
               |        |       | |    | ||    |
                                | |    |       |
                                  |    |       |

1800 +---------+---------+---------+---------+--------- 1849
                      |         |             | |     |
                      |         |               |     |
                                                |
