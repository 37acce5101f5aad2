# A made-up timber from somewhere else

                      |      |       |             |
         |       |    |  |   |       |             |
         |     | |    |  |   |       |    |        |
         ||    | |    |  |   |       |    |  |   | |
1 ---------+---------+---------+---------+---------+ 50
