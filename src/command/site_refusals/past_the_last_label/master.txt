2147483598 --+---------+---------+---------+---------+------- 2147483647
            || || ||   ||||    |  |       | |   ||||  |    |
               || |    ||||    |          | |    |||  |
                | |    |                    |    |||  |
                | |    |                         | |
