Elm Avenue

Cycle            69 s
Band eastbound   18 s (26%)
Band westbound   none
Estimated delay  20.7 vehicle-hours an hour

No approach is overloaded.

CYCLES COMPARED
          Cycle  Delay  Excess     EB band     WB band
shortest     55  113.3     164   9 s (16%)   8 s (15%)
             60   43.5       0   6 s (10%)   6 s (10%)
chosen       69   20.7       0  18 s (26%)        none
             70   20.2       0  18 s (26%)        none
baseline     79   18.9       0  18 s (23%)        none
             80   18.9       0  18 s (23%)        none
             90   19.7       0  19 s (21%)        none
            100   20.8       0  22 s (22%)        none
            110   21.9       0    6 s (5%)    6 s (5%)
            120   23.1       0    9 s (8%)    9 s (8%)
            130   24.4       0   11 s (8%)   11 s (8%)
            140   25.6       0  14 s (10%)  14 s (10%)
            150   26.9       0  16 s (11%)  16 s (11%)

TIME AND DISTANCE
Each column is 2 s.  . green  = yellow  # red  \ EB band  / WB band  X both

s  0         20        40        60        80        100       120
   |         |         |         |         |         |         |
EB \\\\\\\\\==########################\\\\\\\\\==####################### Mill Street
WB .........==########################.........==####################### 0 ft
     \\\\\\\\\                         \\\\\\\\\
      \\\\\\\\\                          \\\\\\\\\
        \\\\\\\\\                         \\\\\\\\\
         \\\\\\\\\                          \\\\\\\\\
           \\\\\\\\\                         \\\\\\\\\
EB #########\\\\\\\\\==########################\\\\\\\\\==############## Quarry Road
WB #########.........==########################.........==############## 900 ft

CONTROLLER 1: Mill Street
Cycle 69 s, offset 0 s. Phase 2 turns green at second 0 of the master cycle.

Ring  Phase  Movement                     Start  Green  Yellow  Red  Split  Walk  Flashing
1     2      EB through, south crosswalk      0     18       4    2     24     7        11
1     4      west crosswalk only             24     39       3    3     45    21        18
1            total                                                      69
2     6      WB through, north crosswalk      0     18       4    2     24     7        11
2     8      NB through, east crosswalk      24     39       3    3     45    21        18
2            total                                                      69

Approach          Vehicles/h  Load  Delay (s)
EB through lanes         500  0.53       24.1
WB through lanes         100  0.11       19.6
NB through lanes         900  0.88       25.8

CONTROLLER 2: Quarry Road
Cycle 69 s, offset 18 s. Phase 2 turns green at second 18 of the master cycle.

Ring  Phase  Movement                     Start  Green  Yellow  Red  Split  Walk  Flashing
1     2      EB through, south crosswalk      0     18       4    2     24     7        11
1     4      west crosswalk only             24     39       3    3     45    21        18
1            total                                                      69
2     6      WB through, north crosswalk      0     18       4    2     24     7        11
2     8      NB through, east crosswalk      24     39       3    3     45    21        18
2            total                                                      69

Approach          Vehicles/h  Load  Delay (s)
EB through lanes         500  0.53       24.1
WB through lanes         100  0.11       19.6
NB through lanes         900  0.88       25.8
