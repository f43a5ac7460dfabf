Fir Avenue

Cycle            80 s
Band eastbound   6 s (8%)
Band westbound   2 s (3%)
Estimated delay  24.4 vehicle-hours an hour

No approach is overloaded.

BEFORE AND AFTER
Intersection  Cycle before  Delay before  Delay after  Excess before  Excess after
Mill Street             80           8.5          8.5              0             0
Tanner Lane             80           8.8          8.8              0             0

The present timing has no shortfall.

CYCLES COMPARED
                            Cycle  Delay  Excess   EB band   WB band
shortest, baseline, chosen     80   24.4       0  6 s (8%)  2 s (3%)

TIME AND DISTANCE
Each column is 2 s.  . green  = yellow  # red  \ EB band  / WB band  X both

s  0         20        40        60        80        100       120       140
   |         |         |         |         |         |         |         |
EB ##################........\\\==###########################........\\\==######### Mill Street
WB ##################........../==###########################........../==######### 0 ft
                             /\\\                                    /\\\
                            /   \\\                                 /   \\\
                          /      \\\                              /      \\\
EB ######################..........\\\==#########################..........\\\==### Quarry Road
WB ######################/............==#########################/............==### 600 ft
                       /            \\\                        /            \\\
                     /                \\\                    /                \\\
                    /                   \\\                 /                   \\\
   \\             /                       \\\             /                       \
   \\\          /                          \\\          /
     \\\      /                              \\\      /
       \\\   /                                 \\\   /
EB ######\\\.......==############################\\\.......==###################### Tanner Lane
WB ######../.......==############################../.......==###################### 2050 ft

CONTROLLER 1: Mill Street (kept)
Cycle 80 s, offset 36 s. Phase 2 turns green at second 36 of the master cycle.

Ring  Phase  Movement                     Start  Green  Yellow  Red  Split  Walk  Flashing
1     2      EB through, south crosswalk      0     21       4    2     27    10        11
1     4      west crosswalk only             27     48       3    2     53    34        14
1            total                                                      80
2     6      WB through, north crosswalk      0     21       4    2     27    10        11
2     8      NB through, east crosswalk      27     48       3    2     53    34        14
2            total                                                      80

Approach          Vehicles/h  Load  Delay (s)
EB through lanes         520  0.55       27.8
WB through lanes         210  0.22       23.6
NB through lanes         750  0.69       14.7

CONTROLLER 2: Quarry Road
Cycle 80 s, offset 43 s. Phase 2 turns green at second 43 of the master cycle.

Ring  Phase  Movement                     Start  Green  Yellow  Red  Split  Walk  Flashing
1     2      EB through, south crosswalk      0     26       4    2     32    15        11
1     4      west crosswalk only             32     43       3    2     48    29        14
1            total                                                      80
2     6      WB through, north crosswalk      0     26       4    2     32    15        11
2     8      NB through, east crosswalk      32     43       3    2     48    29        14
2            total                                                      80

Approach          Vehicles/h  Load  Delay (s)
EB through lanes         520  0.44       22.5
WB through lanes         210  0.18       19.7
NB through lanes         620  0.64       16.4

CONTROLLER 3: Tanner Lane (kept)
Cycle 80 s, offset 11 s. Phase 2 turns green at second 11 of the master cycle.

Ring  Phase  Movement                     Start  Green  Yellow  Red  Split  Walk  Flashing
1     2      EB through, south crosswalk      0     21       4    2     27    10        11
1     4      west crosswalk only             27     48       3    2     53    34        14
1            total                                                      80
2     6      WB through, north crosswalk      0     21       4    2     27    10        11
2     8      NB through, east crosswalk      27     48       3    2     53    34        14
2            total                                                      80

Approach          Vehicles/h  Load  Delay (s)
EB through lanes         520  0.55       27.8
WB through lanes         210  0.22       23.6
NB through lanes         780  0.72       15.6
