Cedar Avenue

Cycle            80 s
Band eastbound   none
Band westbound   none
Estimated delay  40.3 vehicle-hours an hour

No approach is overloaded.

BEFORE AND AFTER
Intersection  Cycle before  Delay before  Delay after  Excess before  Excess after
Quarry Road             80          21.6         21.6              0             0
Tanner Lane             80           9.7          9.7              0             0

The present timing has no shortfall.

CYCLES COMPARED
                            Cycle  Delay  Excess  EB band  WB band
shortest, baseline, chosen     80   40.3       0     none     none

TIME AND DISTANCE
Each column is 2 s.  . green  = yellow  # red  \ EB band  / WB band  X both

s  0         20        40        60        80        100       120       140
   |         |         |         |         |         |         |         |
EB .................==#####################.................==##################### Mill Street
WB ........................==##############........................==############## 0 ft






EB #################..............==########################..............==####### Quarry Road
WB #########################.............==#########################.............== 1300 ft




EB ...............==#######################...............==####################### Tanner Lane
WB ...............==#######################...............==####################### 2250 ft

CONTROLLER 1: Mill Street
Cycle 80 s, offset 0 s. Phase 2 turns green at second 0 of the master cycle.

Ring  Phase  Movement                     Start  Green  Yellow  Red  Split  Walk  Flashing
1     2      EB through, south crosswalk      0     34       4    2     40    23        11
1     1      WB left arrow, lagging          40      7       4    3     14
1     4      SB through, west crosswalk      54     21       3    2     26     7        14
1            total                                                      80
2     6      WB through, north crosswalk      0     48       4    2     54    37        11
2     8      east crosswalk only             54     21       3    2     26     7        14
2            total                                                      80

Approach          Vehicles/h  Load  Delay (s)
EB through lanes         900  0.59       19.3
SB through lanes         210  0.44       27.7
WB through lanes         620  0.29        8.1
WB left lanes             83  0.55       49.6

CONTROLLER 2: Quarry Road (kept)
Cycle 80 s, offset 33 s. Phase 2 turns green at second 33 of the master cycle.

Ring  Phase  Movement                     Start  Green  Yellow  Red  Split  Walk  Flashing
1     2      EB through, south crosswalk      0     28       5    2     35    12        16
1     1      WB left arrow, lagging          35      7       4    3     14
1     4      SB through, west crosswalk      49     24       5    2     31     9        15
1            total                                                      80
2     5      EB left arrow, leading           0      9       4    3     16
2     6      WB through, north crosswalk     16     27       4    2     33     9        18
2     8      NB through, east crosswalk      49     24       5    2     31     9        15
2            total                                                      80

Approach          Vehicles/h  Load  Delay (s)
EB through lanes         880  0.70       25.7
EB left lanes            121  0.63       49.3
SB through lanes         610  0.56       25.8
WB through lanes         640  0.53       23.0
WB left lanes             91  0.61       53.2
NB through lanes         560  0.52       25.0

CONTROLLER 3: Tanner Lane (kept)
Cycle 80 s, offset 0 s. Phase 2 turns green at second 0 of the master cycle.

Ring  Phase  Movement                     Start  Green  Yellow  Red  Split  Walk  Flashing
1     2      EB through, south crosswalk      0     30       4    1     35    21         9
1     4      west crosswalk only             35     40       3    2     45    26        14
1            total                                                      80
2     6      WB through, north crosswalk      0     30       4    1     35    21         9
2     8      NB through, east crosswalk      35     40       3    2     45    26        14
2            total                                                      80

Approach          Vehicles/h  Load  Delay (s)
EB through lanes         860  0.64       22.9
WB through lanes         660  0.49       20.4
NB through lanes         170  0.19       11.5
