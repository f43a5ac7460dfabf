Cedar Avenue

Cycle            80 s
Band eastbound   27 s (34%)
Band westbound   27 s (34%)
Estimated delay  35.1 vehicle-hours an hour

No approach is overloaded.

BEFORE AND AFTER
Intersection  Cycle before  Delay before  Delay after  Excess before  Excess after
Mill Street             80          10.2          9.2              0             0
Quarry Road             80          21.6         20.7              0             0
Tanner Lane             60           6.3          5.2              0             0

The present timing has no shortfall.

CYCLES COMPARED
                            Cycle  Delay  Excess     EB band     WB band
present                     mixed   38.1       0        none        none
shortest, baseline, chosen     80   35.1       0  27 s (34%)  27 s (34%)

TIME AND DISTANCE
Each column is 2 s.  . green  = yellow  # red  \ EB band  / WB band  X both

s  0         20        40        60        80        100       120       140
   |         |         |         |         |         |         |         |
EB #######...\\\\\\\\\\\\\.==#####################...\\\\\\\\\\\\\.==############## Mill Street
WB ....//////////////......==##############....//////////////......==############## 0 ft
      ////////XXXXX\\\\\\\\\                  ////////XXXXX\\\\\\\\\
    ////////////X\\\\\\\\\\\\\              ////////////X\\\\\\\\\\\\\
   /////////////  \\\\\\\\\\\\\           //////////////  \\\\\\\\\\\\\           /
   ///////////      \\\\\\\\\\\\\       //////////////      \\\\\\\\\\\\\       ///
   /////////         \\\\\\\\\\\\\\    /////////////         \\\\\\\\\\\\\\    ////
   ///////             \\\\\\\\\\\\\\/////////////             \\\\\\\\\\\\\\//////
EB ######################\\\\\\\\\\\\\\..==######################\\\\\\\\\\\\\\..== Quarry Road
WB /////==########################./////////////==########################.//////// 1300 ft
   ////                    \\\\\\XXXXXXX///////                    \\\\\\XXXXXXX///
   //                        \\XXXXXXXXXXX///                        \\XXXXXXXXXXX/
   \                         //XXXXXXXXXXXX\                         //XXXXXXXXXXXX
   \\\                     //////XXXXXXXX\\\\\                     //////XXXXXXXX\\
EB \\\\\==###############..........\\\\\\\\\\\\\==###############..........\\\\\\\\ Tanner Lane
WB .....==###############//////////////.........==###############//////////////.... 2250 ft

CONTROLLER 1: Mill Street
Cycle 80 s, offset 0 s. Phase 2 turns green at second 14 of the master cycle.

Ring  Phase  Movement                     Start  Green  Yellow  Red  Split  Walk  Flashing
1     1      WB left arrow, leading           0      7       4    3     14
1     2      EB through, south crosswalk     14     34       4    2     40    23        11
1     4      SB through, west crosswalk      54     21       3    2     26     7        14
1            total                                                      80
2     6      WB through, north crosswalk      0     48       4    2     54    37        11
2     8      east crosswalk only             54     21       3    2     26     7        14
2            total                                                      80

Approach                 Vehicles/h  Load  Delay (s)
EB through lanes                900  0.59       19.3
EB left lanes, yielding          43  0.17       15.7
SB through lanes                210  0.44       27.7
WB through lanes                620  0.29        8.1
WB left lanes                    83  0.55       49.6

CONTROLLER 2: Quarry Road
Cycle 80 s, offset 44 s. Phase 2 turns green at second 44 of the master cycle.

Ring  Phase  Movement                     Start  Green  Yellow  Red  Split  Walk  Flashing
1     2      EB through, south crosswalk      0     32       4    2     38    16        16
1     1      WB left arrow, lagging          38      7       4    3     14
1     4      SB through, west crosswalk      52     22       4    2     28     8        14
1            total                                                      80
2     5      EB left arrow, leading           0     10       4    3     17
2     6      WB through, north crosswalk     17     29       4    2     35    13        16
2     8      NB through, east crosswalk      52     22       4    2     28     8        14
2            total                                                      80

Approach          Vehicles/h  Load  Delay (s)
EB through lanes         880  0.61       21.0
EB left lanes            121  0.56       43.7
SB through lanes         610  0.62       28.2
WB through lanes         640  0.49       21.1
WB left lanes             91  0.61       53.2
NB through lanes         560  0.57       27.3

CONTROLLER 3: Tanner Lane
Cycle 80 s, offset 44 s. Phase 2 turns green at second 44 of the master cycle.

Ring  Phase  Movement                     Start  Green  Yellow  Red  Split  Walk  Flashing
1     2      EB through, south crosswalk      0     46       4    1     51    37         9
1     4      west crosswalk only             51     24       3    2     29    10        14
1            total                                                      80
2     6      WB through, north crosswalk      0     46       4    1     51    37         9
2     8      NB through, east crosswalk      51     24       3    2     29    10        14
2            total                                                      80

Approach          Vehicles/h  Load  Delay (s)
EB through lanes         860  0.42       10.1
WB through lanes         660  0.32        9.3
NB through lanes         170  0.31       23.2
