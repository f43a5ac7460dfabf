Cedar Avenue

Cycle            90 s
Band eastbound   26 s (29%)
Band westbound   26 s (29%)
Estimated delay  36.1 vehicle-hours an hour

No approach is overloaded.

CYCLES COMPARED
                            Cycle  Delay  Excess     EB band     WB band
shortest, baseline, chosen     90   36.1       0  26 s (29%)  26 s (29%)

TIME AND DISTANCE
Each column is 2 s.  . green  = yellow  # red  \ EB band  / WB band  X both

s  0         20        40        60        80        100       120       140       160
   |         |         |         |         |         |         |         |         |
EB ########........\\\\\\\\\\\\\==######################........\\\\\\\\\\\\\==############## Mill Street
WB /////////////................==##############/////////////................==############## 0 ft
   ////////////      \\\\\\\\\\\\\             /////////////      \\\\\\\\\\\\\             /
   //////////          \\\\\\\\\\\\\         /////////////          \\\\\\\\\\\\\         ///
   ////////             \\\\\\\\\\\\\      /////////////             \\\\\\\\\\\\\      /////
   //////                 \\\\\\\\\\\\\  /////////////                 \\\\\\\\\\\\\  ///////
   /////                    \\\\\\\\\\\\X////////////                    \\\\\\\\\\\\X///////
   ///                        \\\\\\\\XXXXX////////                        \\\\\\\\XXXXX/////
EB ..==#########################\\\\\\\\\\\\\.....==#########################\\\\\\\\\\\\\... Quarry Road
WB /==##########################..../////////////==##########################....//////////// 1300 ft
                                 \XXXXXXXXXXXX/                               \XXXXXXXXXXXX/
                                ///XXXXXXXXXX\\\                             ///XXXXXXXXXX\\\
   \\                         ///////XXXXXX\\\\\\\                         ///////XXXXXX\\\\\
   \\\\                     ///////////XX\\\\\\\\\\\                     ///////////XX\\\\\\\
EB \\\\\\==###############...............\\\\\\\\\\\\\==###############...............\\\\\\\ Tanner Lane
WB ......==###############/////////////...............==###############/////////////......... 2250 ft

CONTROLLER 1: Mill Street
Cycle 90 s, offset 0 s. Phase 2 turns green at second 15 of the master cycle.

Ring  Phase  Movement                     Start  Green  Yellow  Red  Split  Walk  Flashing
1     1      WB left arrow, leading           0      8       4    3     15
1     2      EB through, south crosswalk     15     43       4    2     49    32        11
1     4      SB through, west crosswalk      64     21       3    2     26     7        14
1            total                                                      90
2     6      WB through, north crosswalk      0     58       4    2     64    47        11
2     8      east crosswalk only             64     21       3    2     26     7        14
2            total                                                      90

Approach                 Vehicles/h  Load  Delay (s)
EB through lanes                900  0.52       17.5
EB left lanes, yielding          43  0.15       14.3
SB through lanes                210  0.50       34.2
WB through lanes                620  0.27        7.2
WB left lanes                    83  0.54       53.2

CONTROLLER 2: Quarry Road
Cycle 90 s, offset 57 s. Phase 2 turns green at second 57 of the master cycle.

Ring  Phase  Movement                     Start  Green  Yellow  Red  Split  Walk  Flashing
1     2      EB through, south crosswalk      0     37       4    2     43    21        16
1     1      WB left arrow, lagging          43      8       4    3     15
1     4      SB through, west crosswalk      58     26       4    2     32    12        14
1            total                                                      90
2     6      WB through, north crosswalk      0     34       4    2     40    18        16
2     5      EB left arrow, lagging          40     11       4    3     18
2     8      NB through, east crosswalk      58     26       4    2     32    12        14
2            total                                                      90

Approach          Vehicles/h  Load  Delay (s)
EB through lanes         880  0.59       22.4
EB left lanes            121  0.58       48.9
SB through lanes         610  0.59       29.8
WB through lanes         640  0.47       22.4
WB left lanes             91  0.60       56.6
NB through lanes         560  0.54       29.0

CONTROLLER 3: Tanner Lane
Cycle 90 s, offset 46 s. Phase 2 turns green at second 46 of the master cycle.

Ring  Phase  Movement                     Start  Green  Yellow  Red  Split  Walk  Flashing
1     2      EB through, south crosswalk      0     56       4    1     61    47         9
1     4      west crosswalk only             61     24       3    2     29    10        14
1            total                                                      90
2     6      WB through, north crosswalk      0     56       4    1     61    47         9
2     8      NB through, east crosswalk      61     24       3    2     29    10        14
2            total                                                      90

Approach          Vehicles/h  Load  Delay (s)
EB through lanes         860  0.38        8.9
WB through lanes         660  0.29        8.2
NB through lanes         170  0.35       28.8
