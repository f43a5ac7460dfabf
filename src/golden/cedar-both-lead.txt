Cedar Avenue

Cycle            84 s
Band eastbound   23 s (27%)
Band westbound   23 s (27%)
Estimated delay  35.4 vehicle-hours an hour

No approach is overloaded.

CYCLES COMPARED
                            Cycle  Delay  Excess     EB band     WB band
shortest, baseline, chosen     84   35.4       0  23 s (27%)  23 s (27%)

TIME AND DISTANCE
Each column is 2 s.  . green  = yellow  # red  \ EB band  / WB band  X both

s  0         20        40        60        80        100       120       140       160
   |         |         |         |         |         |         |         |         |
EB #######........\\\\\\\\\\\==#####################........\\\\\\\\\\\==############## Mill Street
WB ...////////////...........==##############...////////////...........==############## 0 ft
     ///////////   \\\\\\\\\\\\                ///////////   \\\\\\\\\\\\
   ///////////       \\\\\\\\\\\\            ///////////       \\\\\\\\\\\\
   //////////          \\\\\\\\\\\         ////////////          \\\\\\\\\\\         //
   ////////              \\\\\\\\\\\     ////////////              \\\\\\\\\\\     ////
   //////                 \\\\\\\\\\\\  ///////////                 \\\\\\\\\\\\  /////
   ////                     \\\\\\\\\\XX/////////                     \\\\\\\\\\XX/////
EB ..==#######################\\\\\\\\\\\\.....==#######################\\\\\\\\\\\\... Quarry Road
WB //==#########################....///////////==#########################....///////// 1300 ft
   /                            \\XXXXXXXXX///                            \\XXXXXXXXX//
                                //XXXXXXXXXX\                             //XXXXXXXXXX\
   \\                         //////XXXXXX\\\\\                         //////XXXXXX\\\
   \\\\                     //////////XX\\\\\\\\\                     //////////XX\\\\\
EB \\\\\\==###############..............\\\\\\\\\\\==###############..............\\\\\ Tanner Lane
WB ......==###############////////////.............==###############////////////....... 2250 ft

CONTROLLER 1: Mill Street
Cycle 84 s, offset 0 s. Phase 2 turns green at second 14 of the master cycle.

Ring  Phase  Movement                     Start  Green  Yellow  Red  Split  Walk  Flashing
1     1      WB left arrow, leading           0      7       4    3     14
1     2      EB through, south crosswalk     14     38       4    2     44    27        11
1     4      SB through, west crosswalk      58     21       3    2     26     7        14
1            total                                                      84
2     6      WB through, north crosswalk      0     52       4    2     58    41        11
2     8      east crosswalk only             58     21       3    2     26     7        14
2            total                                                      84

Approach                 Vehicles/h  Load  Delay (s)
EB through lanes                900  0.55       18.2
EB left lanes, yielding          43  0.16       14.8
SB through lanes                210  0.47       30.2
WB through lanes                620  0.28        7.7
WB left lanes                    83  0.58       54.2

CONTROLLER 2: Quarry Road
Cycle 84 s, offset 40 s. Phase 2 turns green at second 54 of the master cycle.

Ring  Phase  Movement                     Start  Green  Yellow  Red  Split  Walk  Flashing
1     1      WB left arrow, leading           0      7       4    3     14
1     2      EB through, south crosswalk     14     34       4    2     40    18        16
1     4      SB through, west crosswalk      54     24       4    2     30    10        14
1            total                                                      84
2     5      EB left arrow, leading           0     10       4    3     17
2     6      WB through, north crosswalk     17     31       4    2     37    15        16
2     8      NB through, east crosswalk      54     24       4    2     30    10        14
2            total                                                      84

Approach          Vehicles/h  Load  Delay (s)
EB through lanes         880  0.60       21.6
EB left lanes            121  0.59       47.7
SB through lanes         610  0.59       28.3
WB through lanes         640  0.48       21.6
WB left lanes             91  0.64       58.7
NB through lanes         560  0.54       27.5

CONTROLLER 3: Tanner Lane
Cycle 84 s, offset 46 s. Phase 2 turns green at second 46 of the master cycle.

Ring  Phase  Movement                     Start  Green  Yellow  Red  Split  Walk  Flashing
1     2      EB through, south crosswalk      0     50       4    1     55    41         9
1     4      west crosswalk only             55     24       3    2     29    10        14
1            total                                                      84
2     6      WB through, north crosswalk      0     50       4    1     55    41         9
2     8      NB through, east crosswalk      55     24       3    2     29    10        14
2            total                                                      84

Approach          Vehicles/h  Load  Delay (s)
EB through lanes         860  0.40        9.6
WB through lanes         660  0.31        8.8
NB through lanes         170  0.33       25.4
