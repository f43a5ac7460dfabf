Cedar Avenue

Cycle            80 s
Band eastbound   1 s (1%)
Band westbound   24 s (30%)
Estimated delay  36.5 vehicle-hours an hour

No approach is overloaded.

BEFORE AND AFTER
Intersection  Cycle before  Delay before  Delay after  Excess before  Excess after
Mill Street             80          10.2         10.2              0             0
Quarry Road             80          21.6         20.7              0             0
Tanner Lane             80           5.6          5.6              0             0

The present timing has no shortfall.

CYCLES COMPARED
                            Cycle  Delay  Excess   EB band     WB band
present                        80   37.4       0  1 s (1%)   9 s (11%)
shortest, baseline, chosen     80   36.5       0  1 s (1%)  24 s (30%)

TIME AND DISTANCE
Each column is 2 s.  . green  = yellow  # red  \ EB band  / WB band  X both

s  0         20        40        60        80        100       120       140
   |         |         |         |         |         |         |         |
EB ##############\..............==#######################\..............==######### Mill Street
WB ######////////////...........==###############////////////...........==######### 0 ft
        //////////X/                            //////////X/
      ////////////  \                         ////////////  \
    ////////////      \                     ////////////      \
   ///////////          \                 ////////////          \                 /
   //////////            \               ////////////            \               //
   ////////                \           ////////////                \           ////
EB =######################...\............==######################...\............= Quarry Road
WB //////==#######################...////////////==#######################...////// 1300 ft
   ////                        \   ////////////                        \   ////////
   //                            X///////////                            X/////////
                               ////X///////                            ////X///////
                             ////////X///                            ////////X///
EB ##############......................==################......................==## Tanner Lane
WB ##############..........////////////==################..........////////////==## 2250 ft

CONTROLLER 1: Mill Street (kept)
Cycle 80 s, offset 12 s. Phase 2 turns green at second 27 of the master cycle.

Ring  Phase  Movement                     Start  Green  Yellow  Red  Split  Walk  Flashing
1     1      WB left arrow, leading           0      8       4    3     15
1     2      EB through, south crosswalk     15     30       4    2     36    19        11
1     4      SB through, west crosswalk      51     24       3    2     29    10        14
1            total                                                      80
2     6      WB through, north crosswalk      0     45       4    2     51    34        11
2     8      east crosswalk only             51     24       3    2     29    10        14
2            total                                                      80

Approach                 Vehicles/h  Load  Delay (s)
EB through lanes                900  0.67       23.5
EB left lanes, yielding          43  0.19       18.7
SB through lanes                210  0.39       24.3
WB through lanes                620  0.31        9.6
WB left lanes                    83  0.48       43.8

CONTROLLER 2: Quarry Road
Cycle 80 s, offset 45 s. Phase 2 turns green at second 45 of the master cycle.

Ring  Phase  Movement                     Start  Green  Yellow  Red  Split  Walk  Flashing
1     2      EB through, south crosswalk      0     32       4    2     38    16        16
1     1      WB left arrow, lagging          38      7       4    3     14
1     4      SB through, west crosswalk      52     22       4    2     28     8        14
1            total                                                      80
2     5      EB left arrow, leading           0     10       4    3     17
2     6      WB through, north crosswalk     17     29       4    2     35    13        16
2     8      NB through, east crosswalk      52     22       4    2     28     8        14
2            total                                                      80

Approach          Vehicles/h  Load  Delay (s)
EB through lanes         880  0.61       21.0
EB left lanes            121  0.56       43.7
SB through lanes         610  0.62       28.2
WB through lanes         640  0.49       21.1
WB left lanes             91  0.61       53.2
NB through lanes         560  0.57       27.3

CONTROLLER 3: Tanner Lane (kept)
Cycle 80 s, offset 28 s. Phase 2 turns green at second 28 of the master cycle.

Ring  Phase  Movement                     Start  Green  Yellow  Red  Split  Walk  Flashing
1     2      EB through, south crosswalk      0     44       4    1     49    35         9
1     4      west crosswalk only             49     26       3    2     31    12        14
1            total                                                      80
2     6      WB through, north crosswalk      0     44       4    1     49    35         9
2     8      NB through, east crosswalk      49     26       3    2     31    12        14
2            total                                                      80

Approach          Vehicles/h  Load  Delay (s)
EB through lanes         860  0.43       11.3
WB through lanes         660  0.33       10.4
NB through lanes         170  0.29       21.4
