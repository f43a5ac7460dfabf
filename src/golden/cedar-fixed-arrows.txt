Cedar Avenue

Cycle            89 s
Band eastbound   34 s (38%)
Band westbound   34 s (38%)
Estimated delay  35.8 vehicle-hours an hour

No approach is overloaded.

CYCLES COMPARED
          Cycle  Delay  Excess     EB band     WB band
shortest     68   38.5       0  23 s (34%)  23 s (34%)
             70   35.0       0  24 s (34%)  23 s (33%)
baseline     74   34.6       0  28 s (38%)  25 s (34%)
             80   34.9       0  32 s (40%)  29 s (36%)
chosen       89   35.8       0  34 s (38%)  34 s (38%)
             90   35.9       0  34 s (38%)  33 s (37%)
            100   37.3       0  34 s (34%)  33 s (33%)

TIME AND DISTANCE
Each column is 2 s.  . green  = yellow  # red  \ EB band  / WB band  X both

s  0         20        40        60        80        100       120       140       160
   |         |         |         |         |         |         |         |         |
EB .....\\\\\\\\\\\\\\\\\==#####################....\\\\\\\\\\\\\\\\\==##################### Mill Street
WB /////////////////............==##############/////////////////...........==############## 0 ft
   ////////XXXXXX\\\\\\\\\\\                 //////////XXXXXXX\\\\\\\\\\                 ///
   ///////////\\\\\\\\\\\\\\\\\          ///////////////// \\\\\\\\\\\\\\\\\          //////
   ////////      \\\\\\\\\\\\\\\\\    /////////////////       \\\\\\\\\\\\\\\\\    /////////
   ////              \\\\\\\\\\\\\\XXX//////////////             \\\\\\\\\\\\\\XXX//////////
   /                    \\\\\\\\XXXXXXXXX////////                   \\\\\\\\XXXXXXXXX///////
EB ########################\\\\\\\\\\\\\\\\\.==########################.\\\\\\\\\\\\\\\\\.== Quarry Road
WB #########################/////////////////==##########################/////////////////== 2000 ft
                          ////XXXXXXXXXXXXX\\\\                       ////XXXXXXXXXXXXX\\\\
   \\                  //////////XXXXXXX\\\\\\\\\\                 //////////XXXXXXX\\\\\\\\
   \\\\\            ////////////////X\\\\\\\\\\\\\\\\           ////////////////X\\\\\\\\\\\
   \\\\\\\\      /////////////////     \\\\\\\\\\\\\\\\\     /////////////////     \\\\\\\\\
   \\\\\\\\\\\/////////////////           \\\\\\\\\\\\\\\\X////////////////           \\\\\\
EB \\\\\\\\\\\\\\...........==###############\\\\\\\\\\\\\\\\\..........==###############\\\ Tanner Lane
WB ......../////////////////==###############........../////////////////==###############... 3800 ft

CONTROLLER 1: Mill Street
Cycle 89 s, offset 0 s. Phase 2 turns green at second 0 of the master cycle.

Ring  Phase  Movement                     Start  Green  Yellow  Red  Split  Walk  Flashing
1     2      EB through, south crosswalk      0     43       4    2     49    32        11
1     1      WB left arrow, lagging          49      7       4    3     14
1     4      SB through, west crosswalk      63     21       3    2     26     7        14
1            total                                                      89
2     6      WB through, north crosswalk      0     57       4    2     63    46        11
2     8      east crosswalk only             63     21       3    2     26     7        14
2            total                                                      89

Approach          Vehicles/h  Load  Delay (s)
EB through lanes         900  0.52       17.0
SB through lanes         210  0.49       33.5
WB through lanes         620  0.27        7.2
WB left lanes             83  0.62       60.5

CONTROLLER 2: Quarry Road
Cycle 89 s, offset 32 s. Phase 2 turns green at second 47 of the master cycle.

Ring  Phase  Movement                     Start  Green  Yellow  Red  Split  Walk  Flashing
1     1      WB left arrow, leading           0      8       4    3     15
1     2      EB through, south crosswalk     15     37       4    2     43    21        16
1     4      SB through, west crosswalk      58     25       4    2     31    11        14
1            total                                                      89
2     5      EB left arrow, leading           0     11       4    3     18
2     6      WB through, north crosswalk     18     34       4    2     40    18        16
2     8      NB through, east crosswalk      58     25       4    2     31    11        14
2            total                                                      89

Approach          Vehicles/h  Load  Delay (s)
EB through lanes         880  0.59       21.8
EB left lanes            121  0.57       47.9
SB through lanes         610  0.60       30.4
WB through lanes         640  0.47       21.8
WB left lanes             91  0.59       55.4
NB through lanes         560  0.55       29.5

CONTROLLER 3: Tanner Lane
Cycle 89 s, offset 83 s. Phase 2 turns green at second 83 of the master cycle.

Ring  Phase  Movement                     Start  Green  Yellow  Red  Split  Walk  Flashing
1     2      EB through, south crosswalk      0     55       4    1     60    46         9
1     4      west crosswalk only             60     24       3    2     29    10        14
1            total                                                      89
2     6      WB through, north crosswalk      0     55       4    1     60    46         9
2     8      NB through, east crosswalk      60     24       3    2     29    10        14
2            total                                                      89

Approach          Vehicles/h  Load  Delay (s)
EB through lanes         860  0.39        9.0
WB through lanes         660  0.30        8.3
NB through lanes         170  0.35       28.2
