Rowan Avenue

Cycle            86 s
Band southbound  22 s (26%)
Band northbound  22 s (26%)
Estimated delay  19.1 vehicle-hours an hour

No approach is overloaded.

CYCLES COMPARED
                  Cycle  Delay  Excess     SB band     NB band
shortest             62   21.5       0  17 s (27%)  17 s (27%)
                     70   20.0       0  17 s (24%)  17 s (24%)
                     80   19.2       0  17 s (21%)  17 s (21%)
baseline, chosen     86   19.1       0  22 s (26%)  22 s (26%)
                     90   19.1       0  26 s (29%)  26 s (29%)

TIME AND DISTANCE
Each column is 2 s.  . green  = yellow  # red  \ SB band  / NB band  X both

s  0         20        40        60        80        100       120       140       160
   |         |         |         |         |         |         |         |         |
SB ......\\\\\\\\\\\.......===################......\\\\\\\\\\\.......===################ Dock Road
NB .......///////////......===################.......///////////......===################ 0 m
        ////XXXXXXX\\\\                            ////XXXXXXX\\\\
     /////////XX\\\\\\\\\                       /////////XX\\\\\\\\\
   ///////////   \\\\\\\\\\\                  ///////////   \\\\\\\\\\\
   ////////        \\\\\\\\\\\             ///////////        \\\\\\\\\\\             ///
   //////             \\\\\\\\\\\        ///////////             \\\\\\\\\\\        /////
SB ...==################\\\\\\\\\\\..............==################\\\\\\\\\\\........... Dock road
NB ///==################..............///////////==################..............//////// 410 m
   /                      \\\\\\\\\\X//////////                      \\\\\\\\\\X/////////
                            \\\\\\XXXXX//////                          \\\\\\XXXXX//////
                               \XXXXXXXXXX/                               \XXXXXXXXXX/
                              ///XXXXXXXX\\\                             ///XXXXXXXX\\\
                            ///////XXXX\\\\\\\                         ///////XXXX\\\\\\\
SB \\==##################............\\\\\\\\\\\==##################............\\\\\\\\\ School Lane
NB ..==##################///////////............==##################///////////.......... 775.5 m

CONTROLLER 1: Dock Road
Cycle 86 s, offset 0 s. Phase 2 turns green at second 0 of the master cycle.

Ring  Phase  Movement                     Start  Green  Yellow  Red  Split  Walk  Flashing
1     2      SB through, west crosswalk       0     48       5    2     55    37        11
1     4      north crosswalk only            55     23       5    3     31     7        16
1            total                                                      86
2     6      NB through, east crosswalk       0     48       5    2     55    37        11
2     8      EB through, south crosswalk     55     23       5    3     31     7        16
2            total                                                      86

Approach                 Vehicles/h  Load  Delay (s)
SB through lanes                773  0.39       11.3
SB left lanes, yielding          47  0.09        9.2
NB through lanes                571  0.29       10.4
EB through lanes                250  0.59       33.3

CONTROLLER 2: Dock road
Cycle 86 s, offset 42 s. Phase 2 turns green at second 42 of the master cycle.

Ring  Phase  Movement                     Start  Green  Yellow  Red  Split  Walk  Flashing
1     2      SB through, west crosswalk       0     50       4    3     57    39        11
1     4      north crosswalk only            57     23       3    3     29     7        16
1            total                                                      86
2     6      NB through, east crosswalk       0     50       4    3     57    39        11
2     8      EB through, south crosswalk     57     23       3    3     29     7        16
2            total                                                      86

Approach                 Vehicles/h  Load  Delay (s)
SB through lanes                773  0.37       10.2
SB left lanes, yielding          47  0.09        8.3
NB through lanes                571  0.28        9.3
EB through lanes                250  0.59       33.3

CONTROLLER 3: School Lane
Cycle 86 s, offset 44 s. Phase 2 turns green at second 44 of the master cycle.

Ring  Phase  Movement                     Start  Green  Yellow  Red  Split  Walk  Flashing
1     2      SB through, west crosswalk       0     46       4    2     52    33        13
1     4      north crosswalk only            52     28       3    3     34     9        19
1            total                                                      86
2     6      NB through, east crosswalk       0     46       4    2     52    33        13
2     8      EB through, south crosswalk     52     28       3    3     34     9        19
2            total                                                      86

Approach                 Vehicles/h  Load  Delay (s)
SB through lanes                773  0.41       12.5
SB left lanes, yielding          47  0.10       10.2
NB through lanes                571  0.30       11.5
EB through lanes                250  0.48       26.4
