Rowan Avenue

Cycle            90 s
Band southbound  26 s (29%)
Band northbound  26 s (29%)
Estimated delay  19.1 vehicle-hours an hour

No approach is overloaded.

CYCLES COMPARED
          Cycle  Delay  Excess     SB band     NB band
shortest     62   21.5       0  17 s (27%)  17 s (27%)
             70   20.0       0  17 s (24%)  17 s (24%)
             80   19.2       0  17 s (21%)  17 s (21%)
baseline     86   19.1       0  22 s (26%)  22 s (26%)
chosen       90   19.1       0  26 s (29%)  26 s (29%)

TIME AND DISTANCE
Each column is 2 s.  . green  = yellow  # red  \ SB band  / NB band  X both

s  0         20        40        60        80        100       120       140       160
   |         |         |         |         |         |         |         |         |
SB .......\\\\\\\\\\\\\......===################.......\\\\\\\\\\\\\......===################ Dock Road
NB ....../////////////.......===################....../////////////.......===################ 0 m
       //////XXXXXXX\\\\\\                          //////XXXXXXX\\\\\\
    ///////////XX\\\\\\\\\\\                     ///////////XX\\\\\\\\\\\
   ////////////   \\\\\\\\\\\\\                /////////////   \\\\\\\\\\\\\                /
   /////////        \\\\\\\\\\\\\           /////////////        \\\\\\\\\\\\\           ////
   ///////             \\\\\\\\\\\\\      /////////////             \\\\\\\\\\\\\      //////
SB ....==################\\\\\\\\\\\\\..............==################\\\\\\\\\\\\\.......... Dock road
NB ////==################............../////////////==################..............///////// 410 m
   //                      \\\\\\\\\\XXX//////////                      \\\\\\\\\\XXX////////
                             \\\\\\XXXXXXX//////                          \\\\\\XXXXXXX//////
                                \XXXXXXXXXXXX/                               \XXXXXXXXXXXX/
                               ///XXXXXXXXXX\\\                             ///XXXXXXXXXX\\\
   \                         ///////XXXXXX\\\\\\\                         ///////XXXXXX\\\\\\
SB \\\==##################............\\\\\\\\\\\\\==##################............\\\\\\\\\\ School Lane
NB ...==##################/////////////............==##################/////////////......... 775.5 m

CONTROLLER 1: Dock Road
Cycle 90 s, offset 0 s. Phase 2 turns green at second 0 of the master cycle.

Ring  Phase  Movement                     Start  Green  Yellow  Red  Split  Walk  Flashing
1     2      SB through, west crosswalk       0     52       5    2     59    41        11
1     4      north crosswalk only            59     23       5    3     31     7        16
1            total                                                      90
2     6      NB through, east crosswalk       0     52       5    2     59    41        11
2     8      EB through, south crosswalk     59     23       5    3     31     7        16
2            total                                                      90

Approach                 Vehicles/h  Load  Delay (s)
SB through lanes                773  0.38       10.8
SB left lanes, yielding          47  0.09        8.8
NB through lanes                571  0.28        9.9
EB through lanes                250  0.61       36.5

CONTROLLER 2: Dock road
Cycle 90 s, offset 44 s. Phase 2 turns green at second 44 of the master cycle.

Ring  Phase  Movement                     Start  Green  Yellow  Red  Split  Walk  Flashing
1     2      SB through, west crosswalk       0     54       4    3     61    43        11
1     4      north crosswalk only            61     23       3    3     29     7        16
1            total                                                      90
2     6      NB through, east crosswalk       0     54       4    3     61    43        11
2     8      EB through, south crosswalk     61     23       3    3     29     7        16
2            total                                                      90

Approach                 Vehicles/h  Load  Delay (s)
SB through lanes                773  0.36        9.7
SB left lanes, yielding          47  0.09        7.9
NB through lanes                571  0.27        8.9
EB through lanes                250  0.61       36.5

CONTROLLER 3: School Lane
Cycle 90 s, offset 46 s. Phase 2 turns green at second 46 of the master cycle.

Ring  Phase  Movement                     Start  Green  Yellow  Red  Split  Walk  Flashing
1     2      SB through, west crosswalk       0     50       4    2     56    37        13
1     4      north crosswalk only            56     28       3    3     34     9        19
1            total                                                      90
2     6      NB through, east crosswalk       0     50       4    2     56    37        13
2     8      EB through, south crosswalk     56     28       3    3     34     9        19
2            total                                                      90

Approach                 Vehicles/h  Load  Delay (s)
SB through lanes                773  0.39       12.0
SB left lanes, yielding          47  0.09        9.8
NB through lanes                571  0.29       11.0
EB through lanes                250  0.50       29.0
