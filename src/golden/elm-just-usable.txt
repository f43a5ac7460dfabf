Elm Avenue

Cycle            104 s
Band eastbound   5 s (5%)
Band westbound   5 s (5%)
Estimated delay  21.2 vehicle-hours an hour

No approach is overloaded.

CYCLES COMPARED
                    Cycle  Delay  Excess     EB band   WB band
shortest, baseline    100   20.8       0  22 s (22%)      none
chosen                104   21.2       0    5 s (5%)  5 s (5%)

TIME AND DISTANCE
Each column is 3 s.  . green  = yellow  # red  \ EB band  / WB band  X both

s  0         30        60        90        120       150       180
   |         |         |         |         |         |         |
EB \\......=##########################\\......=########################## Mill Street
WB ......//=##########################......//=########################## 0 ft
    \\  //                             \\  //
     \\//                               \\//
      XX                                 XX
     //\\                               //\\
    //  \\                             //  \\
EB ......\\=##########################......\\=########################## Quarry Road
WB //......=##########################//......=########################## 900 ft

CONTROLLER 1: Mill Street
Cycle 104 s, offset 0 s. Phase 2 turns green at second 0 of the master cycle.

Ring  Phase  Movement                     Start  Green  Yellow  Red  Split  Walk  Flashing
1     2      EB through, south crosswalk      0     23       4    2     29    12        11
1     4      west crosswalk only             29     69       3    3     75    51        18
1            total                                                     104
2     6      WB through, north crosswalk      0     23       4    2     29    12        11
2     8      NB through, east crosswalk      29     69       3    3     75    51        18
2            total                                                     104

Approach          Vehicles/h  Load  Delay (s)
EB through lanes         500  0.63       40.4
WB through lanes         100  0.13       32.8
NB through lanes         900  0.75       16.3

CONTROLLER 2: Quarry Road
Cycle 104 s, offset 0 s. Phase 2 turns green at second 0 of the master cycle.

Ring  Phase  Movement                     Start  Green  Yellow  Red  Split  Walk  Flashing
1     2      EB through, south crosswalk      0     23       4    2     29    12        11
1     4      west crosswalk only             29     69       3    3     75    51        18
1            total                                                     104
2     6      WB through, north crosswalk      0     23       4    2     29    12        11
2     8      NB through, east crosswalk      29     69       3    3     75    51        18
2            total                                                     104

Approach          Vehicles/h  Load  Delay (s)
EB through lanes         500  0.63       40.4
WB through lanes         100  0.13       32.8
NB through lanes         900  0.75       16.3
