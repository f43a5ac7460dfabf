Oak Avenue

Cycle            120 s
Band westbound   none
Band eastbound   19 s (16%)
Estimated delay  25.3 vehicle-hours an hour

No approach is overloaded.

CYCLES COMPARED
                            Cycle  Delay  Excess  WB band     EB band
shortest, baseline, chosen    120   25.3       0     none  19 s (16%)

TIME AND DISTANCE
Each column is 3 s.  . green  = yellow  # red  \ WB band  / EB band  X both

s  0         30        60        90        120       150       180       210
   |         |         |         |         |         |         |         |
WB ...........=############################...........=############################ Mill Street
EB ####///////=################################///////=############################ 0 ft
      //////                                  //////
    ///////                                 ///////
   //////                                  //////
   /////                                 ///////                                 //
   ///                                  //////                                  ///
WB ..=############################...........=############################......... Quarry Road
EB //=################################///////=################################///// 1400 ft

CONTROLLER 1: Mill Street
Cycle 120 s, offset 0 s. Phase 2 turns green at second 0 of the master cycle.

Ring  Phase  Movement                     Start  Green  Yellow  Red  Split  Walk  Flashing
1     2      WB through, north crosswalk      0     31       4    2     37    20        11
1     4      NB through, east crosswalk      37     77       3    3     83    59        18
1            total                                                     120
2     5      WB left arrow, leading           0      5       4    3     12
2     6      EB through, south crosswalk     12     19       4    2     25     8        11
2     8      west crosswalk only             37     77       3    3     83    59        18
2            total                                                     120

Approach          Vehicles/h  Load  Delay (s)
WB through lanes         100  0.11       34.2
WB left lanes             20  0.28       65.5
NB through lanes         900  0.78       20.8
EB through lanes         400  0.70       55.1

CONTROLLER 2: Quarry Road
Cycle 120 s, offset 93 s. Phase 2 turns green at second 93 of the master cycle.

Ring  Phase  Movement                     Start  Green  Yellow  Red  Split  Walk  Flashing
1     2      WB through, north crosswalk      0     31       4    2     37    20        11
1     4      NB through, east crosswalk      37     77       3    3     83    59        18
1            total                                                     120
2     5      WB left arrow, leading           0      5       4    3     12
2     6      EB through, south crosswalk     12     19       4    2     25     8        11
2     8      west crosswalk only             37     77       3    3     83    59        18
2            total                                                     120

Approach          Vehicles/h  Load  Delay (s)
WB through lanes         100  0.11       34.2
WB left lanes             20  0.28       65.5
NB through lanes         900  0.78       20.8
EB through lanes         400  0.70       55.1
