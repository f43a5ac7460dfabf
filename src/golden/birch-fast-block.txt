Birch Avenue

Cycle            64 s
Band eastbound   26 s (41%)
Band westbound   26 s (41%)
Estimated delay  10.8 vehicle-hours an hour

No approach is overloaded.

CYCLES COMPARED
          Cycle  Delay  Excess     EB band     WB band
shortest     55   12.0       0  22 s (40%)  21 s (38%)
             60   11.2       0  24 s (40%)  24 s (40%)
chosen       64   10.8       0  26 s (41%)  26 s (41%)
baseline     65   10.7       0  27 s (42%)  26 s (40%)

TIME AND DISTANCE
Each column is 2 s.  . green  = yellow  # red  \ EB band  / WB band  X both

s  0         20        40        60        80        100       120
   |         |         |         |         |         |         |
EB ...\\\\\\\\\\\\\==##############...\\\\\\\\\\\\\==############## Mill Street
WB /////////////...==##############/////////////...==############## 0 ft
   /////XXXXXX\\\\\\\            ///////XXXXXX\\\\\\\            //
   ///////XX\\\\\\\\\\\        ///////////XX\\\\\\\\\\\        ////
   ///////  \\\\\\\\\\\\\    /////////////  \\\\\\\\\\\\\    //////
   ////        \\\\\\\\\\\XX///////////        \\\\\\\\\\\XX///////
   //            \\\\\\\XXXXXX///////            \\\\\\\XXXXXX/////
EB ==##############\\\\\\\\\\\\\...==##############\\\\\\\\\\\\\... Quarry Road
WB ==##############.../////////////==##############...///////////// 1600 ft

CONTROLLER 1: Mill Street
Cycle 64 s, offset 0 s. Phase 2 turns green at second 0 of the master cycle.

Ring  Phase  Movement                     Start  Green  Yellow  Red  Split  Walk  Flashing
1     2      EB through, south crosswalk      0     31       5    2     38    19        12
1     4      SB through, west crosswalk      38     21       3    2     26     7        14
1            total                                                      64
2     6      WB through, north crosswalk      0     31       5    2     38    19        12
2     8      east crosswalk only             38     21       3    2     26     7        14
2            total                                                      64

Approach          Vehicles/h  Load  Delay (s)
EB through lanes         800  0.46       11.8
SB through lanes         200  0.34       17.8
WB through lanes         600  0.34       10.8

CONTROLLER 2: Quarry Road
Cycle 64 s, offset 32 s. Phase 2 turns green at second 32 of the master cycle.

Ring  Phase  Movement                     Start  Green  Yellow  Red  Split  Walk  Flashing
1     2      EB through, south crosswalk      0     31       5    2     38    19        12
1     4      SB through, west crosswalk      38     21       3    2     26     7        14
1            total                                                      64
2     6      WB through, north crosswalk      0     31       5    2     38    19        12
2     8      east crosswalk only             38     21       3    2     26     7        14
2            total                                                      64

Approach          Vehicles/h  Load  Delay (s)
EB through lanes         800  0.46       11.8
SB through lanes         200  0.34       17.8
WB through lanes         600  0.34       10.8
