Birch Avenue

Cycle            60 s
Band eastbound   15 s (25%)
Band westbound   15 s (25%)
Estimated delay  10.7 vehicle-hours an hour

No approach is overloaded.

CYCLES COMPARED
                            Cycle  Delay  Excess     EB band     WB band
shortest, baseline, chosen     60   10.7       0  15 s (25%)  15 s (25%)

TIME AND DISTANCE
Each column is 2 s.  . green  = yellow  # red  \ EB band  / WB band  X both

s  0         20        40        60        80        100
   |         |         |         |         |         |
EB .......\\\\\\\===#############.......\\\\\\\===############# Mill Street
WB ////////......===#############////////......===############# 0 ft
   /////// \\\\\\\              //////// \\\\\\\              /
   /////    \\\\\\\\           ///////    \\\\\\\\           //
   ////       \\\\\\\        ////////       \\\\\\\        ////
   //          \\\\\\\\     ///////          \\\\\\\\     /////
   /             \\\\\\\  ////////             \\\\\\\  ///////
EB ==#############\\\\\\\\......===#############\\\\\\\\......= Quarry Road
WB ==#############.......///////===#############.......///////= 1100 ft

CONTROLLER 1: Mill Street
Cycle 60 s, offset 0 s. Phase 2 turns green at second 0 of the master cycle.

Ring  Phase  Movement                     Start  Green  Yellow  Red  Split  Walk  Flashing
1     2      EB through, south crosswalk      0     28       5    1     34    16        12
1     4      SB through, west crosswalk      34     21       3    2     26     7        14
1            total                                                      60
2     6      WB through, north crosswalk      0     28       5    1     34    16        12
2     8      east crosswalk only             34     21       3    2     26     7        14
2            total                                                      60

Approach          Vehicles/h  Load  Delay (s)
EB through lanes         800  0.48       11.9
SB through lanes         200  0.32       15.6
WB through lanes         600  0.36       10.8

CONTROLLER 2: Quarry Road
Cycle 60 s, offset 30 s. Phase 2 turns green at second 30 of the master cycle.

Ring  Phase  Movement                     Start  Green  Yellow  Red  Split  Walk  Flashing
1     2      EB through, south crosswalk      0     28       5    1     34    16        12
1     4      SB through, west crosswalk      34     21       3    2     26     7        14
1            total                                                      60
2     6      WB through, north crosswalk      0     28       5    1     34    16        12
2     8      east crosswalk only             34     21       3    2     26     7        14
2            total                                                      60

Approach          Vehicles/h  Load  Delay (s)
EB through lanes         800  0.48       11.9
SB through lanes         200  0.32       15.6
WB through lanes         600  0.36       10.8
