Canal Avenue

Cycle            70 s
Band northbound  19 s (27%)
Band southbound  19 s (27%)
Estimated delay  21.0 vehicle-hours an hour

No approach is overloaded.

CYCLES COMPARED
                  Cycle  Delay  Excess     NB band     SB band
shortest             60   22.9       0  13 s (22%)  12 s (20%)
baseline, chosen     70   21.0       0  19 s (27%)  19 s (27%)

TIME AND DISTANCE
Each column is 2 s.  . green  = yellow  # red  \ NB band  / SB band  X both

s  0         20        40        60        80        100       120
   |         |         |         |         |         |         |
NB .........\\\\\\\\\==###############.........\\\\\\\\\==############### Dock Road
SB //////////........==###############//////////........==############### 0 m
   ////////   \\\\\\\\\             //////////   \\\\\\\\\             //
   /////        \\\\\\\\\\        /////////        \\\\\\\\\\        ////
   ///            \\\\\\\\\\    /////////            \\\\\\\\\\    //////
NB .==###############\\\\\\\\\.........==###############\\\\\\\\\........ School Lane
SB /==###############........//////////==###############........///////// 150 m
                      \\\\\\XXX///////                   \\\\\\XXX///////
                       \\\\XXXXXX///                      \\\\XXXXXX///
                         XXXXXXXXX/                         XXXXXXXXX/
                        //XXXXXXX\\\                       //XXXXXXX\\\
NB .==###############.......\\\\\\\\\..==###############.......\\\\\\\\\. Ferry Street
SB .==###############.//////////.......==###############.//////////...... 310 m
                     ////////XX\\\\\\\                  ////////XX\\\\\\\
   \\               ///////// \\\\\\\\\\               ///////// \\\\\\\\
   \\\            //////////    \\\\\\\\\            //////////    \\\\\\
   \\\\\         /////////       \\\\\\\\\\         /////////       \\\\\
   \\\\\\      //////////          \\\\\\\\\      //////////          \\\
   \\\\\\\\   /////////             \\\\\\\\\\   /////////             \\
   \\\\\\\\\//////////                \\\\\\\\\//////////
    \\\\\\\XXX//////                   \\\\\\\XXX//////
NB ...\\\\\\\\\.......==##############...\\\\\\\\\.......==############## Hill Road
SB ......//////////...==##############......//////////...==############## 660 m

CONTROLLER 1: Dock Road
Cycle 70 s, offset 0 s. Phase 2 turns green at second 0 of the master cycle.

Ring  Phase  Movement                     Start  Green  Yellow  Red  Split  Walk  Flashing
1     2      NB through, east crosswalk       0     36       4    3     43    24        12
1     4      EB through, south crosswalk     43     22       3    2     27     7        15
1            total                                                      70
2     6      SB through, west crosswalk       0     36       4    3     43    24        12
2     8      north crosswalk only            43     22       3    2     27     7        15
2            total                                                      70

Approach          Vehicles/h  Load  Delay (s)
NB through lanes         800  0.43       11.4
EB through lanes         200  0.35       20.3
SB through lanes         600  0.32       10.4

CONTROLLER 2: School Lane
Cycle 70 s, offset 35 s. Phase 2 turns green at second 35 of the master cycle.

Ring  Phase  Movement                     Start  Green  Yellow  Red  Split  Walk  Flashing
1     2      NB through, east crosswalk       0     36       4    3     43    24        12
1     4      EB through, south crosswalk     43     22       3    2     27     7        15
1            total                                                      70
2     6      SB through, west crosswalk       0     36       4    3     43    24        12
2     8      north crosswalk only            43     22       3    2     27     7        15
2            total                                                      70

Approach          Vehicles/h  Load  Delay (s)
NB through lanes         800  0.43       11.4
EB through lanes         200  0.35       20.3
SB through lanes         600  0.32       10.4

CONTROLLER 3: Ferry Street
Cycle 70 s, offset 35 s. Phase 2 turns green at second 35 of the master cycle.

Ring  Phase  Movement                     Start  Green  Yellow  Red  Split  Walk  Flashing
1     2      NB through, east crosswalk       0     37       4    2     43    25        12
1     4      EB through, south crosswalk     43     22       3    2     27     7        15
1            total                                                      70
2     6      SB through, west crosswalk       0     37       4    2     43    25        12
2     8      north crosswalk only            43     22       3    2     27     7        15
2            total                                                      70

Approach          Vehicles/h  Load  Delay (s)
NB through lanes         800  0.42       10.7
EB through lanes         200  0.35       20.3
SB through lanes         600  0.32        9.8

CONTROLLER 4: Hill Road
Cycle 70 s, offset 0 s. Phase 2 turns green at second 0 of the master cycle.

Ring  Phase  Movement                     Start  Green  Yellow  Red  Split  Walk  Flashing
1     2      NB through, east crosswalk       0     37       4    2     43    25        12
1     4      EB through, south crosswalk     43     22       3    2     27     7        15
1            total                                                      70
2     6      SB through, west crosswalk       0     37       4    2     43    25        12
2     8      north crosswalk only            43     22       3    2     27     7        15
2            total                                                      70

Approach          Vehicles/h  Load  Delay (s)
NB through lanes         800  0.42       10.7
EB through lanes         200  0.35       20.3
SB through lanes         600  0.32        9.8
