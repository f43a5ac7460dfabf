Fir Avenue

Cycle            80 s
Band eastbound   none
Band westbound   21 s (26%)
Estimated delay  20.4 vehicle-hours an hour

No approach is overloaded.

BEFORE AND AFTER
Intersection  Cycle before  Delay before  Delay after  Excess before  Excess after
Mill Street             80           8.8          8.8              0             0
Tanner Lane             80           6.3          6.3              0             0

The present timing has no shortfall.

CYCLES COMPARED
                            Cycle  Delay  Excess  EB band     WB band
shortest, baseline, chosen     80   20.4       0     none  21 s (26%)

TIME AND DISTANCE
Each column is 2 s.  . green  = yellow  # red  \ EB band  / WB band  X both

s  0         20        40        60        80        100       120       140
   |         |         |         |         |         |         |         |
EB #############...........==###########################...........==############## Mill Street
WB #############///////////==###########################///////////==############## 0 ft
              ///////////                             ///////////
            ///////////                             ///////////
          ///////////                             ///////////
        ///////////                             ///////////
EB .................==####################..................==####################. Quarry Road
WB ...//////////....==####################....//////////....==####################. 1100 ft
    //////////                              //////////
   /////////                              //////////                              /
   ///////                              //////////                              ///
   /////                             ///////////                             //////
   ///                             ///////////                             ////////
   /                             ///////////                             //////////
EB .==######################................==######################............... Tanner Lane
WB .==######################...//////////...==######################...//////////.. 2600 ft

CONTROLLER 1: Mill Street (kept)
Cycle 80 s, offset 26 s. Phase 2 turns green at second 26 of the master cycle.

Ring  Phase  Movement                     Start  Green  Yellow  Red  Split  Walk  Flashing
1     2      EB through, south crosswalk      0     21       4    2     27    10        11
1     4      west crosswalk only             27     48       3    2     53    34        14
1            total                                                      80
2     6      WB through, north crosswalk      0     21       4    2     27    10        11
2     8      NB through, east crosswalk      27     48       3    2     53    34        14
2            total                                                      80

Approach          Vehicles/h  Load  Delay (s)
EB through lanes         520  0.55       27.8
WB through lanes         210  0.22       23.6
NB through lanes         780  0.72       15.6

CONTROLLER 2: Quarry Road
Cycle 80 s, offset 77 s. Phase 2 turns green at second 77 of the master cycle.

Ring  Phase  Movement                     Start  Green  Yellow  Red  Split  Walk  Flashing
1     2      EB through, south crosswalk      0     37       4    2     43    26        11
1     4      west crosswalk only             43     32       3    2     37    18        14
1            total                                                      80
2     6      WB through, north crosswalk      0     37       4    2     43    26        11
2     8      NB through, east crosswalk      43     32       3    2     37    18        14
2            total                                                      80

Approach          Vehicles/h  Load  Delay (s)
EB through lanes         520  0.31       14.0
WB through lanes         210  0.13       12.4
NB through lanes         420  0.58       22.3

CONTROLLER 3: Tanner Lane (kept)
Cycle 80 s, offset 50 s. Phase 2 turns green at second 50 of the master cycle.

Ring  Phase  Movement                     Start  Green  Yellow  Red  Split  Walk  Flashing
1     2      EB through, south crosswalk      0     31       4    2     37    20        11
1     4      west crosswalk only             37     38       3    2     43    24        14
1            total                                                      80
2     6      WB through, north crosswalk      0     31       4    2     37    20        11
2     8      NB through, east crosswalk      37     38       3    2     43    24        14
2            total                                                      80

Approach          Vehicles/h  Load  Delay (s)
EB through lanes         520  0.37       18.3
WB through lanes         210  0.15       16.2
NB through lanes         520  0.61       18.8
