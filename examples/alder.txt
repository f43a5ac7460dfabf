Alder Avenue

Cycle            125 s
Band eastbound   40 s (32%)
Band westbound   40 s (32%)
Estimated delay  108.5 vehicle-hours an hour

No approach is overloaded.

CYCLES COMPARED
          Cycle  Delay  Excess     EB band     WB band
shortest     87  158.9      86  22 s (25%)  22 s (25%)
             90  112.7      17  21 s (23%)  21 s (23%)
baseline     97   98.7       0  21 s (22%)  21 s (22%)
            100   99.1       0  25 s (25%)  25 s (25%)
            110  102.0       0  30 s (27%)  30 s (27%)
            120  106.3       0  34 s (28%)  34 s (28%)
chosen      125  108.5       0  40 s (32%)  40 s (32%)
            130  110.9       0  43 s (33%)  43 s (33%)
            140  115.6       0  48 s (34%)  48 s (34%)
            150  120.6       0  53 s (35%)  53 s (35%)

TIME AND DISTANCE
Each column is 3 s.  . green  = yellow  # red  \ EB band  / WB band  X both

s  0         30        60        90        120       150       180       210       240
   |         |         |         |         |         |         |         |         |
EB \\\\\\\\\\\\\\..............=#############\\\\\\\\\\\\\...............=############# Mill Street
WB .............../////////////=#############..............//////////////=############# 0 ft
     \\\\\\\\\\\XX////////////                \\\\\\\\\\\\XX///////////
      \\\\\\\\\XXXX/////////                    \\\\\\\\\XXXX/////////
       \\\\\\\XXXXXXX//////                      \\\\\\XXXXXXX///////
         \\\XXXXXXXXXX////                        \\\\XXXXXXXXXX///
          \XXXXXXXXXXXX/                            \XXXXXXXXXXXX/
EB #######.\\\\\\\\\\\\\\=#########################..\\\\\\\\\\\\\==################### Market Street
WB #######/////////////.=##########################//////////////==#################### 1250 ft
        /////XXXXXXXXX\\\\                        ////XXXXXXXXX\\\\\
       ///////XXXXXX\\\\\\\\                    ////////XXXXXX\\\\\\\
     ///////////XXX\\\\\\\\\\                  //////////XXX\\\\\\\\\\\
EB #####.........\\\\\\\\\\\\\\=##################.........\\\\\\\\\\\\\==############# School Lane
WB ./////////////..............=############.//////////////.............==############. 2150 ft
   /////////////   \\\\\\\\\\\\\            /////////////   \\\\\\\\\\\\\\            /
   ///////////      \\\\\\\\\\\\\\        //////////////      \\\\\\\\\\\\\         ///
   /////////          \\\\\\\\\\\\\      /////////////          \\\\\\\\\\\\\     /////
   ////////             \\\\\\\\\\\\\  /////////////             \\\\\\\\\\\\\\  //////
   //////                \\\\\\\\\\\\XX////////////                \\\\\\\\\\\\X///////
EB =#####################..\\\\\\\\\\\\\....=#####################...\\\\\\\\\\\\\....= Station Road
WB ////..=######################..../////////////..=######################...////////// 3650 ft
   ///                      \\\\\\XXXXXXXX//////                      \\\\\\XXXXXXX////
   //                         \\\XXXXXXXXXX///                         \\\\XXXXXXXXXX//
                               \XXXXXXXXXXXX/                            XXXXXXXXXXXXX/
   \                          //XXXXXXXXXXXX\\                          //XXXXXXXXXXX\\
   \\                        /////XXXXXXXX\\\\\                        ////XXXXXXXXX\\\
   \\\\                     ///////XXXXXX\\\\\\\                     ////////XXXXXX\\\\
   \\\\\                  //////////XXXX\\\\\\\\\\                  //////////XXX\\\\\\
EB \\\\\\.=####################.......\\\\\\\\\\\\\==###################.......\\\\\\\\ Orchard Road
WB ==####################/////////////.......=#####################/////////////....... 5500 ft

CONTROLLER 1: Mill Street
Cycle 125 s, offset 0 s. Phase 2 turns green at second 0 of the master cycle.

Ring  Phase  Movement                     Start  Green  Yellow  Red  Split  Walk  Flashing
1     2      EB through, south crosswalk      0     83       4    2     89    72        11
1     4      SB through, west crosswalk      89     30       3    3     36    12        18
1            total                                                     125
2     6      WB through, north crosswalk      0     83       4    2     89    72        11
2     8      NB through, east crosswalk      89     30       3    3     36    12        18
2            total                                                     125

Approach                 Vehicles/h  Load  Delay (s)
EB through lanes                940  0.40       10.1
EB left lanes, yielding          50  0.13        8.3
SB through lanes                220  0.60       49.2
WB through lanes                750  0.32        9.3
WB left lanes, yielding          40  0.13        8.7
NB through lanes                260  0.63       50.0

CONTROLLER 2: Market Street
Cycle 125 s, offset 19 s. Phase 2 turns green at second 19 of the master cycle.

Ring  Phase  Movement                     Start  Green  Yellow  Red  Split  Walk  Flashing
1     2      EB through, south crosswalk      0     45       4    2     51    27        18
1     1      WB left arrow, lagging          51     13       4    3     20
1     3      NB left arrow, leading          71     12       4    3     19
1     4      SB through, west crosswalk      90     29       4    2     35    10        19
1            total                                                     125
2     6      WB through, north crosswalk      0     42       4    2     48    24        18
2     5      EB left arrow, lagging          48     16       4    3     23
2     7      SB left arrow, leading          71     10       4    3     17
2     8      NB through, east crosswalk      88     31       4    2     37    12        19
2            total                                                     125

Approach          Vehicles/h  Load  Delay (s)
EB through lanes         850  0.67       36.6
EB left lanes            150  0.68       69.3
SB through lanes         580  0.71       49.4
SB left lanes             90  0.66       79.9
WB through lanes         720  0.61       37.0
WB left lanes            120  0.67       74.1
NB through lanes         550  0.63       45.4
NB left lanes            110  0.67       75.9

CONTROLLER 3: School Lane
Cycle 125 s, offset 123 s. Phase 2 turns green at second 14 of the master cycle.

Ring  Phase  Movement                     Start  Green  Yellow  Red  Split  Walk  Flashing
1     1      WB left arrow, leading           0      9       4    3     16
1     2      EB through, south crosswalk     16     68       4    1     73    58        10
1     4      west crosswalk only             89     30       3    3     36    10        20
1            total                                                     125
2     6      WB through, north crosswalk      0     84       4    1     89    74        10
2     8      NB through, east crosswalk      89     30       3    3     36    10        20
2            total                                                     125

Approach          Vehicles/h  Load  Delay (s)
EB through lanes         930  0.48       18.4
WB through lanes         790  0.33        9.0
WB left lanes             70  0.57       74.8
NB through lanes         130  0.34       41.8

CONTROLLER 4: Station Road
Cycle 125 s, offset 64 s. Phase 2 turns green at second 64 of the master cycle.

Ring  Phase  Movement                     Start  Green  Yellow  Red  Split  Walk  Flashing
1     2      EB through, south crosswalk      0     58       4    2     64    44        14
1     1      WB left arrow, lagging          64     13       4    3     20
1     4      SB through, west crosswalk      84     35       4    2     41    16        19
1            total                                                     125
2     5      EB left arrow, leading           0     16       4    3     23
2     6      WB through, north crosswalk     23     55       4    2     61    41        14
2     8      NB through, east crosswalk      84     35       4    2     41    16        19
2            total                                                     125

Approach                 Vehicles/h  Load  Delay (s)
EB through lanes                810  0.49       24.3
EB left lanes                   140  0.64       65.9
SB through lanes                310  0.68       48.1
SB left lanes, yielding          70  0.29       38.5
WB through lanes                810  0.52       26.7
WB left lanes                   110  0.62       69.5
NB through lanes                310  0.67       47.7
NB left lanes, yielding          60  0.25       37.4

CONTROLLER 5: Orchard Road
Cycle 125 s, offset 65 s. Phase 2 turns green at second 82 of the master cycle.

Ring  Phase  Movement                     Start  Green  Yellow  Red  Split  Walk  Flashing
1     1      WB left arrow, leading           0     10       4    3     17
1     2      EB through, south crosswalk     17     62       4    2     68    50        12
1     4      SB through, west crosswalk      85     34       4    2     40    16        18
1            total                                                     125
2     6      WB through, north crosswalk      0     60       4    2     66    48        12
2     5      EB left arrow, lagging          66     12       4    3     19
2     8      NB through, east crosswalk      85     34       4    2     40    16        18
2            total                                                     125

Approach          Vehicles/h  Load  Delay (s)
EB through lanes         760  0.43       21.0
EB left lanes            100  0.61       70.8
SB through lanes         300  0.72       52.1
WB through lanes         840  0.49       23.1
WB left lanes             80  0.58       73.4
NB through lanes         250  0.63       47.5
