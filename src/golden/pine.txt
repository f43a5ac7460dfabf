Pine Avenue

Cycle            149 s
Band eastbound   43 s (29%)
Band westbound   43 s (29%)
Estimated delay  64.9 vehicle-hours an hour

No approach is overloaded.

CYCLES COMPARED
          Cycle   Delay  Excess     EB band     WB band
shortest     59  2503.9    1420  14 s (24%)  14 s (24%)
             60  1977.7    1316  14 s (23%)  14 s (23%)
             70   338.8     434  16 s (23%)  16 s (23%)
             80    72.5       0  17 s (21%)  17 s (21%)
             90    61.8       0  21 s (23%)  21 s (23%)
            100    59.8       0  25 s (25%)  25 s (25%)
baseline    105    59.7       0  27 s (26%)  27 s (26%)
            110    59.8       0  29 s (26%)  29 s (26%)
            120    60.6       0  32 s (27%)  32 s (27%)
            130    61.8       0  36 s (28%)  36 s (28%)
            140    63.3       0  39 s (28%)  39 s (28%)
chosen      149    64.9       0  43 s (29%)  43 s (29%)
            150    65.0       0  43 s (29%)  43 s (29%)

TIME AND DISTANCE
Each column is 4 s.  . green  = yellow  # red  \ EB band  / WB band  X both

s  0         40        80        120       160       200       240       280
   |         |         |         |         |         |         |         |
EB ..\\\\\\\\\\\............=############.\\\\\\\\\\\.............=########### Mill Street
WB #####.............//////////..=###########.............///////////.=####### 0 ft
      \\\\\\\\\\    ///////////            \\\\\\\\\\\   ///////////
      \\\\\\\\\\\  ///////////              \\\\\\\\\\  ///////////
       \\\\\\\\\\\///////////               \\\\\\\\\\\ //////////
        \\\\\\\\\\X/////////                 \\\\\\\\\\X//////////
EB ......\\\\\\\\\\\.......=############......\\\\\\\\\\\........=###########. West Ramps
WB ##############//////////=##########################///////////=############ 800 ft
          \\\\\\XXXX///////                    \\\\\\XXXXX//////
          \\\\\XXXXXX/////                      \\\\XXXXXX/////
           \\\XXXXXXXX///                       \\\\XXXXXXX///
            \\XXXXXXXXX/                         \\XXXXXXXXX//
             XXXXXXXXXX\                          XXXXXXXXXXX
            //XXXXXXXXX\                         //XXXXXXXXX\\
           ///XXXXXXXX\\\                       ////XXXXXXX\\\
          /////XXXXXX\\\\\                      ////XXXXXX\\\\\
EB #############\\\\\\\\\\\=#########################\\\\\\\\\\\=############# East Ramps
WB ......///////////.......=###########........//////////.......=###########.. 2300 ft
         ////////XXX\\\\\\\                   ////////XXX\\\\\\\\
        /////////XX\\\\\\\\\                 //////////X\\\\\\\\\
        //////////\\\\\\\\\\\                //////////X\\\\\\\\\\
       /////////// \\\\\\\\\\               /////////// \\\\\\\\\\\
EB ###.............\\\\\\\\\\\.=###########..............\\\\\\\\\\.=######### Orchard Road
WB ###///////////..............=###########///////////..............=######### 3000 ft

CONTROLLER 1: Mill Street
Cycle 149 s, offset 0 s. Phase 2 turns green at second 0 of the master cycle.

Ring  Phase  Movement                     Start  Green  Yellow  Red  Split  Walk  Flashing
1     2      EB through, south crosswalk      0    100       4    1    105    91         9
1     1      WB left arrow, lagging         105     11       4    3     18
1     4      west crosswalk only            123     21       3    2     26     7        14
1            total                                                     149
2     5      EB left arrow, leading           0     11       4    3     18
2     6      WB through, north crosswalk     18    100       4    1    105    91         9
2     8      NB through, east crosswalk     123     21       3    2     26     7        14
2            total                                                     149

Approach          Vehicles/h  Load  Delay (s)
EB through lanes         700  0.29       10.3
EB left lanes             60  0.47       78.9
WB through lanes         700  0.29       10.3
WB left lanes             60  0.47       78.9
NB through lanes         100  0.39       62.8

CONTROLLER 2: West Ramps
Cycle 149 s, offset 127 s. Phase 2 turns green at second 145 of the master cycle.

Ring  Phase  Movement                     Start  Green  Yellow  Red  Split  Walk  Flashing
1     1      WB left arrow, leading           0     11       4    3     18
1     2      EB through, south crosswalk     18    100       4    1    105    91         9
1     4      west crosswalk only            123     21       3    2     26     7        14
1            total                                                     149
2     5      EB left arrow, leading           0     68       4    3     75
2     6      WB through, north crosswalk     75     43       4    1     48    34         9
2     8      NB through, east crosswalk     123     21       3    2     26     7        14
2            total                                                     149

Approach          Vehicles/h  Load  Delay (s)
EB through lanes         700  0.29       10.3
EB left lanes           1000  0.64       33.1
WB through lanes         700  0.67       50.4
WB left lanes             60  0.47       78.9
NB through lanes         100  0.39       62.8

CONTROLLER 3: East Ramps
Cycle 149 s, offset 125 s. Phase 2 turns green at second 51 of the master cycle.

Ring  Phase  Movement                     Start  Green  Yellow  Red  Split  Walk  Flashing
1     1      WB left arrow, leading           0     68       4    3     75
1     2      EB through, south crosswalk     75     43       4    1     48    34         9
1     4      west crosswalk only            123     21       3    2     26     7        14
1            total                                                     149
2     5      EB left arrow, leading           0     11       4    3     18
2     6      WB through, north crosswalk     18    100       4    1    105    91         9
2     8      NB through, east crosswalk     123     21       3    2     26     7        14
2            total                                                     149

Approach          Vehicles/h  Load  Delay (s)
EB through lanes         700  0.67       50.4
EB left lanes             60  0.47       78.9
WB through lanes         700  0.29       10.3
WB left lanes           1000  0.64       33.1
NB through lanes         100  0.39       62.8

CONTROLLER 4: Orchard Road
Cycle 149 s, offset 140 s. Phase 2 turns green at second 9 of the master cycle.

Ring  Phase  Movement                     Start  Green  Yellow  Red  Split  Walk  Flashing
1     1      WB left arrow, leading           0     11       4    3     18
1     2      EB through, south crosswalk     18    100       4    1    105    91         9
1     4      west crosswalk only            123     21       3    2     26     7        14
1            total                                                     149
2     5      EB left arrow, leading           0     11       4    3     18
2     6      WB through, north crosswalk     18    100       4    1    105    91         9
2     8      NB through, east crosswalk     123     21       3    2     26     7        14
2            total                                                     149

Approach          Vehicles/h  Load  Delay (s)
EB through lanes         700  0.29       10.3
EB left lanes             60  0.47       78.9
WB through lanes         700  0.29       10.3
WB left lanes             60  0.47       78.9
NB through lanes         100  0.39       62.8
