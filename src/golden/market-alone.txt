Alder Avenue

Cycle            103 s
Band eastbound   32 s (31%)
Band westbound   29 s (28%)
Estimated delay  37.3 vehicle-hours an hour

No approach is overloaded.

CYCLES COMPARED
                  Cycle  Delay  Excess     EB band     WB band
shortest             87   99.2      86  25 s (29%)  25 s (29%)
                     90   52.7      17  25 s (28%)  25 s (28%)
                    100   37.4       0  30 s (30%)  28 s (28%)
baseline, chosen    103   37.3       0  32 s (31%)  29 s (28%)
                    110   37.9       0  37 s (34%)  34 s (31%)
                    120   39.7       0  43 s (36%)  39 s (33%)
                    130   41.5       0  48 s (37%)  44 s (34%)
                    140   43.5       0  53 s (38%)  49 s (35%)
                    150   45.5       0  59 s (39%)  55 s (37%)

TIME AND DISTANCE
Each column is 3 s.  . green  = yellow  # red  \ EB band  / WB band  X both

s  0         30        60        90        120       150       180
   |         |         |         |         |         |         |
EB ######\\\\\\\\\\\=######################\\\\\\\\\\\=################# Market Street
WB #######//////////=#######################//////////=################# 0 ft

CONTROLLER 1: Market Street
Cycle 103 s, offset 0 s. Phase 2 turns green at second 17 of the master cycle.

Ring  Phase  Movement                     Start  Green  Yellow  Red  Split  Walk  Flashing
1     1      WB left arrow, leading           0     10       4    3     17
1     2      EB through, south crosswalk     17     32       4    2     38    14        18
1     3      NB left arrow, leading          55      9       4    3     16
1     4      SB through, west crosswalk      71     26       4    2     32     7        19
1            total                                                     103
2     5      EB left arrow, leading           0     13       4    3     20
2     6      WB through, north crosswalk     20     29       4    2     35    11        18
2     7      SB left arrow, leading          55      9       4    3     16
2     8      NB through, east crosswalk      71     26       4    2     32     7        19
2            total                                                     103

Approach          Vehicles/h  Load  Delay (s)
EB through lanes         850  0.77       37.8
EB left lanes            150  0.69       61.3
SB through lanes         580  0.65       38.2
SB left lanes             90  0.60       62.9
WB through lanes         720  0.72       38.1
WB left lanes            120  0.72       71.7
NB through lanes         550  0.62       37.4
NB left lanes            110  0.73       77.0
