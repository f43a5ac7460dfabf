{
  "name": "Alder Avenue", "units": "us", "heading": "eastbound", "speed": 35,
  "intersections": [
    {
      "name": "Mill Street",
      "cross_speed": 25, "avenue_width": 60, "cross_width": 36,
      "eastbound": {"left": 50, "through": 880, "right": 60, "lanes": 2, "left_lanes": 1},
      "westbound": {"left": 40, "through": 700, "right": 50, "lanes": 2, "left_lanes": 1},
      "northbound": {"left": 40, "through": 170, "right": 50, "lanes": 1},
      "southbound": {"left": 30, "through": 150, "right": 40, "lanes": 1}
    },
    {
      "name": "Market Street", "distance": 1250,
      "cross_speed": 35, "avenue_width": 64, "cross_width": 60,
      "eastbound": {"left": 150, "through": 760, "right": 90, "lanes": 2, "left_lanes": 1, "left_turn": "protected"},
      "westbound": {"left": 120, "through": 640, "right": 80, "lanes": 2, "left_lanes": 1, "left_turn": "protected"},
      "northbound": {"left": 110, "through": 480, "right": 70, "lanes": 2, "left_lanes": 1, "left_turn": "protected"},
      "southbound": {"left": 90, "through": 520, "right": 60, "lanes": 2, "left_lanes": 1, "left_turn": "protected"}
    },
    {
      "name": "School Lane", "distance": 900,
      "cross_speed": 20, "avenue_width": 60, "cross_width": 30, "walking_speed": 3, "min_walk": 10,
      "eastbound": {"through": 880, "right": 50, "lanes": 2, "left_turn": "banned"},
      "westbound": {"left": 70, "through": 790, "lanes": 2, "left_lanes": 1, "left_turn": "protected"},
      "northbound": {"left": 60, "through": 0, "right": 70, "lanes": 1}
    },
    {
      "name": "Station Road", "distance": 1500,
      "cross_speed": 30, "avenue_width": 64, "cross_width": 48,
      "eastbound": {"left": 140, "through": 740, "right": 70, "lanes": 2, "left_lanes": 1, "left_turn": "protected"},
      "westbound": {"left": 110, "through": 720, "right": 90, "lanes": 2, "left_lanes": 1, "left_turn": "protected"},
      "northbound": {"left": 60, "through": 260, "right": 50, "lanes": 1, "left_lanes": 1, "lane_capacity": 1700},
      "southbound": {"left": 70, "through": 240, "right": 70, "lanes": 1, "left_lanes": 1, "lane_capacity": 1700}
    },
    {
      "name": "Orchard Road", "distance": 1850, "speed": 40,
      "cross_speed": 30, "avenue_width": 60, "cross_width": 40,
      "eastbound": {"left": 100, "through": 700, "right": 60, "lanes": 2, "left_lanes": 1, "left_turn": "protected"},
      "westbound": {"left": 80, "through": 790, "right": 50, "lanes": 2, "left_lanes": 1, "left_turn": "protected"},
      "northbound": {"left": 50, "through": 160, "right": 40, "lanes": 1},
      "southbound": {"left": 40, "through": 190, "right": 70, "lanes": 1}
    }
  ]
}
