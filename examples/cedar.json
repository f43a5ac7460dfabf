{
  "name": "Cedar Avenue", "units": "us", "heading": "eastbound", "speed": 35,
  "intersections": [
    {
      "name": "Mill Street",
      "cross_speed": 25, "avenue_width": 48, "cross_width": 36,
      "eastbound": {"left": 43, "through": 900, "lanes": 2, "left_lanes": 1},
      "westbound": {"left": 83, "through": 620, "lanes": 2, "left_lanes": 1, "left_turn": "protected"},
      "southbound": {"through": 210, "lanes": 1},
      "present": {
        "offset": 12,
        "phases": [
          {"phase": 1, "green": 8, "yellow": 4, "red": 3},
          {"phase": 2, "green": 30, "yellow": 4, "red": 2, "flashing": 11},
          {"phase": 6, "green": 45, "yellow": 4, "red": 2, "flashing": 11},
          {"phase": 4, "green": 24, "yellow": 3, "red": 2, "flashing": 14},
          {"phase": 8, "green": 24, "yellow": 3, "red": 2, "flashing": 14}
        ]
      },
      "keep": true
    },
    {
      "name": "Quarry Road", "distance": 1300,
      "cross_speed": 40, "avenue_width": 48, "cross_width": 56,
      "eastbound": {"left": 121, "through": 880, "lanes": 2, "left_lanes": 1, "left_turn": "protected"},
      "westbound": {"left": 91, "through": 640, "lanes": 2, "left_lanes": 1, "left_turn": "protected"},
      "northbound": {"through": 560, "lanes": 2, "left_turn": "banned"},
      "southbound": {"through": 610, "lanes": 2, "left_turn": "banned"},
      "present": {
        "offset": 33,
        "phases": [
          {"phase": 2, "green": 28, "yellow": 5, "red": 2, "flashing": 16},
          {"phase": 1, "green": 7, "yellow": 4, "red": 3, "lagging": true},
          {"phase": 5, "green": 9, "yellow": 4, "red": 3},
          {"phase": 6, "green": 27, "yellow": 4, "red": 2, "flashing": 18},
          {"phase": 4, "green": 24, "yellow": 5, "red": 2, "flashing": 15},
          {"phase": 8, "green": 24, "yellow": 5, "red": 2, "flashing": 15}
        ]
      }
    },
    {
      "name": "Tanner Lane", "distance": 950,
      "cross_speed": 25, "avenue_width": 48, "cross_width": 30, "min_walk": 10,
      "eastbound": {"through": 860, "lanes": 2},
      "westbound": {"through": 660, "lanes": 2},
      "northbound": {"through": 170, "lanes": 1},
      "present": {
        "offset": 39,
        "phases": [
          {"phase": 2, "green": 44, "yellow": 4, "red": 1, "flashing": 9},
          {"phase": 6, "green": 44, "yellow": 4, "red": 1, "flashing": 9},
          {"phase": 4, "green": 26, "yellow": 3, "red": 2, "flashing": 14},
          {"phase": 8, "green": 26, "yellow": 3, "red": 2, "flashing": 14}
        ]
      },
      "keep": true
    }
  ]
}
