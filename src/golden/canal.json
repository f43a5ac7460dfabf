{
  "name": "Canal Avenue", "units": "metric", "heading": "northbound", "speed": 60, "wave_speed": 40,
  "intersections": [
    {
      "name": "Dock Road",
      "cross_speed": 40, "avenue_width": 15, "cross_width": 12,
      "northbound": {"through": 800, "lanes": 2},
      "southbound": {"through": 600, "lanes": 2},
      "eastbound": {"through": 200, "lanes": 1}
    },
    {
      "name": "School Lane", "distance": 150, "speed": 30,
      "cross_speed": 40, "avenue_width": 15, "cross_width": 12,
      "northbound": {"through": 800, "lanes": 2},
      "southbound": {"through": 600, "lanes": 2},
      "eastbound": {"through": 200, "lanes": 1}
    },
    {
      "name": "Ferry Street", "distance": 160,
      "cross_speed": 40, "avenue_width": 15, "cross_width": 12,
      "northbound": {"through": 800, "lanes": 2},
      "southbound": {"through": 600, "lanes": 2},
      "eastbound": {"through": 200, "lanes": 1}
    },
    {
      "name": "Hill Road", "distance": 350, "wave_speed": 50,
      "cross_speed": 40, "avenue_width": 15, "cross_width": 12,
      "northbound": {"through": 800, "lanes": 2},
      "southbound": {"through": 600, "lanes": 2},
      "eastbound": {"through": 200, "lanes": 1}
    }
  ]
}
