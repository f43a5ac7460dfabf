import ./testing/samples { alder }

test "times agree with ones worked out by hand" {
  expect [20, 25, 30, 35, 40, 45, 55].map(mph => yellow_time(mph, :us)) == [3, 3, 4, 4, 4, 5, 6]
  expect [30, 50, 70].map(speed => yellow_time(speed, :metric)) == [3, 4, 5]
  expect red_time(68, 30, :us) == 2 and red_time(68.01, 30, :us) == 3
  expect red_time(13.9, 36, :metric) == 2 and red_time(13.91, 36, :metric) == 3
  expect flashing_time(70, 3.5) == 20 and flashing_time(70.01, 3.5) == 21
}

test "the widest street at the slowest speeds still has a time" {
  expect flashing_time(1000, 0.1) == 10_000
  expect red_time(1000, 1, :metric) == 3622
}

test "a school crossing gets its longer walk and slower pace" {
  expect needs_of(alder(), 2, :leftward) == ApproachTimes {
    walk: 10,
    flashing: 20,
    through_change: Change { yellow: 3, red: 3 },
    left_turn: :permitted,
    arrow_green: 0,
    arrow_change: Change { yellow: 0, red: 0 },
  }
}

test "a left arrow clears at turning speed" {
  needs = needs_of(alder(), 1, :outbound)
  expect needs.through_change == Change { yellow: 4, red: 2 }
  expect needs.arrow_change == Change { yellow: 4, red: 3 }
  expect needs.through_split() == 31 and needs.left_split() == 12
}

test "where the speed changes, both directions get the longer yellow and the longer red" {
  var road = alder()
  road.intersections[4].speed = 55
  for side in [Side.outbound, Side.inbound] {
    expect needs_of(road, 3, side).through_change == Change { yellow: 6, red: 2 }
  }
}

test "a file's minimums lengthen a change, and never shorten it" {
  var road = alder()
  road.intersections[1].min_yellow = 5
  road.intersections[1].min_red = 1
  expect needs_of(road, 1, :inbound).through_change == Change { yellow: 5, red: 2 }
}

test "metric times agree with ones worked out by hand" {
  var road = Avenue { ..alder(), units: :metric, speed: 60 }
  road.intersections[1].avenue_width = 24
  road.intersections[1].cross_width = 21.2

  // At 1.06 m/s, 21.2 m take just 20 s. A car needs 1 + 2.78 s to stop from 60 km/h, 1.64 s to
  // clear 27.3 m at that speed, and 3.61 s to clear 30.1 m at 30 km/h.
  expect needs_of(road, 1, :outbound) == ApproachTimes {
    walk: 7,
    flashing: 20,
    through_change: Change { yellow: 4, red: 2 },
    left_turn: :protected,
    arrow_green: 5,
    arrow_change: Change { yellow: 4, red: 4 },
  }
}
