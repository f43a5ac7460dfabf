import ./avenue { Approach }
import ./testing/samples { alder }

fn one_lane(vehicles: Int) -> LaneGroup {
  LaneGroup {
    lanes: :through,
    phase: Phase { side: :outbound, turn: :through },
    vehicles,
    demand: vehicles * 100,
    saturation: 180_000,
  }
}

test "delay agrees with the formula worked by hand" {
  // 18.75 s of waiting for green, and 3.98 s of overflow.
  expect one_lane(600).delay(50, 100).to_fixed(1) == "22.7"

  // 25 s, and 218.3 s as a queue builds all hour.
  expect one_lane(1000).delay(50, 100).to_fixed(1) == "243.3"
}

test "excess starts with the first vehicle over capacity" {
  expect [899, 900, 901, 1000].map(count => one_lane(count).excess(50, 100)) == [0, 0, 1, 100]
  expect one_lane(900).least_green(100) == 50 and one_lane(901).least_green(100) == 51
}

test "excess is in vehicles, and not in their weights" {
  expect LaneGroup { ..one_lane(600), demand: 120_000 }.excess(50, 100) == 150
}

// Each group's phase number, vehicles, demand and saturation.
fn groups_at(index: Int, side: Side) -> List<(Int, Int, Int, Int)> {
  road = alder()
  lane_groups(road, road.intersections[index])
    .filter(group => group.phase.side == side)
    .map(group => (group.phase.number(), group.vehicles, group.demand, group.saturation))
}

test "left turns queue in their own lanes, or with the rest" {
  expect groups_at(1, :outbound) == [(2, 850, 86_620, 360_000), (5, 150, 15_750, 180_000)]
  expect groups_at(0, :outbound) == [(2, 940, 95_080, 360_000), (2, 50, 15_000, 180_000)]
  expect groups_at(0, :leftward) == [(8, 260, 27_300, 180_000)]
  expect groups_at(2, :rightward) == []
}

test "every counted vehicle is in exactly one group" (approach: Approach) {
  road = alder()
  site = Intersection { ..road.intersections[0], northbound: approach }
  groups = lane_groups(road, site).filter(group => group.phase.side == :leftward)
  expect groups.sum(group => group.vehicles) == approach.left + approach.through + approach.right
}

test "a left turn that waits for a gap counts for more at each step of oncoming traffic" {
  (oncoming, weight) = each(
    (0, 110),
    (199, 110),
    (200, 200),
    (599, 200),
    (600, 300),
    (799, 300),
    (800, 400),
    (999, 400),
    (1000, 500),
    (200_000, 500),
  )

  // Oncoming right turns take up gaps too, and oncoming left turns don't.
  site = Intersection {
    ..alder().intersections[0],
    eastbound: Approach { left: 1, through: 0, lanes: 1, left_lanes: each(0, 1) },
    westbound: Approach {
      left: 500,
      through: oncoming / 2,
      right: oncoming - oncoming / 2,
      lanes: 1,
    },
  }

  expect lane_groups(alder(), site)[0].demand == weight
}
