import ./avenue { Avenue }
import ./clearance { needs_at }
import ./scores { score }
import ./testing/samples { alder }
import ./traffic { lane_groups }

fn divided(road: Avenue, index: Int, cycle: Cycle) -> Timing? {
  divide(needs_at(road, index), lane_groups(road, road.intersections[index]), cycle)
}

test "a cycle with no room for the pedestrians is refused" {
  // Market Street needs 12 + 31 seconds on the avenue, and 12 + 32 on the cross street.
  expect shortest_cycle(needs_at(alder(), 1)) == 87
  expect divided(alder(), 1, 86) is none
  expect divided(alder(), 1, 87)?.division
    == Division { cycle: 87, avenue_split: 43, left_splits: [12, 12, 12, 12] }
}

test "with no traffic, the spare time goes to the avenue" {
  expect divide(needs_at(alder(), 1), [], 100)?.division
    == Division { cycle: 100, avenue_split: 56, left_splits: [12, 12, 12, 12] }
}

// Rates one division from its greens alone. It's none if a time is too short.
fn rate(needs: [ApproachTimes; 4], groups: [LaneGroup], division: Division) -> (Bool, F64)? {
  var is_overloaded = false, delay = 0.0
  for side in Side.all {
    own = needs[Int(side)]
    street = if side.is_avenue {
      division.avenue_split
    } else {
      division.cycle - division.avenue_split
    }

    through = street
      - division.left_splits[(Int(side) + 2) % 4]
      - own.through_change.yellow
      - own.through_change.red
    left = division.left_splits[Int(side)] - own.arrow_change.yellow - own.arrow_change.red
    if through < own.walk + own.flashing or left < own.arrow_green { return none }

    for group in groups.filter(group => group.phase.side == side) {
      green = if group.phase.turn == :left { left } else { through }
      if group.excess(green, division.cycle) > 0 { is_overloaded = true }
      delay += F64(group.vehicles) * group.delay(green, division.cycle)
    }
  }

  (is_overloaded, delay)
}

type Spare = Int where 0 <= it <= 5
type Percent = Int where 1 <= it <= 220
type SampleIndex = Int where 0 <= it <= 4

test "no other division is better" (index: SampleIndex, spare: Spare, scales: [Percent; 8]) {
  road = alder()
  needs = needs_at(road, index)
  groups = lane_groups(road, road.intersections[index]).map(group => {
    scale = scales[group.phase.number() - 1]
    LaneGroup {
      ..group,
      vehicles: (group.vehicles * scale).ceil_div(100),
      demand: group.demand * scale / 100,
    }
  })

  cycle = shortest_cycle(needs) + spare
  timing = divide(needs, groups, cycle) else panic("the cycle is long enough")
  (is_overloaded, delay) = rate(needs, groups, timing.division) else panic("a time is too short")
  expect (score(timing, groups).delay - delay).abs() < 0.001
  expect (score(timing, groups).excess > 0) == is_overloaded

  lefts = Side.all.map(side => {
    own = needs[Int(side)]
    if own.left_turn == :protected {
      List.filled_by(spare + 1, extra => own.left_split() + extra)
    } else {
      List.filled(1, 0)
    }
  })

  for extra in 0..=spare {
    avenue_split = shortest_street(needs, :outbound) + extra
    for a in lefts[0] {
      for b in lefts[1] {
        for c in lefts[2] {
          for d in lefts[3] {
            other = rate(needs, groups, Division { cycle, avenue_split, left_splits: [a, b, c, d] })
              else continue

            expect (is_overloaded, delay - 0.001) <= other
          }
        }
      }
    }
  }
}

test "a small movement isn't overloaded to save a busy one time" {
  group = LaneGroup {
    lanes: :through,
    phase: Phase { side: :outbound, turn: :through },
    vehicles: 3400,
    demand: 340_000,
    saturation: 720_000,
  }

  small = LaneGroup {
    ..group,
    phase: Phase { side: :leftward, turn: :through },
    vehicles: 20,
    demand: 2000,
    saturation: 5000,
  }

  needs = needs_at(alder(), 0)
  selfish = best_division(needs, [group, small], 100, carries_all: false) else panic("it fits")
  expect score(Timing.new(needs, selfish), [group, small]).excess > 0
  expect divide(needs, [group, small], 100).map(timing => score(timing, [group, small]).excess) == 0
}
