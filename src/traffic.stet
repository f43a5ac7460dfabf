// Estimates of capacity and delay, after the Highway Capacity Manual. The time that's lost as a
// queue starts is taken to equal the yellow that drivers use, so only the green counts.
import ./avenue { Avenue, Intersection }
import ./demand { has_traffic, is_excess, matches_file }
import ./phases { Phase, Side, Turn }

// What a vehicle costs in green time, in hundredths of a car that goes straight on.
const through_weight = 100
const right_weight = 118
const arrow_weight = 105

// A left turn that waits for a gap costs more as the oncoming traffic grows.
table gap_weight(oncoming: Int) -> Int {
  0..=199   => 110
  200..=599 => 200
  600..=799 => 300
  800..=999 => 400
  else      => 500
}

// The lanes of an approach that share a queue: its left-turn lanes, or all the others.
pub data LaneGroup {
  lanes: Turn,
  phase: Phase,     // The phase whose green they use.
  vehicles: Int,    // In an hour.
  demand: Int,      // The sum of those vehicles' weights.
  saturation: Int,  // The demand that an hour of green would serve.
} where vehicles > 0, demand > 0, saturation > 0

// Lanes that have no traffic are left out.
pub fn lane_groups(road: Avenue, site: Intersection) -> List<LaneGroup> {
  claim every group in result { matches_file(group, road, site) }
  claim every side: Side, lanes: Turn {
    result.count(group => group.phase.side == side and group.lanes == lanes)
      == if has_traffic(road, site, side, lanes) { 1 } else { 0 }
  }

  var groups = List<LaneGroup>()
  for done, side in Side.all {
    invariant every other: Side, lanes: Turn {
      groups.count(group => group.phase.side == other and group.lanes == lanes)
        == if Int(other) < done and has_traffic(road, site, other, lanes) { 1 } else { 0 }
    }

    approach = road.approach(site, side) else continue
    oncoming = road.approach(site, side.opposite()).map(other => other.through + other.right) else 0
    has_arrow = approach.left_turn == :protected
    left_weight = if has_arrow { arrow_weight } else { gap_weight(oncoming) }
    shared_left = if approach.left_lanes == 0 { approach.left } else { 0 }

    vehicles = approach.through + approach.right + shared_left
    if vehicles > 0 {
      groups.push(LaneGroup {
        lanes: :through,
        phase: Phase { side, turn: :through },
        vehicles,
        demand: approach.through * through_weight
          + approach.right * right_weight
          + shared_left * left_weight,
        saturation: approach.lanes * approach.lane_capacity * through_weight,
      })
    }

    if approach.left_lanes > 0 and approach.left > 0 {
      groups.push(LaneGroup {
        lanes: :left,
        phase: Phase { side, turn: if has_arrow { :left } else { :through } },
        vehicles: approach.left,
        demand: approach.left * left_weight,
        saturation: approach.left_lanes * approach.lane_capacity * through_weight,
      })
    }
  }

  groups
}

pub spec fn is_overloaded(group: LaneGroup, green: Int, cycle: Int) -> Bool {
  group.demand * cycle > group.saturation * green
}

// The shortest green that carries all the traffic.
pub fn LaneGroup.least_green(self, cycle: Int) -> Int {
  claim not is_overloaded(self, result, cycle) and is_overloaded(self, result - 1, cycle)

  (@demand * cycle).ceil_div(@saturation)
}

// The vehicles an hour that the green can't carry, rounded up.
pub fn LaneGroup.excess(self, green: Int, cycle: Int) -> Int {
  require green >= 0, cycle > 0
  claim (result > 0) == is_overloaded(self, green, cycle)
  claim 0 <= result <= @vehicles
  claim is_excess(result, self, green, cycle)

  carried = @vehicles * @saturation * green / (@demand * cycle)
  if carried < @vehicles { @vehicles - carried } else { 0 }
}

// The ratio of volume to capacity.
pub fn LaneGroup.load(self, green: Int, cycle: Int) -> F64 {
  F64(@demand * cycle) / F64(@saturation * green)
}

// A vehicle's average wait in seconds, over the hour that was counted, if arrivals are random.
pub fn LaneGroup.delay(self, green: Int, cycle: Int) -> F64 {
  require 0 < green < cycle

  load = @load(green, cycle)
  share = F64(green) / F64(cycle)
  capacity = F64(@vehicles) / load
  wait_for_green = 0.5 * F64(cycle) * (1.0 - share).powi(2) / (1.0 - min(load, 1.0) * share)
  overflow = 900.0 * (load - 1.0 + ((load - 1.0).powi(2) + 4.0 * load / capacity).sqrt())
  wait_for_green + overflow
}
