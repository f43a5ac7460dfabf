// What the claims mean by an approach's traffic and its capacity: the rules in NOTES.md, worked out
// from the file's counts. The numbers are repeated on purpose, as they are in safety.stet.
import ./avenue { Approach, Avenue, Intersection }
import ./phases { Side, Turn }
import ./traffic { LaneGroup }

// The vehicles an hour in an approach's left-turn lanes, or in all its others.
spec fn counted(approach: Approach, lanes: Turn) -> Int {
  in_left_lanes = if approach.left_lanes > 0 { approach.left } else { 0 }
  if lanes == :left { return in_left_lanes }
  approach.left + approach.through + approach.right - in_left_lanes
}

pub spec fn has_traffic(road: Avenue, site: Intersection, side: Side, lanes: Turn) -> Bool {
  road.approach(site, side) is some(approach) and counted(approach, lanes) > 0
}

// What a left turn counts as, in hundredths of a car that goes straight on.
spec fn left_turn_weight(approach: Approach, facing: Approach?) -> Int {
  if approach.left_turn == :protected { return 105 }
  oncoming = if facing is some(other) { other.through + other.right } else { 0 }
  if oncoming >= 1000 { return 500 }
  if oncoming >= 800 { return 400 }
  if oncoming >= 600 { return 300 }
  if oncoming >= 200 { 200 } else { 110 }
}

// Whether the group has just the traffic, the lanes and the phase that the file gives it.
pub spec fn matches_file(group: LaneGroup, road: Avenue, site: Intersection) -> Bool {
  side = group.phase.side
  approach = road.approach(site, side) else return false
  weight = left_turn_weight(approach, road.approach(site, side.opposite()))
  group.vehicles == counted(approach, group.lanes) and match group.lanes {
    :left => group.demand == weight * approach.left
      and group.saturation == 100 * approach.left_lanes * approach.lane_capacity
      and (group.phase.turn == :left) == (approach.left_turn == :protected)
    :through => group.demand
        == 100 * approach.through
          + 118 * approach.right
          + (if approach.left_lanes == 0 { weight * approach.left } else { 0 })
      and group.saturation == 100 * approach.lanes * approach.lane_capacity
      and group.phase.turn == :through
  }
}

// Whether this green carries so many of the group's vehicles in an hour, in their usual mix of
// turns.
spec fn carries(group: LaneGroup, vehicles: Int, green: Int, cycle: Int) -> Bool {
  vehicles * group.demand * cycle <= group.vehicles * group.saturation * green
}

// The excess is the fewest whole vehicles that would have to stay away for the rest to be carried.
pub spec fn is_excess(excess: Int, group: LaneGroup, green: Int, cycle: Int) -> Bool {
  excess >= 0
    and carries(group, group.vehicles - excess, green, cycle)
    and (excess == 0 or not carries(group, group.vehicles - excess + 1, green, cycle))
}
