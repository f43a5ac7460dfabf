// The lanes whose traffic a plan can't carry.
import ./avenue { Avenue }
import ./demand { is_excess, matches_file }
import ./plan { Plan }
import ./traffic { LaneGroup, is_overloaded, lane_groups }

// `index` is the intersection's place along the avenue, and `excess` is in vehicles an hour.
pub data Overload { index: Size, group: LaneGroup, excess: Int }

spec fn green_for(group: LaneGroup, plan: Plan, index: Int) -> Int {
  plan.wave.signals[index].timing.slot(group.phase).green
}

pub fn find_overloads(road: Avenue, plan: Plan) -> List<Overload> {
  require plan.wave.signals.size == road.intersections.size

  // Every overloaded group is listed, however small its excess.
  claim every index, site in road.intersections {
    every group in lane_groups(road, site) {
      if is_overloaded(group, green_for(group, plan, index), plan.cycle) {
        any listed in result { listed.index == index and listed.group == group }
      }
    }
  }

  // Nothing else is, and each excess is exact.
  claim every listed in result {
    listed.index < road.intersections.size
      and matches_file(listed.group, road, road.intersections[listed.index])
      and listed.excess > 0
      and is_excess(
        listed.excess,
        listed.group,
        green_for(listed.group, plan, listed.index),
        plan.cycle,
      )
  }

  var overloads = List<Overload>()
  for index, site in road.intersections {
    timing = plan.wave.signals[index].timing
    for group in lane_groups(road, site) {
      excess = group.excess(timing.slot(group.phase).green, plan.cycle)
      if excess > 0 { overloads.push(Overload { index, group, excess }) }
    }
  }

  overloads
}
