// Scores the timings that the controllers run now, in the same way as a plan's.
import ./avenue { Avenue }
import ./splits
import ./timing { Timing }
import ./traffic { lane_groups }

// One intersection's part of a plan's delay and excess, in the same units.
pub data Score { delay: F64, excess: Int }

pub fn score(road: Avenue, index: Int, timing: Timing) -> Score {
  groups = lane_groups(road, road.intersections[index])
  Score { delay: splits.total_delay(timing, groups), excess: splits.total_excess(timing, groups) }
}

// `index` is the intersection's place along the avenue.
pub data Before { index: Size, timing: Timing, score: Score }

// Intersections with no present timing are left out.
pub fn score_present(road: Avenue) -> List<Before> {
  var scored = List<Before>()
  for index, site in road.intersections {
    present = site.present else continue
    timing = present.timing(road, site)
    scored.push(Before { index, timing, score: score(road, index, timing) })
  }

  scored
}
