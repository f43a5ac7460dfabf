// Scores a timing by its delay and excess, in the same way whether it's planned or runs now.
import ./avenue { Avenue }
import ./bands { is_driving_time, is_fully_measured, is_green_wave }
import ./entered { runs_as_entered }
import ./timing { Timing }
import ./traffic { LaneGroup, lane_groups }
import ./wave { Signal, Wave, widest_band }

// This is for one intersection, or for the whole avenue.
pub data Score {
  delay: F64 = 0.0,  // The vehicle-seconds lost in an hour.
  excess: Int = 0,   // The vehicles an hour that can't be carried.
}

pub fn Score.plus(self, other: Score) -> Score {
  Score { delay: @delay + other.delay, excess: @excess + other.excess }
}

pub fn score(timing: Timing, groups: [LaneGroup]) -> Score {
  var total = Score {}
  for group in groups {
    (green, cycle) = (timing.slot(group.phase).green, timing.cycle())
    delay = F64(group.vehicles) * group.delay(green, cycle)
    total = total.plus(Score { delay, excess: group.excess(green, cycle) })
  }

  total
}

// `index` is the intersection's place along the avenue.
pub data Before { index: Size, signal: Signal, score: Score }

// Intersections with no present timing are left out.
pub fn score_present(road: Avenue) -> List<Before> {
  claim every before in result {
    before.index < road.intersections.size
      and runs_as_entered(before.signal, road.intersections[before.index])
      and is_driving_time(before.signal.travel_time, road, before.index)
  }

  travel_times = road.travel_times()
  var scored = List<Before>()
  for index, site in road.intersections {
    present = site.present else continue
    signal = present.signal(road, site, travel_times[index])
    scored.push(Before { index, signal, score: score(signal.timing, lane_groups(road, site)) })
  }

  scored
}

// The bands that the signals give as they are. Returns none if their cycles differ.
pub fn present_wave(present: [Before]) -> Wave? {
  claim (result is none) == any before in present {
    before.signal.timing.cycle() != present[0].signal.timing.cycle()
  }

  claim if result is some(bands) {
    bands.signals == present.map(before => before.signal)
      and is_green_wave(bands)
      and is_fully_measured(bands)
  }

  signals = present.map(before => before.signal)
  if signals.any(signal => signal.timing.cycle() != signals[0].timing.cycle()) { return none }
  Wave {
    signals,
    outbound: widest_band(signals, :outbound),
    inbound: widest_band(signals, :inbound),
  }
}
