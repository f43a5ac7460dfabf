// Scores the timings that the controllers run now, in the same way as a plan's.
import ./avenue { Avenue }
import ./bands { is_driving_time, is_fully_measured, is_green_wave }
import ./entered { runs_as_entered }
import ./splits
import ./timing { Timing }
import ./traffic { lane_groups }
import ./wave { Signal, Wave, widest_band }

// One intersection's part of a plan's delay and excess, in the same units.
pub data Score { delay: F64, excess: Int }

pub fn score(road: Avenue, index: Int, timing: Timing) -> Score {
  groups = lane_groups(road, road.intersections[index])
  Score { delay: splits.total_delay(timing, groups), excess: splits.total_excess(timing, groups) }
}

// `index` is the intersection's place along the avenue.
pub data Before { index: Size, signal: Signal, score: Score }

// Intersections with no present timing are left out.
pub fn score_present(road: Avenue) -> List<Before> {
  claim every before in result {
    before.index < road.intersections.size
      and runs_as_entered(before.signal, road.intersections[before.index])
      and is_driving_time(before.signal.travel_time, road, before.index)
  }

  travel_times = road.travel_times()
  var scored = List<Before>()
  for index, site in road.intersections {
    present = site.present else continue
    signal = present.signal(road, site, travel_times[index])
    scored.push(Before { index, signal, score: score(road, index, signal.timing) })
  }

  scored
}

// The bands that the signals give as they are. Returns none if their cycles differ.
pub fn present_wave(present: [Before]) -> Wave? {
  claim (result is none) == any before in present {
    before.signal.timing.cycle() != present[0].signal.timing.cycle()
  }

  claim if result is some(bands) {
    bands.signals == present.map(before => before.signal)
      and is_green_wave(bands)
      and is_fully_measured(bands)
  }

  signals = present.map(before => before.signal)
  if signals.any(signal => signal.timing.cycle() != signals[0].timing.cycle()) { return none }
  Wave {
    signals,
    outbound: widest_band(signals, :outbound),
    inbound: widest_band(signals, :inbound),
  }
}
