// The times that keep people safe. They come from widths and speeds alone, and never from traffic.
import ./avenue { Avenue, Intersection, Length, Pace, Speed, Units, Width }
import ./phases { Side }
import ./safety { are_enough, is_enough, lets_car_clear, lets_driver_stop, lets_walker_cross }
import ./timing { ApproachTimes, Change, Seconds }

const shortest_walk = 7
const shortest_arrow = 5
const shortest_yellow = 3

// Braking is in feet or metres a second, each second.
table braking(units: Units) -> Int {
  :us     => 10
  :metric => 3
}

table car_length(units: Units) -> Width {
  :us     => 20
  :metric => 6.1
}

table turning_speed(units: Units) -> Speed {
  :us     => 20
  :metric => 30
}

fn flashing_time(width: Width, pace: Pace) -> Seconds {
  claim lets_walker_cross(result, width, pace.units)
  claim not lets_walker_cross(result - 1, width, pace.units)

  width.units.ceil_div(pace.units)
}

fn yellow_time(speed: Speed, units: Units) -> Seconds {
  claim lets_driver_stop(result, speed, units) and not lets_driver_stop(result - 1, speed, units)

  max(1 + (speed * units.per_speed_unit).ceil_div(2 * braking(units) * 3600), shortest_yellow)
}

fn red_time(width: Width, speed: Speed, units: Units) -> Seconds {
  claim lets_car_clear(result, width, speed, units)
  claim not lets_car_clear(result - 1, width, speed, units)

  ((width.units + car_length(units).units) * 36).ceil_div(speed * units.per_speed_unit)
}

// What each approach has to be given, in the order of `Side.all`.
pub fn needs_at(road: Avenue, index: Int) -> [ApproachTimes; 4] {
  claim are_enough(result, road, index)

  [
    needs_of(road, index, :outbound),
    needs_of(road, index, :rightward),
    needs_of(road, index, :inbound),
    needs_of(road, index, :leftward),
  ]
}

// Both directions of a street get the same yellow and red, each for the worse of their speeds. So
// their greens can end together, and a driver who is waiting to turn left isn't caught out.
pub fn needs_of(road: Avenue, index: Int, side: Side) -> ApproachTimes {
  claim is_enough(result, road, index, side)

  site = road.intersections[index]
  before = if side.is_avenue { road.block_speed(index) } else { site.cross_speed }
  after = if side.is_avenue { road.block_speed(index + 1) } else { site.cross_speed }
  slowest = min(before, after)
  crossed = if side.is_avenue { site.cross_width } else { site.avenue_width }
  yellow = max(yellow_time(max(before, after), road.units), site.min_yellow)
  red = max(red_time(crossed, slowest, road.units), site.min_red)

  left_turn = road.approach(site, side)?.left_turn else :banned
  has_arrow = left_turn == :protected
  turn_width = max(site.avenue_width, site.cross_width)
  turn_red = red_time(turn_width, min(slowest, turning_speed(road.units)), road.units)

  ApproachTimes {
    walk: max(shortest_walk, site.min_walk),
    flashing: flashing_time(crossed, site.walking_speed else road.units.usual_pace),
    through_change: Change { yellow, red },
    left_turn,
    arrow_green: if has_arrow { shortest_arrow } else { 0 },
    arrow_change: if has_arrow {
      Change { yellow, red: max(turn_red, site.min_red) }
    } else {
      Change { yellow: 0, red: 0 }
    },
    arrow_order: road.approach(site, side)?.arrow,
  }
}
