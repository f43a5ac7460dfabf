// What the claims mean by a safe time: step 1 of README.md, with its numbers written out. They're
// repeated here on purpose. If this file shared a constant with the code, one slip would change
// both.
import ./avenue { Avenue, Intersection, Speed, Units, Width }
import ./bands { wave_speed_at }
import ./phases { Side }
import ./timing { ApproachTimes, Change }

// Feet in a mile, or metres in a kilometre.
pub spec fn lengths_per_speed_unit(units: Units) -> Int {
  if units == :us { 5280 } else { 1000 }
}

// Hundredths of a foot or a metre a second.
spec fn walking_pace(site: Intersection, units: Units) -> Int {
  if site.walking_speed is some(pace) { pace.units } else if units == :us { 350 } else { 106 }
}

// Someone who steps off as the walk ends reaches the far curb before the flashing does.
pub spec fn lets_walker_cross(flashing: Int, width: Width, hundredths_a_second: Int) -> Bool {
  flashing * hundredths_a_second >= width.units
}

// A driver who is too close to stop, after a second to react, reaches the line before the red.
pub spec fn lets_driver_stop(yellow: Int, speed: Speed, units: Units) -> Bool {
  braking = if units == :us { 10 } else { 3 }
  yellow >= 3 and 2 * braking * (yellow - 1) * 3600 >= speed * lengths_per_speed_unit(units)
}

// A car that enters as the yellow ends is out of the intersection when the red clearance does.
pub spec fn lets_car_clear(red: Int, width: Width, speed: Int, units: Units) -> Bool {
  car_hundredths = if units == :us { 2000 } else { 610 }
  red * speed * lengths_per_speed_unit(units) * 100 >= (width.units + car_hundredths) * 3600
}

spec fn keeps_minimums(change: Change, site: Intersection) -> Bool {
  change.yellow >= site.min_yellow and change.red >= site.min_red
}

// A turning car slows to 20 mph or 30 km/h, and may have either street to clear.
spec fn is_arrow_enough(
  times: ApproachTimes,
  site: Intersection,
  speed: Speed,
  units: Units,
) -> Bool {
  turning = min(speed, if units == :us { 20 } else { 30 })
  times.arrow_green >= 5
    and lets_driver_stop(times.arrow_change.yellow, speed, units)
    and lets_car_clear(times.arrow_change.red, site.avenue_width, turning, units)
    and lets_car_clear(times.arrow_change.red, site.cross_width, turning, units)
    and keeps_minimums(times.arrow_change, site)
}

// Whether these times are enough for this approach, at the speed of its own block.
pub spec fn is_enough(times: ApproachTimes, road: Avenue, index: Int, side: Side) -> Bool {
  site = road.intersections.get(index) else return false
  (crossed, speed) = match side {
    :outbound => (site.cross_width, site.speed else road.speed)
    :inbound => (site.cross_width, road.intersections.get(index + 1)?.speed else road.speed)
    :rightward | :leftward => (site.avenue_width, site.cross_speed)
  }

  times.walk >= max(7, site.min_walk)
    and lets_walker_cross(times.flashing, crossed, walking_pace(site, road.units))
    and lets_driver_stop(times.through_change.yellow, speed, road.units)
    and lets_car_clear(times.through_change.red, crossed, speed, road.units)
    and keeps_minimums(times.through_change, site)
    and times.left_turn == (road.approach(site, side)?.left_turn else :banned)
    and times.arrow_order == road.approach(site, side)?.arrow
    and (times.left_turn != :protected or is_arrow_enough(times, site, speed, road.units))
}

pub spec fn are_enough(times: [ApproachTimes; 4], road: Avenue, index: Int) -> Bool {
  every side: Side {
    is_enough(times[Int(side)], road, index, side)
      and times[Int(side)].through_change == times[Int(side.opposite())].through_change
  }
}

// No block's wave is faster than the drivers that its yellows are timed for.
pub spec fn invites_no_speeding(road: Avenue) -> Bool {
  every site in road.intersections { wave_speed_at(road, site) <= (site.speed else road.speed) }
}

pub spec fn differ_only_in_wave_speeds(road: Avenue, other: Avenue) -> Bool {
  other == Avenue { ..road, wave_speed: other.wave_speed, intersections: other.intersections }
    and other.intersections.size == road.intersections.size
    and every i, site in other.intersections {
      site == Intersection { ..road.intersections[i], wave_speed: site.wave_speed }
    }
}
