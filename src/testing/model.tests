// What README.md and NOTES.md say that a report should hold, worked out slowly from the file. It
// goes by phase numbers and the compass, and calls none of the program's code.
import ../avenue { Approach, Avenue, Intersection, Width }

const compass: List<Text> = ["north", "east", "south", "west"]

// The through phase of the same approach.
pub table through_phase(phase: Int) -> Int {
  5 or 2 => 2
  7 or 4 => 4
  1 or 6 => 6
  else   => 8
}

pub fn oncoming_phase(phase: Int) -> Int { (through_phase(phase) + 3) % 8 + 1 }

// Phases 2, 4, 6 and 8 go clockwise from the avenue's heading.
pub fn direction(road: Avenue, phase: Int) -> Str {
  start = compass.find_where(point => road.heading.name.starts_with(point)) else panic("no heading")
  compass[(start + through_phase(phase) / 2 - 1) % 4]
}

pub fn initials(road: Avenue, phase: Int) -> Text { "{direction(road, phase)[..1].upper_ascii()}B" }

pub fn approach_of(road: Avenue, site: Intersection, phase: Int) -> Approach? {
  match direction(road, phase) {
    "north" => site.northbound
    "east" => site.eastbound
    "south" => site.southbound
    else => site.westbound
  }
}

// Whether a file may have whatever `arrow` it gives the approach with this left-turn phase.
pub fn is_arrow_allowed(road: Avenue, site: Intersection, phase: Int) -> Bool {
  own = approach_of(road, site, phase) else return true
  order = own.arrow else return true
  if phase is 3 | 7 or own.left_turn != :protected { return false }
  if site.keep and site.present is some(present) {
    return present.phases.any(row => row.phase == phase and row.lagging == (order == :lagging))
  }

  order == :leading or approach_of(road, site, oncoming_phase(phase))?.left_turn != :permitted
}

// The fewest whole seconds that are enough.
fn first_second(from: Int, is_enough: fn(Int) -> Bool) -> Int {
  var seconds = from
  while not is_enough(seconds) { seconds += 1 }
  seconds
}

// The hundredths of a foot or a metre that are driven in an hour.
fn hourly(road: Avenue, speed: Int) -> Int {
  speed * if road.units == :us { 528_000 } else { 100_000 }
}

pub data Times { yellow: Int, red: Int, flashing: Int }

pub fn times_for(road: Avenue, index: Int, phase: Int) -> Times {
  site = road.intersections[index]
  (usual_pace, braking, car, turning) = match road.units {
    :us => (350, 1000, 2000, 20)
    :metric => (106, 300, 610, 30)
  }

  var speeds: List<Int> = [site.cross_speed], widths: List<Width> = [site.avenue_width]
  if through_phase(phase) is 2 | 6 {
    speeds = [site.speed else road.speed, road.intersections.get(index + 1)?.speed else road.speed]
    widths = [site.cross_width]
  }

  yellow = first_second(max(3, site.min_yellow), seconds => {
    speeds.all(speed => (seconds - 1) * 2 * braking * 3600 >= hourly(road, speed))
  })

  pace = site.walking_speed?.units else usual_pace
  flashing = first_second(0, seconds => seconds * pace >= widths[0].units)
  if phase % 2 == 1 {
    speeds.push(turning)
    widths = [site.avenue_width, site.cross_width]
  }

  red = first_second(site.min_red, seconds => speeds.all(speed => {
    widths.all(width => seconds * hourly(road, speed) >= (width.units + car) * 3600)
  }))

  Times { yellow, red, flashing }
}

fn wave_speed(road: Avenue, site: Intersection) -> Int {
  match (site.wave_speed, road.wave_speed) {
    (some(own), _) => own
    (none, some(usual)) => min(usual, site.speed else road.speed)
    (none, none) => site.speed else road.speed
  }
}

// The seconds from the first intersection to each, at the wave's speeds.
pub fn driving_times(road: Avenue) -> List<Int> {
  List.filled_by(road.intersections.size, index => {
    microseconds = road.intersections[..index + 1].sum(site => {
      (site.distance?.units else 0) * 3600 * 1_000_000 / hourly(road, wave_speed(road, site))
    })

    first_second(microseconds / 1_000_000, seconds => microseconds < seconds * 1_000_000 + 500_000)
  })
}

fn through_traffic(road: Avenue, phase: Int) -> Int {
  road.intersections.sum(site => approach_of(road, site, phase)?.through else 0)
}

// Where the busier direction's band and the lighter one's rank as a pair. Higher is better.
pub fn standing(busy: Int, light: Int) -> (Int, Int, Int, Int) {
  match (busy >= 5, light >= 5) {
    (true, true) => (4, min(busy, light), busy + light, busy)
    (true, false) => (3, busy, light, 0)
    (false, true) => (2, light, busy, 0)
    (false, false) => (1, min(busy, light), busy + light, busy)
  }
}

// The through phases of the busier direction and of the lighter.
pub fn phases_by_traffic(road: Avenue) -> (Int, Int) {
  if through_traffic(road, 2) >= through_traffic(road, 6) { (2, 6) } else { (6, 2) }
}

// Lanes that share a queue. `cars` and `room` are in hundredths of a car that goes straight on.
pub data Queue { name: Text, phase: Int, vehicles: Int, cars: Int, room: Int }

// The queues that have any traffic, in the order that they're printed.
pub fn queues_at(road: Avenue, site: Intersection) -> List<Queue> {
  var queues = List<Queue>()
  for (phase, arrow) in [(2, 5), (4, 7), (6, 1), (8, 3)] {
    own = approach_of(road, site, phase) else continue
    facing = approach_of(road, site, oncoming_phase(phase))
    oncoming = (facing?.through else 0) + (facing?.right else 0)
    has_arrow = own.left_turn == :protected
    steps = [200, 600, 800, 1000].count(step => oncoming >= step)
    left_cars = own.left * if has_arrow { 105 } else { [110, 200, 300, 400, 500][steps] }

    var through = Queue {
      name: "{initials(road, phase)} through lanes",
      phase,
      vehicles: own.through + own.right,
      cars: own.through * 100 + own.right * 118,
      room: own.lanes * own.lane_capacity * 100,
    }

    if own.left_lanes == 0 {
      through.vehicles += own.left
      through.cars += left_cars
    }

    queues.push(through)
    if own.left_lanes > 0 {
      queues.push(Queue {
        name: "{initials(road, phase)} left lanes{if has_arrow { "" } else { ", yielding" }}",
        phase: if has_arrow { arrow } else { phase },
        vehicles: own.left,
        cars: left_cars,
        room: own.left_lanes * own.lane_capacity * 100,
      })
    }
  }

  queues.filter(queue => queue.vehicles > 0)
}

// The whole vehicles that this green could carry in an hour.
pub fn Queue.capacity(self, green: Int, cycle: Int) -> Int {
  @room * green * @vehicles / (cycle * @cars)
}

pub fn Queue.load(self, green: Int, cycle: Int) -> F64 {
  F64(@cars) / (F64(@room) * F64(green) / F64(cycle))
}

// The Highway Capacity Manual's d1 + d2, in seconds, for a fixed-time signal on its own.
pub fn Queue.delay(self, green: Int, cycle: Int) -> F64 {
  (hours, k) = (1.0, 0.5)
  x = @load(green, cycle)
  capacity = F64(@vehicles) / x
  uniform = F64(cycle - green).powi(2) / (2.0 * (F64(cycle) - min(x, 1.0) * F64(green)))
  uniform
    + 900.0 * hours * (x - 1.0 + ((x - 1.0).powi(2) + 8.0 * k * x / (capacity * hours)).sqrt())
}
