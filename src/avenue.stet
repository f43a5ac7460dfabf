// What a technician knows about an avenue, and how it's read from a file.
import json { Json }
import ./bands { block_time, is_driving_time, wave_speed_at }
import ./entered { are_arrows_possible, is_arrow_possible }
import ./phases { Side }
import ./present { Present }
import ./refusals { Invalid }
import ./safety { invites_no_speeding }

// These ranges are far wider than any real street needs. They keep the arithmetic exact.
pub type Length = Decimal(2)
pub type Width = Length where 1 <= it <= 1000
pub type Distance = Length where 1 <= it <= 100_000
pub type Pace = Length where 0.1 <= it <= 4       // Feet or metres a second.
pub type Speed = Int where 1 <= it <= 200         // Miles or kilometres an hour.
pub type Count = Int where 0 <= it <= 100_000     // Vehicles an hour.
pub type Capacity = Int where 1 <= it <= 100_000  // Vehicles in an hour of green.
pub type Lanes = Int where 1 <= it <= 20
pub type TurnLanes = Int where 0 <= it <= 20
pub type Minimum = Int where 0 <= it <= 600  // Seconds.

pub type Name = Text
  where not it.is_blank(), "can't be blank",
    it.chars.all(c => c >= ' ' and not c.is_unsafe_to_print()), "can't hold control characters"

// `per_speed_unit` is the feet in a mile, or the metres in a kilometre.
pub table Units | length: Str | speed: Str | per_speed_unit: Int | usual_pace: Pace
    | top_pace: Pace {
  us     | "ft" | "mph"  | 5280 | 3.5  | 4
  metric | "m"  | "km/h" | 1000 | 1.06 | 1.22
}

// These are in clockwise order.
pub table Heading | short: Str {
  northbound      | "NB"
  eastbound       | "EB"
  southbound      | "SB"
  westbound       | "WB"
}

// Left turns either wait for a gap in the through green, go only on their own arrow, or aren't
// made.
pub type LeftTurn = permitted | protected | banned

// Whether a left arrow comes before the oncoming through green, or after it.
pub type ArrowOrder = leading | lagging

pub data Approach {
  left: Count = 0,
  through: Count,
  right: Count = 0,
  lanes: Lanes,  // For through traffic and right turns, and for left turns that have no lane.
  left_lanes: TurnLanes = 0,
  lane_capacity: Capacity = 1800,
  left_turn: LeftTurn = :permitted,
  arrow: ArrowOrder? = none,  // Without it, the arrow is free to lead or lag.
}
  where left_turn != :protected or left_lanes > 0, "a protected left turn needs left_lanes",
    left_turn != :banned or (left == 0 and left_lanes == 0),
    "a banned left turn can't have a count or lanes"

// An `arrow` of null is refused like any other value.
Approach is Json { null_is_none = false }

pub data Intersection {
  name: Name,
  distance: Distance? = none,  // From the intersection before.
  speed: Speed? = none,        // Along that distance, if it isn't the avenue's usual speed.
  wave_speed: Speed? = none,   // Along that distance too, whatever the avenue's wave_speed is.
  cross_speed: Speed,
  avenue_width: Width,
  cross_width: Width,
  walking_speed: Pace? = none,
  min_walk: Minimum = 0,
  min_yellow: Minimum = 0,
  min_red: Minimum = 0,
  northbound: Approach? = none,
  eastbound: Approach? = none,
  southbound: Approach? = none,
  westbound: Approach? = none,
  present: Present? = none,
  keep: Bool = false,
}

// Returns none unless the controller is to be kept as it is.
pub fn Intersection.kept_timing(self) -> Present? {
  if not @keep { return none }
  @present else panic("a file can't have keep without present")
}

pub data Avenue {
  name: Name,
  units: Units,
  heading: Heading,  // The way that one drives to meet the intersections in the order listed.
  speed: Speed,      // What drivers really approach at, which sets the yellows and red clearances.
  wave_speed: Speed? = none,
  intersections: Intersections,
}

pub type Intersections = List<Intersection> where it.size > 0, "can't be empty"

Avenue is Json

// The report and the messages tell intersections apart by name alone.
pub spec fn has_distinct_names(road: Avenue) -> Bool {
  every i, site in road.intersections {
    every earlier in 0..i { road.intersections[earlier].name != site.name }
  }
}

pub fn read(source: [u8]) -> Avenue {
  // No file can shorten the flashing don't-walk by giving a pace above 4 ft/s or 1.22 m/s.
  claim if succeeds {
    every site in result.intersections {
      if site.walking_speed is some(pace) {
        pace.units <= if result.units == :us { 400 } else { 122 }
      }
    }
  }

  claim if succeeds { invites_no_speeding(result) and are_arrows_possible(result) }
  claim if succeeds { has_distinct_names(result) }

  avenue = json.decode_strict<Avenue>(source) catch e { fail Invalid { message: "{e}" } }
  if avenue.mistake() is some(message) { fail Invalid { message } }
  avenue
}

// What the claims of `read` need from the checks of one intersection.
spec fn is_sound(road: Avenue, site: Intersection) -> Bool {
  (site.walking_speed else road.units.top_pace) <= road.units.top_pace
    and wave_speed_at(road, site) <= (site.speed else road.speed)
    and every side: Side { is_arrow_possible(road, site, side) }
}

// Each check below returns the first mistake that it finds, or none. Repeated names come first,
// since the later messages tell intersections apart by name.
fn Avenue.mistake(self) -> Text? {
  claim if result is none {
    has_distinct_names(self) and every site in @intersections { is_sound(self, site) }
  }

  if @names_mistake() is some(mistake) { return mistake }
  if @wave_speed_mistake() is some(mistake) { return mistake }
  for index, site in @intersections {
    if @intersection_mistake(index) is some(mistake) { return "{site.name}: {mistake}" }
  }

  none
}

fn Avenue.names_mistake(self) -> Text? {
  claim (result is none) == has_distinct_names(self)

  var places = Map<Text, Size>()
  for index, site in @intersections {
    invariant every name, place in places { place < index and @intersections[place].name == name }

    if places.get(site.name) is some(earlier) {
      return "intersections {earlier + 1} and {index + 1} are both named {site.name}"
    }

    places[site.name] = index
  }

  none
}

fn Avenue.wave_speed_mistake(self) -> Text? {
  wave = try @wave_speed
  if wave <= @speed { return none }
  "wave_speed can't be above the avenue's speed of {@speed} {@units.speed}"
}

fn Avenue.intersection_mistake(self, index: Int) -> Text? {
  claim if result is none { is_sound(self, @intersections[index]) }

  site = @intersections[index]
  if @block_mistake(index) is some(mistake) { return mistake }
  if @approaches_mistake(site) is some(mistake) { return mistake }
  if @walking_speed_mistake(site) is some(mistake) { return mistake }
  if @present_mistake(site) is some(mistake) { return mistake }
  for side in Side.all {
    if @arrow_mistake(site, side) is some(mistake) {
      return "the {@heading_of(side).name} arrow {mistake}"
    }
  }

  none
}

// Checks the fields for the block that ends at this intersection. The first has no such block.
fn Avenue.block_mistake(self, index: Int) -> Text? {
  site = @intersections[index]
  is_first = index == 0
  if is_first and site.wave_speed is not none {
    return "the first intersection takes no wave_speed, since none comes before it"
  }

  if is_first and (site.distance is not none or site.speed is not none) {
    return "the first intersection takes no distance or speed, since none comes before it"
  }

  if not is_first and site.distance is none {
    return "needs its distance from the intersection before"
  }

  if site.wave_speed is some(wave) and wave > @block_speed(index) {
    return "wave_speed can't be above its block's speed of {@block_speed(index)} {@units.speed}"
  }

  none
}

fn Avenue.approaches_mistake(self, site: Intersection) -> Text? {
  missing = try Side.all.first_where(side => side.is_avenue and @approach(site, side) is none)
  "needs its {@heading_of(missing).name} approach"
}

fn Avenue.walking_speed_mistake(self, site: Intersection) -> Text? {
  pace = try site.walking_speed
  if pace <= @units.top_pace { return none }
  "walking_speed can't be above {@units.top_pace} {@units.length} a second"
}

fn Avenue.present_mistake(self, site: Intersection) -> Text? {
  if site.present is some(present) { return present.mistake(self, site) }
  if site.keep { "keep needs present, the timing to keep" } else { none }
}

// Says why no sheet could run this approach's arrow in the order that the file gives.
fn Avenue.arrow_mistake(self, site: Intersection, side: Side) -> Text? {
  claim (result is none) == is_arrow_possible(self, site, side)

  approach = try @approach(site, side)
  order = try approach.arrow
  if not side.is_avenue { return "can't be fixed, since it's on the cross street" }
  if approach.left_turn != :protected { return "needs a protected left turn" }

  // A kept timing's yellow traps go by its own times, and are found with its other shortfalls.
  if site.kept_timing() is some(present) {
    if present.lags(side) == (order == :lagging) { return none }
    return "is {order.name}, but the kept timing runs it in the other order"
  }

  if order == :lagging and @approach(site, side.opposite())?.left_turn == :permitted {
    oncoming = "the {@heading_of(side.opposite()).name} left turn"
    return "can't be lagging unless {oncoming} is protected or banned: it would set a yellow trap"
  }

  none
}

pub fn Avenue.heading_of(self, side: Side) -> Heading {
  Heading.all[(Int(@heading) + side.right_turns) % 4]
}

// Returns none where the cross street is one-way, or ends at the avenue.
pub fn Avenue.approach(self, intersection: Intersection, side: Side) -> Approach? {
  // Safe times and overloads are both judged by this lookup, so its sixteen cases are spelled out.
  claim result == match (@heading, side) {
    (:northbound, :outbound) | (:southbound, :inbound) => intersection.northbound
    (:northbound, :inbound) | (:southbound, :outbound) => intersection.southbound
    (:northbound, :rightward) | (:southbound, :leftward) => intersection.eastbound
    (:northbound, :leftward) | (:southbound, :rightward) => intersection.westbound
    (:eastbound, :outbound) | (:westbound, :inbound) => intersection.eastbound
    (:eastbound, :inbound) | (:westbound, :outbound) => intersection.westbound
    (:eastbound, :rightward) | (:westbound, :leftward) => intersection.southbound
    (:eastbound, :leftward) | (:westbound, :rightward) => intersection.northbound
  }

  match @heading_of(side) {
    :northbound => intersection.northbound
    :eastbound => intersection.eastbound
    :southbound => intersection.southbound
    :westbound => intersection.westbound
  }
}

// The speed on the block that ends at this intersection. Beyond either end, it's the usual speed.
pub fn Avenue.block_speed(self, index: Int) -> Speed {
  @intersections.get(index)?.speed else @speed
}

// The wave's speed on the block that ends at this intersection, in both directions.
fn Avenue.block_wave_speed(self, index: Int) -> Speed {
  speed = @block_speed(index)
  @intersections[index].wave_speed else min(speed, @wave_speed else speed)
}

// The distance of each intersection from the first.
pub fn Avenue.positions(self) -> List<Length> {
  var positions = List<Length>(), position: Length = 0
  for intersection in @intersections {
    if intersection.distance is some(distance) { position += distance }
    positions.push(position)
  }

  positions
}

// The driving time from the first intersection to each at the wave's speeds, to the nearest second.
// Only the totals are rounded, so that the errors don't add up along the avenue.
pub fn Avenue.travel_times(self) -> List<Int> {
  claim result.size == @intersections.size
  claim every index, seconds in result { is_driving_time(seconds, self, index) }

  var times = List<Int>(), microseconds = 0
  for index, intersection in @intersections {
    invariant microseconds == @intersections[..index].sum(site => block_time(self, site))

    if intersection.distance is some(distance) {
      hundredths_an_hour = @block_wave_speed(index) * @units.per_speed_unit * 100
      microseconds += distance.units * 3_600_000_000 / hundredths_an_hour
    }

    times.push((microseconds + 500_000) / 1_000_000)
  }

  times
}
