// Makes avenues, and timing sheets for them, from a test's generated values.
import json
import random { Rng }
import ../avenue {
  Approach, ArrowOrder, Avenue, Distance, Heading, Intersection, LeftTurn, Length, Minimum, Pace,
  Speed, Units, Width,
}
import ./model { approach_of, direction }
import ./reader { Row, Sheet }

// With these, some cycle of up to ten minutes always fits.
type Across = Width where it <= 90
type Driving = Speed where it >= 10
type Walking = Pace where 0.8 <= it <= 1.22
type Longer = Minimum where it <= 20

data Crossing {
  block: Distance,
  speed: Driving?,
  cross_speed: Driving,
  widths: [Across; 2],
  walking_speed: Walking?,
  minimums: [Longer; 3]?,
  along: [Approach; 2],
  across: [Approach?; 2],
}

type Crossings = List<Crossing> where 1 <= it.size <= 8

// Any avenue that a file could hold, within the ranges above.
pub data Layout { units: Units, heading: Heading, speed: Driving, crossings: Crossings }

pub fn Layout.avenue(self) -> Avenue { without_refused_arrows(@with_any_arrows()) }

fn Layout.with_any_arrows(self) -> Avenue {
  intersections = List.filled_by(@crossings.size, index => {
    crossing = @crossings[index]
    minimums = crossing.minimums else [0, 0, 0]
    along: [Approach?; 2] = [crossing.along[0], crossing.along[1]]
    (north_south, east_west) = if @heading is :northbound | :southbound {
      (along, crossing.across)
    } else {
      (crossing.across, along)
    }

    Intersection {
      name: "Street-{index}",
      distance: if index == 0 { none } else { crossing.block },
      speed: if index == 0 { none } else { crossing.speed },
      cross_speed: crossing.cross_speed,
      avenue_width: crossing.widths[0],
      cross_width: crossing.widths[1],
      walking_speed: crossing.walking_speed,
      min_walk: minimums[0],
      min_yellow: minimums[1],
      min_red: minimums[2],
      northbound: north_south[0],
      southbound: north_south[1],
      eastbound: east_west[0],
      westbound: east_west[1],
    }
  })

  Avenue { name: "Avenue", units: @units, heading: @heading, speed: @speed, intersections }
}

// Generated numbers lean toward their extremes. These are like a town's, where an approach is often
// near its capacity and the bands are seldom whole greens.
fn town_approach(edit rng: Rng) -> Approach {
  left_turn = LeftTurn.all[rng.below(3)]
  Approach {
    left: if left_turn == :banned { 0 } else { rng.below(150) },
    through: rng.below(1100),
    right: rng.below(150),
    lanes: 2 + rng.below(2),
    left_lanes: match left_turn {
      :banned => 0
      :permitted => rng.below(2)
      :protected => 1 + rng.below(2)
    },
    lane_capacity: 1500 + rng.below(500),
    left_turn,
  }
}

pub fn town_avenue(seed: u64) -> Avenue {
  var rng = random.new(seed)
  units = Units.all[rng.below(2)]
  scale = if units == :us { 3 } else { 1 }
  crossings = List.filled_by(1 + rng.below(8), _ => Crossing {
    block: Length(scale * (80 + rng.below(600))),
    speed: if rng.below(3) == 0 { 25 + rng.below(40) } else { none },
    cross_speed: 20 + rng.below(40),
    widths: [Length(scale * (12 + rng.below(15))), Length(scale * (6 + rng.below(15)))],
    walking_speed: none,
    minimums: none,
    along: [town_approach(edit rng), town_approach(edit rng)],
    across: [
      town_approach(edit rng),
      if rng.below(4) == 0 { none } else { town_approach(edit rng) },
    ],
  })

  Layout {
    units,
    heading: Heading.all[rng.below(4)],
    speed: 25 + rng.below(40),
    crossings,
  }.avenue()
}

// Gives the avenue, and some of its blocks, any wave_speed that a file could.
pub fn with_wave_speeds(take road: Avenue, seed: u64) -> Avenue {
  var rng = random.new(seed)
  if rng.below(3) > 0 { road.wave_speed = 1 + rng.below(road.speed) }
  for index in 1..road.intersections.size {
    speed = road.intersections[index].speed else road.speed
    if rng.below(2) == 0 { road.intersections[index].wave_speed = 1 + rng.below(speed) }
  }

  road
}

// Fixes some of the avenue's arrows, in any order that a file could.
pub fn with_fixed_arrows(take road: Avenue, seed: u64) -> Avenue {
  var rng = random.new(seed)
  for index in 0..road.intersections.size {
    for phase in [1, 5] {
      set_arrow(edit road, index, phase, ArrowOrder.all.get(rng.below(3)))
    }
  }

  without_refused_arrows(road)
}

pub fn set_arrow(edit road: Avenue, index: Int, phase: Int, order: ArrowOrder?) {
  heading = direction(road, phase)
  edit site = road.intersections[index]
  edit place = match heading {
    "north" => site.northbound
    "east" => site.eastbound
    "south" => site.southbound
    else => site.westbound
  }

  if edit place is some(approach) { approach.arrow = order }
}

// Takes out each `arrow` that's a mistake, and checks that the program refuses just those.
pub fn without_refused_arrows(drawn: Avenue) -> Avenue {
  var road = copy drawn, refused = List<(Int, Int)>()
  for index, site in drawn.intersections {
    for phase in [1, 3, 5, 7] {
      if model.is_arrow_allowed(drawn, site, phase) { continue }
      set_arrow(edit road, index, phase, none)
      refused.push((index, phase))
    }
  }

  expect avenue.read(json.encode(road)) == road
  for (index, phase) in refused {
    var wrong = copy road
    site = drawn.intersections[index]
    set_arrow(edit wrong, index, phase, approach_of(drawn, site, phase)?.arrow)
    _ = avenue.read(json.encode(wrong)) catch e {
      expect e.message.starts_with("{site.name}: the {direction(road, phase)}bound arrow ")
      continue
    }

    panic("a mistaken arrow was accepted")
  }

  road
}

// A phase whose times are each what's needed or a little more, or with `may_skimp`, a second less.
fn drawn_row(edit rng: Rng, road: Avenue, index: Int, phase: Int, may_skimp: Bool) -> Row {
  needed = model.times_for(road, index, phase)
  least = [
    max(7, road.intersections[index].min_walk),
    needed.flashing,
    needed.yellow,
    needed.red,
    5,
  ]
  [walk, flashing, yellow, red, arrow] = least.map(seconds => {
    seconds + [0, 0, 0, 0, 1, 3, -1][rng.below(if may_skimp { 7 } else { 6 })]
  }) else panic("there are five")

  green = if phase % 2 == 0 { walk + flashing } else { arrow }
  Row {
    ring: if phase <= 4 { 1 } else { 2 },
    phase,
    movement: if phase is 1 | 5 and rng.below(2) == 0 { "lagging" } else { "" },
    start: 0,
    green,
    yellow,
    red,
    split: green + yellow + red,
    crosswalk: if phase % 2 == 0 { [walk, flashing] } else { [] },
  }
}

// A sheet as another agency might have set it. Its cycle is `cycle`, or longer if that has no room.
pub fn drawn_sheet(edit rng: Rng, road: Avenue, index: Int, cycle: Int) -> Sheet {
  may_skimp = rng.below(4) == 0
  var pairs = [2, 4, 6, 8].map(phase => {
    var pair: List<Row> = [drawn_row(edit rng, road, index, phase, may_skimp)]
    if approach_of(road, road.intersections[index], phase - 1)?.left_turn == :protected {
      arrow = drawn_row(edit rng, road, index, phase - 1, may_skimp)
      pair.insert(if arrow.movement == "lagging" { 1 } else { 0 }, arrow)
    }

    pair
  })

  taken = pairs.map(pair => pair.sum(row => row.split))
  (least_avenue, least_cross) = (max(taken[0], taken[2]), max(taken[1], taken[3]))
  total = max(cycle, least_avenue + least_cross)
  avenue_split = least_avenue + rng.below(total - least_avenue - least_cross + 1)

  // Each through phase takes up what's left of its street's time.
  var rows = List<Row>(), clock = 0
  for at in 0..4 {
    spare = (if at % 2 == 0 { avenue_split } else { total - avenue_split }) - taken[at]
    for edit row in pairs[at] {
      if row.phase % 2 == 0 {
        row.green += spare
        row.split += spare
        row.crosswalk[0] += spare
      }

      rows.push(Row { ..row, start: clock % total })
      clock += row.split
    }
  }

  Sheet { title: "", cycle: total, offset: rng.below(total), phase_2_start: 0, rows }
}
