// These tests read the printed report as a technician would, and check it with no help from the
// code.
import ./avenue { Approach, Distance, Heading, Intersection, Speed, Units, Width }
import ./samples { alder }

// A row of a timing sheet.
data Row {
  ring: Int,
  phase: Int,
  start: Int,
  green: Int,
  yellow: Int,
  red: Int,
  split: Int,
  crosswalk: List<Int>,
}

data Sheet { cycle: Int, offset: Int, rows: List<Row> }

fn numbers_in(line: Str) -> List<Int> { line.words().filter_map(word => word.to_int()) }

fn read_sheet(text: Str) -> Sheet {
  lines = text.lines()
  [cycle, offset, ..] = numbers_in(lines[1]) else panic("a sheet begins with its cycle and offset")
  var rows = List<Row>()
  for line in lines[2..] {
    numbers = numbers_in(line)
    [ring, phase, start, green, yellow, red, split, ..] = numbers else continue
    rows.push(Row { ring, phase, start, green, yellow, red, split, crosswalk: numbers[7..] })
  }

  Sheet { cycle, offset, rows }
}

fn Sheet.is_green(self, phase: Int, second: Int) -> Bool {
  @rows.any(
    row => row.phase == phase and 0 <= (second - @offset).floor_mod(@cycle) - row.start < row.green
  )
}

fn check_sheet(sheet: Sheet, cycle: Int) {
  expect sheet.cycle == cycle and 0 <= sheet.offset < cycle
  for ring in [1, 2] {
    var clock = 0
    for row in sheet.rows.filter(row => row.ring == ring) {
      expect row.start == clock and row.split == row.green + row.yellow + row.red
      expect row.green >= 5 and row.yellow >= 3 and row.red >= 1
      if row.phase % 2 == 0 {
        expect row.crosswalk[0] >= 7 and row.crosswalk.sum() == row.green
      }

      clock += row.split
    }

    expect clock == cycle
  }

  compatible = [(1, 5), (1, 6), (2, 5), (2, 6), (3, 7), (3, 8), (4, 7), (4, 8)]
  for a in sheet.rows {
    for b in sheet.rows {
      overlaps = a.start < b.start + b.split and b.start < a.start + a.split
      if a.phase < b.phase and overlaps { expect compatible.has((a.phase, b.phase)) }
    }
  }
}

// The longest run of seconds in which a car can set out, and meet this phase's green everywhere.
fn driven_band(sheets: [Sheet], phase: Int, arrivals: [Int]) -> Int {
  var longest = 0, run = 0
  for second in 0..2 * sheets[0].cycle {
    run += 1
    for index, sheet in sheets {
      if not sheet.is_green(phase, second + arrivals[index]) { run = 0 }
    }

    longest = max(longest, run)
  }

  longest
}

fn printed_number(report: Str, label: Str) -> Int {
  line = report.lines().first_where(line => line.starts_with(label)) else panic("no {label}")
  if line.ends_with("none") { 0 } else { numbers_in(line)[0] }
}

fn check_report(road: Avenue, report: Str) {
  sheets = report.split_text("CONTROLLER ").list()[1..].map(text => read_sheet(text))
  expect sheets.size == road.intersections.size
  for sheet in sheets { check_sheet(sheet, printed_number(report, "Cycle")) }

  times = road.travel_times()
  expect driven_band(sheets, 2, times)
    == printed_number(report, "Band {road.heading_of(:outbound).name}")
  expect driven_band(sheets, 6, times.map(time => -time))
    == printed_number(report, "Band {road.heading_of(:inbound).name}")
}

test "the example's sheets keep the rules, and give the printed bands" {
  for cycle in [87, 100, 125, 150] {
    check_report(alder(), render(alder(), plan.study(alder(), cycle, cycle, 10)))
  }
}

// With these, some cycle of up to ten minutes always fits.
type Across = Width where it <= 90
type Driving = Speed where it >= 10

data Crossing {
  block: Distance,
  speed: Driving,
  widths: [Across; 2],
  along: [Approach; 2],
  across: [Approach?; 2],
}

test "so do any avenue's" (crossings: [Crossing; 3], units: Units, is_reversed: Bool, spare: u8) {
  intersections = List.filled_by(3, index => {
    crossing = crossings[index]
    Intersection {
      name: "Street",
      distance: if index == 0 { none } else { crossing.block },
      speed: if index == 0 { none } else { crossing.speed },
      cross_speed: crossing.speed,
      avenue_width: crossing.widths[0],
      cross_width: crossing.widths[1],
      northbound: crossing.along[0],
      southbound: crossing.along[1],
      eastbound: crossing.across[0],
      westbound: crossing.across[1],
    }
  })

  heading: Heading = if is_reversed { :southbound } else { :northbound }
  road = Avenue { name: "Avenue", units, heading, speed: 30, intersections }
  _ = plan.study(road, 1, 1, 10) catch e {
    cycle = e.needed + spare / 8
    return check_report(road, render(road, plan.study(road, cycle, cycle, 10)))
  }

  panic("a cycle of one second can't fit")
}

test "each overloaded approach is listed with its excess" {
  // Market Street's arrows get 5 s of 87, which carry 1800 × 5 / 87 / 1.05 = 98.5 cars an hour.
  expect overload_table(alder(), plan.plan_for(alder(), 87)) == """
    OVERLOADED APPROACHES
    Intersection   Approach       Vehicles/h  Capacity  Excess
    Market Street  EB left lanes         150        98      52
    Market Street  WB left lanes         120        98      22
    Market Street  NB left lanes         110        98      12

    """
  expect overload_table(alder(), plan.plan_for(alder(), 97)) == "No approach is overloaded.\n"
}

test "an approach is listed from its first vehicle over capacity" {
  // At its shortest cycle, Mill Street gives the avenue 18 s of 55, so a lane carries 589.09 cars.
  var road = Avenue { ..alder(), intersections: [alder().intersections[0]] }
  excess = each(0..=10)
  road.intersections[0].eastbound = Approach { through: 589 + excess, lanes: 1 }
  listed =
    overload_table(road, plan.plan_for(road, 55)).lines().filter(line => line.starts_with("Mill"))
  expect listed.map(line => numbers_in(line))
    == if excess == 0 { [] } else { [[589 + excess, 589, excess]] }
}

test "a flood of traffic takes nothing from the pedestrians" {
  var road = alder()
  road.intersections[0].eastbound = Approach { through: 100_000, lanes: 20 }
  report = render(road, plan.study(road, 100, 100, 10))
  check_report(road, report)
  expect read_sheet(report.split_text("CONTROLLER ").list()[1]).rows[1] == Row {
    ring: 1,
    phase: 4,
    start: 69,
    green: 25,
    yellow: 3,
    red: 3,
    split: 31,
    crosswalk: [7, 18],
  }

  expect report.contains("Mill Street   EB through lanes      100000     22680   77320")
}
