// Checks a printed report against the rules and the model, with no help from the program's code.
import ../avenue { Avenue, Intersection }
import ./model { approach_of, direction, initials, oncoming_phase, through_phase }
import ./reader {
  Sheet, band_in, band_width, bands_in, diagram_in, estimated_delay_in, marked_seconds,
  number_after, sheets_in, table_under,
}

// Checks all that the report says of its plan.
pub fn check_report(road: Avenue, report: Str) {
  sheets = sheets_in(report)
  expect sheets.size == road.intersections.size
  for index, sheet in sheets {
    check_sheet(sheet, number_after(report, "Cycle"))
    check_times(sheet, road, index)
    check_no_yellow_trap(sheet, road, road.intersections[index])
    check_labels(sheet, road, index)
    check_arrows(sheet, road, road.intersections[index])
  }

  check_bands(road, sheets, report)
  check_overloads(road, sheets, report)
  check_delays(road, sheets, report)
  check_diagram(road, sheets, report, 2, '\\')
  check_diagram(road, sheets, report, 6, '/')
}

fn check_sheet(sheet: Sheet, cycle: Int) {
  expect sheet.cycle == cycle and 0 <= sheet.offset < cycle
  expect sheet.phase_2_start == (sheet.offset + sheet.row(2).start) % cycle
  for ring in [1, 2] {
    var clock = 0
    for row in sheet.rows.filter(row => row.ring == ring) {
      expect row.start == clock and row.split == row.green + row.yellow + row.red
      expect row.green >= 5 and row.yellow >= 3 and row.red >= 1
      if row.phase % 2 == 0 {
        expect row.crosswalk[0] >= 7 and row.crosswalk.sum() == row.green
      }

      clock += row.split
    }

    expect clock == cycle
  }

  compatible = [(1, 5), (1, 6), (2, 5), (2, 6), (3, 7), (3, 8), (4, 7), (4, 8)]
  for a in sheet.rows {
    for b in sheet.rows {
      overlaps = a.start < b.start + b.split and b.start < a.start + a.split
      if a.phase < b.phase and overlaps { expect compatible.has((a.phase, b.phase)) }
    }
  }
}

// Every phase that the file calls for is there once, with the times that its widths and speeds
// need. A kept controller's are those that were entered, and may be longer.
fn check_times(sheet: Sheet, road: Avenue, index: Int) {
  site = road.intersections[index]
  for phase in 1..=8 {
    is_needed = phase % 2 == 0 or approach_of(road, site, phase)?.left_turn == :protected
    expect sheet.rows.count(row => row.phase == phase) == if is_needed { 1 } else { 0 }
  }

  expect shortfalls_on(sheet, road, index) == []
  if site.keep {
    expect some(sheet.as_present()) == site.present
    return
  }

  for row in sheet.rows {
    times = model.times_for(road, index, row.phase)
    expect (row.yellow, row.red) == (times.yellow, times.red)
    if row.phase % 2 == 0 {
      expect row.crosswalk[0] >= site.min_walk and row.crosswalk[1] == times.flashing
    }
  }
}

fn check_no_yellow_trap(sheet: Sheet, road: Avenue, site: Intersection) {
  for phase in [2, 4, 6, 8] {
    if approach_of(road, site, phase)?.left_turn != :permitted { continue }
    if site.keep and approach_of(road, site, oncoming_phase(phase)) is none { continue }
    own = sheet.row(phase)
    expect not sheet.is_green(oncoming_phase(phase), sheet.offset + own.start + own.green)
  }
}

// The rows that the table of shortfalls should have for this sheet.
pub fn shortfalls_on(sheet: Sheet, road: Avenue, index: Int) -> List<List<Text>> {
  site = road.intersections[index]
  var found = List<List<Text>>()
  for row in sheet.rows.sorted_by(row => row.phase) {
    needed = model.times_for(road, index, row.phase)
    var times: List<(Text, Int, Int)> = if row.crosswalk is [walk, flashing] {
      [("walk", walk, max(7, site.min_walk)), ("flashing", flashing, needed.flashing)]
    } else {
      [("green", row.green, 5)]
    }

    times.append([("yellow", row.yellow, needed.yellow), ("red", row.red, needed.red)])
    for (name, given, least) in times {
      if given < least {
        found.push([site.name, name, "{row.phase}", "{given}", "{least}"])
      }
    }

    oncoming = oncoming_phase(row.phase)
    if row.phase % 2 == 0
        and approach_of(road, site, row.phase)?.left_turn == :permitted
        and approach_of(road, site, oncoming) is not none
        and sheet.is_green(oncoming, sheet.offset + row.start + row.green) {
      found.push([site.name, "yellow trap", "{row.phase}"])
    }
  }

  found
}

// A technician wires each phase by its label, so a wrong one would undo every other rule.
fn check_labels(sheet: Sheet, road: Avenue, index: Int) {
  site = road.intersections[index]
  expect sheet.title == "{index + 1}: {site.name}{if site.keep { " (kept)" } else { "" }}"
  for row in sheet.rows {
    heading = initials(road, row.phase)
    if row.phase % 2 == 1 {
      lags = row.start > sheet.row(oncoming_phase(row.phase)).start
      expect row.movement == "{heading} left arrow, {if lags { "lagging" } else { "leading" }}"
      expect not lags or through_phase(row.phase) is 2 | 6
    } else {
      crosswalk = "{direction(road, row.phase % 8 + 2)} crosswalk"
      has_approach = approach_of(road, site, row.phase) is not none
      expect row.movement
        == if has_approach { "{heading} through, {crosswalk}" } else { "{crosswalk} only" }
    }
  }
}

// This goes by the times, and `check_labels` sees that the words agree with them.
fn check_arrows(sheet: Sheet, road: Avenue, site: Intersection) {
  for phase in [1, 3, 5, 7] {
    order = approach_of(road, site, phase)?.arrow else continue
    (arrow, oncoming) = (sheet.row(phase), sheet.row(oncoming_phase(phase)))
    (first, second) = if order == :leading { (arrow, oncoming) } else { (oncoming, arrow) }
    expect first.start + first.split == second.start
  }
}

// The longest run of seconds in which a car can set out, and meet this phase's green everywhere.
fn driven_band(sheets: [Sheet], phase: Int, arrivals: [Int]) -> Int {
  var longest = 0, run = 0
  for second in 0..2 * sheets[0].cycle {
    run += 1
    for index, sheet in sheets {
      if not sheet.is_green(phase, second + arrivals[index]) { run = 0 }
    }

    longest = max(longest, run)
  }

  longest
}

fn check_bands(road: Avenue, sheets: [Sheet], report: Str) {
  times = model.driving_times(road)
  outbound = band_in(report, road, 2)
  inbound = band_in(report, road, 6)
  expect driven_band(sheets, 2, times) == outbound
  expect driven_band(sheets, 6, times.map(time => -time)) == inbound
  if road.intersections.any(site => site.keep) { return }

  // With nothing kept, bands can trade seconds freely. So the busier direction has the narrower one
  // only if one of its greens is too short for the wider.
  (busy, light) = bands_in(report, road)
  shortest_green = sheets.map(sheet => sheet.row(model.phases_by_traffic(road).0).green).min()
  if busy < light { expect shortest_green is some(green) and green < light }

  // It could always have all of that green, and gives some up only for a usable band the other way.
  expect busy >= 5
  if light < 5 { expect some(busy) == shortest_green }
}

// Each direction's row in the diagram shows the sheet's lights, and marks only cars that never
// stop.
fn check_diagram(road: Avenue, sheets: [Sheet], report: Str, phase: Int, mark: u8) {
  step = number_after(report, "Each column is")
  width = band_in(report, road, phase)
  times = model.driving_times(road).map(time => if phase == 2 { time } else { -time })

  diagram = diagram_in(report)
  rows = diagram.lines().filter(line => line.starts_with(initials(road, phase)))
  expect rows.size == sheets.size
  if width == 0 { expect not diagram.has(mark) and not diagram.has('X') }

  for index, sheet in sheets {
    row = sheet.row(phase)
    lights = rows[index].words().get(1) else panic("a row has lights")
    if width >= step { expect lights.has(mark) }
    for column, light in lights.bytes {
      elapsed = (column * step - sheet.offset - row.start).floor_mod(sheet.cycle)
      expected: u8 = if elapsed < row.green {
        '.'
      } else if elapsed < row.green + row.yellow {
        '='
      } else {
        '#'
      }

      expect (if light == mark { '.' } else { light }) == expected

      // A band that's narrower than a column is drawn wider than it is.
      if light != mark or width < step { continue }
      for other in 0..sheets.size {
        expect sheets[other].is_green(phase, column * step - times[index] + times[other])
      }
    }
  }

  if width < step { return }
  for index, text in diagram.split_text("\n{initials(road, 2)}").list()[1..sheets.size] {
    marks = "{text}\n".lines()[2..].map(line => marked_seconds(line, mark, step))
    check_block(sheets, phase, times, index + 1, marks)
  }
}

// The lines between two signals are evenly spaced along the block. Each shows the band, and marks
// only cars that never stop.
fn check_block(sheets: [Sheet], phase: Int, times: [Int], index: Int, marks: [List<Int>]) {
  expect not marks.is_empty()
  for line, seconds in marks {
    driven = times[index - 1] + (times[index] - times[index - 1]) * (line + 1) / (marks.size + 1)
    expect not seconds.is_empty()
    for other, sheet in sheets {
      expect seconds.all(second => sheet.is_green(phase, second - driven + times[other]))
    }
  }
}

fn check_overloads(road: Avenue, sheets: [Sheet], report: Str) {
  var expected = List<List<Text>>(), total = 0
  for index, sheet in sheets {
    site = road.intersections[index]
    for queue in model.queues_at(road, site) {
      capacity = queue.capacity(sheet.row(queue.phase).green, sheet.cycle)
      excess = queue.vehicles - capacity
      if excess <= 0 { continue }
      expected.push([site.name, queue.name, "{queue.vehicles}", "{capacity}", "{excess}"])
      total += excess
    }
  }

  expect table_under(report, "OVERLOADED APPROACHES") == expected
  expect report.contains("No approach is overloaded.") == expected.is_empty()
  expect table_under(report, "CYCLES COMPARED")
      .filter(row => row[0].ends_with("chosen"))
      .map(row => row[3])
    == ["{total}"]
}

// Whether the cell is this number, rounded to so many places.
fn is_rounded(cell: Str, number: F64, places: Int) -> Bool {
  printed = cell.to_float() else return false
  (printed - number).abs() <= 0.5 / 10.0.powi(places) + number * 1e-12
}

fn check_delays(road: Avenue, sheets: [Sheet], report: Str) {
  var seconds = 0.0
  for index, sheet in sheets {
    queues = model.queues_at(road, road.intersections[index])
    expect sheet.traffic.map(row => (row[0], row[1]))
      == queues.map(queue => (queue.name, "{queue.vehicles}"))
    for at, queue in queues {
      (green, cycle) = (sheet.row(queue.phase).green, sheet.cycle)
      expect is_rounded(sheet.traffic[at][2], queue.load(green, cycle), 2)
      expect is_rounded(sheet.traffic[at][3], queue.delay(green, cycle), 1)
      seconds += F64(queue.vehicles) * queue.delay(green, cycle)
    }
  }

  expect is_rounded(estimated_delay_in(report), seconds / 3600.0, 1)
}

// The sheet's vehicle-hours of delay and its excess.
fn score_of(sheet: Sheet, road: Avenue, index: Int) -> (F64, Int) {
  var hours = 0.0, excess = 0
  for queue in model.queues_at(road, road.intersections[index]) {
    green = sheet.row(queue.phase).green
    hours += F64(queue.vehicles) * queue.delay(green, sheet.cycle) / 3600.0
    excess += max(queue.vehicles - queue.capacity(green, sheet.cycle), 0)
  }

  (hours, excess)
}

// Checks all that the report says of the present timings. `entered` has a sheet for each
// intersection, but only those with a `present` count.
pub fn check_before_and_after(road: Avenue, entered: [Sheet], report: Str) {
  listed =
    List.filled_by(entered.size, i => i).filter(i => road.intersections[i].present is not none)
  rows = table_under(report, "BEFORE AND AFTER")
  expect rows.size == listed.size
  for at, index in listed {
    (before, after) =
      (score_of(entered[index], road, index), score_of(sheets_in(report)[index], road, index))
    expect rows[at][..2] == [road.intersections[index].name, "{entered[index].cycle}"]
    expect is_rounded(rows[at][2], before.0, 1) and is_rounded(rows[at][3], after.0, 1)
    expect rows[at][4..] == ["{before.1}", "{after.1}"]
  }

  shortfalls = listed.flat_map(index => shortfalls_on(entered[index], road, index))
  expect table_under(report, "SHORTFALLS IN THE PRESENT TIMING") == shortfalls
  expect report.contains("has no shortfall.") == (listed.size > 0 and shortfalls.is_empty())

  row = table_under(report, "CYCLES COMPARED")[0]
  expect (row[0] == "present") == (listed.size == entered.size)
  if row[0] != "present" { return }

  scores = listed.map(index => score_of(entered[index], road, index))
  expect is_rounded(row[2], scores.sum(score => score.0), 1)
  expect row[3] == "{scores.sum(score => score.1)}"
  if entered.any(sheet => sheet.cycle != entered[0].cycle) {
    expect [row[1], row[4], row[5]] == ["mixed", "none", "none"]
    return
  }

  times = model.driving_times(road)
  expect row[1] == "{entered[0].cycle}"
  expect band_width(row[4]) == driven_band(entered, 2, times)
  expect band_width(row[5]) == driven_band(entered, 6, times.map(time => -time))
}
