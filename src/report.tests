// These tests print reports and read them back. The reader, the checks and the generators that they
// use are in testing/.
import random
import ./avenue { Approach }
import ./testing/checks { check_before_and_after, check_report, shortfalls_on }
import ./testing/generators {
  Layout, drawn_sheet, set_arrow, town_avenue, with_fixed_arrows, with_wave_speeds,
  without_refused_arrows,
}
import ./testing/model
import ./testing/reader {
  Row, bands_in, intervals_in, numbers_in, plan_in, sheets_in, table_under, traffic_in,
}
import ./testing/samples { alder }

const extra_delay = 10  // The command's default.

// The seconds by which a test's cycle is above the shortest. Half a minute is enough for the splits
// to differ, and a longer cycle would only slow the search.
type Spare = Int where 0 <= it <= 31

fn refusal_at(road: Avenue, cycle: Int) -> Text {
  _ = plan.study(road, cycle, cycle, extra_delay) catch e { return e.message }
  panic("a cycle of {cycle} s was accepted")
}

// Asks for a cycle that's too short, and reads what's needed from the refusal.
fn shortest_cycle(road: Avenue) -> Int {
  (_, some(need)) = refusal_at(road, 1).cut_text(" needs a cycle of ") else panic("another refusal")
  numbers_in(need)[0]
}

fn report_between(road: Avenue, shortest: Int, longest: Int) -> Text {
  render(road, plan.study(road, shortest, longest, extra_delay))
}

fn report_at(road: Avenue, cycle: Int) -> Text { report_between(road, cycle, cycle) }

// ---- Cases that were worked out by hand

test "each overloaded approach is listed with its excess" {
  // Market Street's arrows get 5 s of 87, which carry 1800 × 5 / 87 / 1.05 = 98.5 cars an hour.
  expect overload_table(alder(), plan.plan_for(alder(), 87)) == """
    OVERLOADED APPROACHES
    Intersection   Approach       Vehicles/h  Capacity  Excess
    Market Street  EB left lanes         150        98      52
    Market Street  WB left lanes         120        98      22
    Market Street  NB left lanes         110        98      12

    """
  expect overload_table(alder(), plan.plan_for(alder(), 97)) == "No approach is overloaded.\n"
}

test "an approach is listed from its first vehicle over capacity" {
  // At its shortest cycle, Mill Street gives the avenue 18 s of 55, so a lane carries 589.09 cars.
  var road = Avenue { ..alder(), intersections: [alder().intersections[0]] }
  excess = each(0..=10)
  road.intersections[0].eastbound = Approach { through: 589 + excess, lanes: 1 }
  listed =
    overload_table(road, plan.plan_for(road, 55)).lines().filter(line => line.starts_with("Mill"))
  expect listed.map(line => numbers_in(line))
    == if excess == 0 { [] } else { [[589 + excess, 589, excess]] }
}

test "a flood of traffic takes nothing from the pedestrians" {
  var road = alder()
  road.intersections[0].eastbound = Approach { through: 100_000, lanes: 20 }
  report = report_at(road, 100)
  check_report(road, report)
  expect sheets_in(report)[0].rows[1] == Row {
    ring: 1,
    phase: 4,
    movement: "SB through, west crosswalk",
    start: 69,
    green: 25,
    yellow: 3,
    red: 3,
    split: 31,
    crosswalk: [7, 18],
  }

  expect report.contains("Mill Street   EB through lanes      100000     22680   77320")
}

test "each present timing is scored at its own cycle, beside the plan" {
  road = avenue.read(samples.short_cedar_json())
  expect before_and_after(road, score_present(road), plan.plan_for(road, 80)) == """
    BEFORE AND AFTER
    Intersection  Cycle before  Delay before  Delay after  Excess before  Excess after
    Mill Street             70          10.9          9.2              0             0
    Quarry Road             70          35.6         20.7             24             0
    Tanner Lane             70           5.1          5.2              0             0

    """
}

test "shortfalls are listed by intersection, and a yellow trap has no times" {
  road = avenue.read(samples.short_cedar_json())
  expect shortfall_table(road, score_present(road)) == """
    SHORTFALLS IN THE PRESENT TIMING
    Intersection  Shortfall    Phase  Present  Needed
    Mill Street   yellow           2        3       4
    Mill Street   yellow trap      2
    Mill Street   yellow           6        3       4
    Quarry Road   flashing         4       12      14
    Quarry Road   red              4        1       2
    Quarry Road   green            5        4       5
    Tanner Lane   walk             4        8      10
    Tanner Lane   flashing         8       12      14

    """
}

// ---- Whole reports

test "the example's sheets keep the rules, and give the printed bands" {
  for cycle in [87, 100, 125, 150] { check_report(alder(), report_at(alder(), cycle)) }
}

test "any avenue's report keeps the rules, and gives the printed bands" (
  layout: Layout,
  spare: Spare,
) {
  road = layout.avenue()
  check_report(road, report_at(road, shortest_cycle(road) + spare))
}

test "a town's report keeps the rules, with a choice of cycles" (seed: u64, spare: Spare) {
  road = town_avenue(seed)
  shortest = shortest_cycle(road) + spare
  check_report(road, report_between(road, shortest, shortest + 2))
}

// ---- Wave speeds

fn check_wave_speeds(road: Avenue, seed: u64, spare: Spare) {
  slowed = with_wave_speeds(road, seed)
  expect shortest_cycle(slowed) == shortest_cycle(road)

  cycle = shortest_cycle(road) + spare
  usual = report_at(road, cycle)
  report = report_at(slowed, cycle)
  check_report(slowed, report)
  expect intervals_in(report) == intervals_in(usual)
  expect traffic_in(report) == traffic_in(usual)
}

test "wave speeds move any avenue's bands, and change no interval, load or delay" (
  layout: Layout,
  seed: u64,
  spare: Spare,
) {
  check_wave_speeds(layout.avenue(), seed, spare)
}

test "wave speeds move a town's bands, and change no interval, load or delay" (
  town: u64,
  seed: u64,
  spare: Spare,
) {
  check_wave_speeds(town_avenue(town), seed, spare)
}

// ---- Fixed arrows

test "fixed arrows change no interval, load or delay, and never give better bands" (
  town: u64,
  seed: u64,
  spare: Spare,
) {
  road = town_avenue(town)
  fixed = with_fixed_arrows(road, seed)
  cycle = shortest_cycle(road) + spare
  free = report_at(road, cycle)
  report = report_at(fixed, cycle)
  check_report(fixed, report)
  expect intervals_in(report) == intervals_in(free)
  expect traffic_in(report) == traffic_in(free)

  (bands, free_bands) = (bands_in(report, road), bands_in(free, road))
  expect model.standing(bands.0, bands.1) <= model.standing(free_bands.0, free_bands.1)
}

// This is so only if every tie falls the same way with fixed arrows as without them.
test "fixing some arrows as a plan runs them gives that report again" (
  town: u64,
  seed: u64,
  spare: Spare,
) {
  var road = town_avenue(town), rng = random.new(seed)
  cycle = shortest_cycle(road) + spare
  printed = report_at(road, cycle)
  for index, sheet in sheets_in(printed) {
    for row in sheet.rows {
      if row.phase is not 1 | 5 or rng.below(3) == 0 { continue }
      set_arrow(
        edit road,
        index,
        row.phase,
        if row.movement.ends_with("lagging") { :lagging } else { :leading },
      )
    }
  }

  expect report_at(road, cycle) == printed
}

// ---- Present timings and kept controllers

// `keeps` has a bit for each intersection.
fn check_round_trip(take road: Avenue, spare: Spare, keeps: u8) {
  cycle = shortest_cycle(road) + spare
  printed = report_at(road, cycle)
  for index, sheet in sheets_in(printed) {
    road.intersections[index].present = sheet.as_present()
    road.intersections[index].keep = ((keeps >> index) & 1) == 1
  }

  report = report_at(road, cycle)
  expect plan_in(report.replace(" (kept)", "")) == plan_in(printed)
  expect report.contains("\nThe present timing has no shortfall.\n")

  scores = table_under(report, "BEFORE AND AFTER")
  expect scores.map(row => row[0]) == road.intersections.map(site => site.name)
  for row in scores {
    expect (row[1], row[2], row[4]) == ("{cycle}", row[3], row[5])
  }

  [present, chosen] = table_under(report, "CYCLES COMPARED") else panic("there are two rows")
  expect present[0] == "present" and present[1..] == chosen[1..]
}

test "any avenue's plan, entered as the present timing, scores the same and can be kept" (
  layout: Layout,
  seed: u64,
  spare: Spare,
  keeps: u8,
) {
  check_round_trip(with_wave_speeds(layout.avenue(), seed), spare, keeps)
}

test "a town's plan, entered as the present timing, scores the same and can be kept" (
  town: u64,
  spare: Spare,
  keeps: u8,
) {
  check_round_trip(town_avenue(town), spare, keeps)
}

const reasons_not_to_keep: List<Text> = [
  "can't be kept with a shortfall",
  "the kept cycles differ",
  "is kept with a cycle of",
]

fn check_present_timings(take road: Avenue, seed: u64) {
  var rng = random.new(seed)
  cycle = shortest_cycle(road) + rng.below(50)
  untouched = report_at(road, cycle)
  entered = List.filled_by(road.intersections.size, i => drawn_sheet(edit rng, road, i, cycle))
  has_all = rng.below(3) > 0
  for index, sheet in entered {
    if has_all or rng.below(2) == 0 { road.intersections[index].present = sheet.as_present() }
  }

  scored = report_at(road, cycle)
  expect plan_in(scored) == plan_in(untouched)
  check_before_and_after(road, entered, scored)

  // Some are now kept, one at a time, less any `arrow` that they go against. Just those that have a
  // shortfall or another cycle are refused.
  for index, sheet in entered {
    if road.intersections[index].present is none or rng.below(3) == 0 { continue }
    road.intersections[index].keep = true
    road = without_refused_arrows(road)
    if sheet.cycle != cycle or shortfalls_on(sheet, road, index) != [] {
      message = refusal_at(road, cycle)
      expect reasons_not_to_keep.any(reason => message.contains(reason))
      road.intersections[index].keep = false
    }
  }

  if not road.intersections.any(site => site.keep) { return }
  report = report_between(road, 1, 600)
  expect table_under(report, "CYCLES COMPARED").count(row => row[0] != "present") == 1
  check_report(road, report)
  check_before_and_after(road, entered, report)
}

test "any avenue's present timings are scored, and those with no shortfall can be kept" (
  layout: Layout,
  seed: u64,
) {
  check_present_timings(with_wave_speeds(layout.avenue(), seed), seed)
}

test "a town's present timings are scored, and those with no shortfall can be kept" (
  town: u64,
  seed: u64,
) {
  check_present_timings(town_avenue(town), seed)
}

test "present timings are scored and kept in a town with fixed arrows" (
  town: u64,
  arrows: u64,
  seed: u64,
) {
  check_present_timings(with_fixed_arrows(town_avenue(town), arrows), seed)
}
