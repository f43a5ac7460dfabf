// Everything that the command prints for a study.
import ./avenue { Avenue, has_distinct_names }
import ./diagram
import ./overloads { Overload, find_overloads }
import ./plan { Plan, Study, has_best_bands, is_safe, runs_arrows_as_given }
import ./safety { invites_no_speeding }
import ./scores { Before, Score, present_wave, score, score_present }
import ./sheet { lanes_name, table_of, timing_sheet }
import ./shortfalls { find_shortfalls }
import ./traffic { lane_groups }
import ./wave { Band, Wave }

pub fn render(road: Avenue, study: Study) -> Text {
  // Whatever comes between the study and the report, the plan that's printed keeps the rules.
  proved require study.chosen < study.plans.size
  proved require is_safe(study.plans[study.chosen], road)
  proved require has_best_bands(study.plans[study.chosen], road)
  proved require runs_arrows_as_given(study.plans[study.chosen], road)
  proved require invites_no_speeding(road)
  proved require has_distinct_names(road)

  chosen = study.plans[study.chosen]
  present = score_present(road)
  var sections: List<Text> = [summary(road, chosen), overload_table(road, chosen)]
  if not present.is_empty() {
    sections.append([before_and_after(road, present, chosen), shortfall_table(road, present)])
  }

  sections.append([comparison(road, study, present), diagram.draw(road, chosen)])
  for index, signal in chosen.wave.signals { sections.push(timing_sheet(road, index, signal)) }
  sections.join("\n")
}

fn summary(road: Avenue, chosen: Plan) -> Text {
  var rows: List<List<Text>> = [["Cycle", "{chosen.cycle} s"]]
  for band in [chosen.wave.outbound, chosen.wave.inbound] {
    rows.push(["Band {road.heading_of(band.side).name}", band_text(band, chosen.cycle)])
  }

  rows.push(["Estimated delay", "{delay_text(chosen.score.delay)} vehicle-hours an hour"])
  "{road.name}\n\n{table_of(rows, word_columns: 2)}"
}

fn band_text(band: Band, cycle: Int) -> Text {
  if band.width == 0 { return "none" }
  "{band.width} s ({(100.0 * F64(band.width) / F64(cycle)).to_fixed(0)}%)"
}

fn delay_text(vehicle_seconds: F64) -> Text { (vehicle_seconds / 3600.0).to_fixed(1) }

fn overload_table(road: Avenue, chosen: Plan) -> Text {
  overloads = find_overloads(road, chosen)
  if overloads.is_empty() { return "No approach is overloaded.\n" }

  var rows: List<List<Text>> = [["Intersection", "Approach", "Vehicles/h", "Capacity", "Excess"]]
  rows.append(overloads.map(overload => overload_row(road, overload)))
  "OVERLOADED APPROACHES\n{table_of(rows, word_columns: 2)}"
}

fn overload_row(road: Avenue, overload: Overload) -> List<Text> {
  [
    road.intersections[overload.index].name,
    lanes_name(road, overload.group),
    "{overload.group.vehicles}",
    "{overload.group.vehicles - overload.excess}",
    "{overload.excess}",
  ]
}

fn before_and_after(road: Avenue, present: [Before], chosen: Plan) -> Text {
  var rows: List<List<Text>> = [
    [
      "Intersection", "Cycle before", "Delay before", "Delay after", "Excess before",
      "Excess after",
    ],
  ]
  for before in present {
    site = road.intersections[before.index]
    after = score(chosen.wave.signals[before.index].timing, lane_groups(road, site))
    rows.push([
      site.name,
      "{before.signal.timing.cycle()}",
      delay_text(before.score.delay),
      delay_text(after.delay),
      "{before.score.excess}",
      "{after.excess}",
    ])
  }

  "BEFORE AND AFTER\n{table_of(rows, word_columns: 1)}"
}

fn shortfall_table(road: Avenue, present: [Before]) -> Text {
  var rows: List<List<Text>> = [["Intersection", "Shortfall", "Phase", "Present", "Needed"]]
  for before in present {
    name = road.intersections[before.index].name
    for found in find_shortfalls(before.signal.timing, road, before.index) {
      phase = "{found.phase.number()}"
      rows.push(match found.fault {
        :too_short(interval, given, needed) => [name, interval.name, phase, "{given}", "{needed}"]
        :yellow_trap => [name, "yellow trap", phase]
      })
    }
  }

  if rows.size == 1 { return "The present timing has no shortfall.\n" }
  "SHORTFALLS IN THE PRESENT TIMING\n{table_of(rows, word_columns: 2)}"
}

// Shows enough of the other cycles to judge what the choice cost.
fn comparison(road: Avenue, study: Study, present: [Before]) -> Text {
  (outbound, inbound) = (road.heading_of(:outbound).short, road.heading_of(:inbound).short)
  var rows: List<List<Text>> = [
    ["", "Cycle", "Delay", "Excess", "{outbound} band", "{inbound} band"],
  ]
  if present.size == road.intersections.size {
    var total = Score {}
    for before in present { total = total.plus(before.score) }
    rows.push(cycle_row("present", total, present_wave(present)))
  }

  for index, plan in study.plans {
    var notes = List<Str>()
    if index == 0 { notes.push("shortest") }
    if index == study.baseline { notes.push("baseline") }
    if index == study.chosen { notes.push("chosen") }
    if notes.is_empty() and plan.cycle % 10 != 0 { continue }

    rows.push(cycle_row(notes.join(", "), plan.score, plan.wave))
  }

  "CYCLES COMPARED\n{table_of(rows, word_columns: 1)}"
}

// Controllers whose cycles differ have no wave.
fn cycle_row(label: Str, total: Score, bands: read Wave?) -> List<Text> {
  (delay, excess) = (delay_text(total.delay), "{total.excess}")
  found = bands else return [label, "mixed", delay, excess, "none", "none"]
  cycle = found.signals[0].timing.cycle()
  [
    label,
    "{cycle}",
    delay,
    excess,
    band_text(found.outbound, cycle),
    band_text(found.inbound, cycle),
  ]
}
