// The timing sheet that a technician takes to one controller.
import unicode
import ./avenue { Avenue }
import ./phases { Phase, Ring, Side }
import ./timing { Timing }
import ./traffic { LaneGroup, lane_groups }
import ./wave { Signal }

pub fn timing_sheet(road: Avenue, index: Int, signal: Signal) -> Text {
  site = road.intersections[index]
  cycle = signal.timing.cycle()
  coordinated = signal.timing.slot(Phase { side: :outbound, turn: :through })

  var sheet = "CONTROLLER {index + 1}: {site.name}{if signal.is_kept { " (kept)" } else { "" }}\n"
  sheet.add("Cycle {cycle} s, offset {signal.offset} s. ")
  sheet.add(
    "Phase 2 turns green at second {(signal.offset + coordinated.start) % cycle} of the master cycle.\n\n"
  )
  sheet.add(interval_table(road, index, signal.timing))

  groups = lane_groups(road, site)
  if not groups.is_empty() { sheet.add("\n" + traffic_table(road, groups, signal.timing)) }
  sheet
}

// The first `word_columns` columns hold words, and the rest hold numbers.
pub fn table_of(rows: [List<Text>], word_columns: Int) -> Text {
  alignments = List.filled_by(rows[0].size, column => if column < word_columns {
    unicode.Align.left
  } else {
    unicode.Align.right
  })

  unicode.format_table(rows, alignments)
}

fn interval_table(road: Avenue, index: Int, timing: Timing) -> Text {
  var rows: List<List<Text>> = [
    ["Ring", "Phase", "Movement", "Start", "Green", "Yellow", "Red", "Split", "Walk", "Flashing"],
  ]

  for ring in Ring.all {
    var total = 0
    for phase in timing.sequence(ring) {
      slot = timing.slot(phase)
      if slot.split() == 0 { continue }

      var row: List<Text> = [
        "{ring.number}",
        "{phase.number()}",
        movement_name(road, index, timing, phase),
      ]
      for seconds in [slot.start, slot.green, slot.yellow, slot.red, slot.split()] {
        row.push("{seconds}")
      }

      if phase.turn == :through { row.append(["{slot.walk}", "{slot.flashing}"]) }
      rows.push(row)
      total += slot.split()
    }

    rows.push(["{ring.number}", "", "total", "", "", "", "", "{total}"])
  }

  table_of(rows, word_columns: 3)
}

fn movement_name(road: Avenue, index: Int, timing: Timing, phase: Phase) -> Text {
  heading = road.heading_of(phase.side).short
  if phase.turn == :left {
    return "{heading} left arrow, {if timing.order.lags(phase.side) { "lagging" } else { "leading" }}"
  }

  crosswalk = "{leg_on_right(road, phase.side)} crosswalk"
  if road.approach(road.intersections[index], phase.side) is none { return "{crosswalk} only" }
  "{heading} through, {crosswalk}"
}

fn leg_on_right(road: Avenue, side: Side) -> Str {
  match road.heading_of(side) {
    :northbound => "east"
    :eastbound => "south"
    :southbound => "west"
    :westbound => "north"
  }
}

pub fn lanes_name(road: Avenue, group: LaneGroup) -> Text {
  lanes = match (group.lanes, group.phase.turn) {
    (:through, _) => "through lanes"
    (:left, :left) => "left lanes"
    (:left, :through) => "left lanes, yielding"
  }

  "{road.heading_of(group.phase.side).short} {lanes}"
}

fn traffic_table(road: Avenue, groups: [LaneGroup], timing: Timing) -> Text {
  var rows: List<List<Text>> = [["Approach", "Vehicles/h", "Load", "Delay (s)"]]
  for group in groups {
    green = timing.slot(group.phase).green
    rows.push([
      lanes_name(road, group),
      "{group.vehicles}",
      group.load(green, timing.cycle()).to_fixed(2),
      group.delay(green, timing.cycle()).to_fixed(1),
    ])
  }

  table_of(rows, word_columns: 1)
}
