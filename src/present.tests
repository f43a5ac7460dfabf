import ./avenue
import ./testing/samples { cedar_json, mill_rows, present_json, quarry_rows, tanner_rows, verdict }
import ./timing { Slot }

// The verdict on Mill Street's timing after a piece of its rows is replaced.
fn mill_verdict(before: Str, after: Str) -> Text {
  verdict(cedar_json(mill: present_json(0, mill_rows.replace(before, after))))
}

test "a present timing is accepted, with its phases in any order" {
  source = cedar_json(
    present_json(12, mill_rows.split(',').list().reversed().join(",")),
    present_json(33, quarry_rows),
    present_json(39, tanner_rows),
  )
  expect avenue.read(source).intersections.map(site => site.present?.cycle() else 0) == [80, 80, 80]
}

test "the phases are exactly those on the sheet, once each" {
  (before, after) = each(
    ("1 8 4 3, ", ""),
    (", 8 24 3 2 14", ""),  // There's no approach, but the phase still runs for its crosswalk.
    ("1 8 4 3", "5 8 4 3"),
    ("1 8 4 3", "1 8 4 3, 5 8 4 3"),
    ("1 8 4 3", "1 8 4 3, 1 8 4 3"),
    ("8 24 3 2 14", "4 24 3 2 14"),
    ("1 8 4 3", "1 8 4 3, 9 8 4 3"),
    ("1 8 4 3", "0 8 4 3"),
    ("1 8 4 3", "-1 8 4 3"),
  )
  expect mill_verdict(before, after)
    == "Mill Street: present needs exactly the phases 1, 2, 4, 6, 8, once each"
  expect verdict(cedar_json(tanner: `"present": {"offset": 0, "phases": []},`))
    == "Tanner Lane: present needs exactly the phases 2, 4, 6, 8, once each"
}

test "each phase has the fields that go with it, and a green that holds its flashing" {
  (before, after, expected) = each(
    ("2 30 4 2 11", "2 30 4 2", "2 needs its flashing"),
    ("1 8 4 3", "1 8 4 3 0", "1 is an arrow, and takes no flashing"),
    ("2 30 4 2 11", "2 30 4 2 11 lagging", "2 can't be lagging, since only 1 and 5 can"),
    ("1 8 4 3", "1 0 12 3", "1 can't have a green of 0"),
    ("2 30 4 2 11", "2 0 34 2 0", "2 can't have a green of 0"),
    ("2 30 4 2 11", "2 30 4 2 31", "2 can't have a flashing above its green"),
  )
  expect mill_verdict(before, after) == "Mill Street: present phase {expected}"
}

test "the cross street's arrows can't lag" {
  rows = "1 9 4 3, 2 9 4 3 1, 3 9 4 3, 4 9 4 3 1, 5 9 4 3, 6 9 4 3 1, 7 9 4 3, 8 9 4 3 1"
  phase = each(1, 3, 5, 7)
  field = present_json(0, rows.replace("{phase} 9 4 3", "{phase} 9 4 3 lagging"))
  expect verdict(samples.alder_json.replace(`"Market Street",`, `"Market Street",` + field))
    == if phase is 1 | 5 {
      "accepted"
    } else {
      "Market Street: present phase {phase} can't be lagging, since only 1 and 5 can"
    }
}

test "unsafe times aren't mistakes, and nor is saying that a phase doesn't lag" {
  expect mill_verdict("2 30 4 2 11", each("2 36 0 0 0", "2 30 4 2 30", "2 1 4 31 1")) == "accepted"
  expect mill_verdict("1 8 4 3", "1 8 4 3 lagging") == "accepted"

  field = present_json(0, mill_rows).replace(`"green"`, `"lagging": false, "green"`)
  expect verdict(cedar_json(mill: field)) == "accepted"
}

test "the rings give each street the same time" {
  expect mill_verdict("1 8 4 3", "1 8 4 4")
    == "Mill Street: present gives the avenue 52 s in ring 1, but 51 s in ring 2"
  expect mill_verdict("8 24 3 2", "8 24 4 2")
    == "Mill Street: present gives the cross street 29 s in ring 1, but 30 s in ring 2"
}

test "the cycle is at most 600 s, however large the times are" {
  expect mill_verdict(" 24 ", " 544 ") == "accepted"
  expect mill_verdict(" 24 ", " 545 ")
    == "Mill Street: the present cycle of 601 s can't be above 600 s"

  huge = Int.max_value()
  expect mill_verdict("24 3 2", each("{huge} 3 2", "24 {huge} 2", "24 3 {huge}"))
    == "Mill Street: present phase 4 takes the cycle above 600 s"
}

test "the offset is below the cycle" {
  expect verdict(cedar_json(mill: present_json(79, mill_rows))) == "accepted"
  expect verdict(cedar_json(mill: present_json(each(80, Int.max_value()), mill_rows)))
    == "Mill Street: the present offset has to be below its cycle of 80 s"
}

test "only a present timing can be kept" {
  expect verdict(cedar_json(quarry: `"keep": true,`))
    == "Quarry Road: keep needs present, the timing to keep"
  expect verdict(cedar_json(quarry: `"keep": false,`)) == "accepted"
}

test "no time is negative" {
  (row, field) = each(
    ("2 -30 4 2 11", "green"),
    ("2 30 -4 2 11", "yellow"),
    ("2 30 4 -2 11", "red"),
    ("2 30 4 2 -11", "flashing"),
  )
  expect mill_verdict("2 30 4 2 11", row)
    == "\"intersections[0].present.phases[1].{field}\": must be at least 0"
  expect verdict(cedar_json(mill: present_json(-1, mill_rows)))
    == `"intersections[0].present.offset": must be at least 0`
}

test "a present timing runs each phase as it was entered" {
  road = avenue.read(cedar_json(quarry: present_json(33, quarry_rows)))
  quarry = road.intersections[1]
  present = quarry.present else panic("it has a present timing")
  expect in_number_order.map(phase => present.timing(road, quarry).slot(phase)) == [
    Slot { start: 35, green: 7, yellow: 4, red: 3, walk: 0, flashing: 0 },
    Slot { start: 0, green: 28, yellow: 5, red: 2, walk: 12, flashing: 16 },
    Slot { start: 49, green: 0, yellow: 0, red: 0, walk: 0, flashing: 0 },
    Slot { start: 49, green: 24, yellow: 5, red: 2, walk: 9, flashing: 15 },
    Slot { start: 0, green: 9, yellow: 4, red: 3, walk: 0, flashing: 0 },
    Slot { start: 16, green: 27, yellow: 4, red: 2, walk: 9, flashing: 18 },
    Slot { start: 49, green: 0, yellow: 0, red: 0, walk: 0, flashing: 0 },
    Slot { start: 49, green: 24, yellow: 5, red: 2, walk: 9, flashing: 15 },
  ]
}
