import ./avenue
import ./testing/samples {
  alder_json, cedar_json, mill_rows, present_json, quarry_rows, tanner_rows,
}

// Each shortfall of the one intersection that has a present timing.
fn listed(source: Str) -> List<Text> {
  road = avenue.read(source)
  index = road.intersections.find_where(site => site.present is not none) else panic("none has")
  site = road.intersections[index]
  present = site.present else panic("it was just found")
  find_shortfalls(present.timing(road, site), road, index).map(found => match found.fault {
    :too_short(interval, given, needed) => "{found.phase.number()} {interval.name} {given}/{needed}"
    :yellow_trap => "{found.phase.number()} trap"
  })
}

fn at_mill(rows: Str, more: Str = "") -> List<Text> {
  listed(cedar_json(mill: more + present_json(0, rows)))
}

test "times that are just enough, or longer than needed, are no shortfall" {
  expect at_mill("1 5 4 3, 2 18 4 2 11, 6 30 4 2 11, 4 21 3 2 14, 8 21 3 2 14") == []
  expect listed(cedar_json(quarry: present_json(0, quarry_rows))) == []
}

test "each time that's a second short is listed, by phase and then by interval" {
  expect at_mill("8 19 2 1 13, 4 21 1 0 14, 6 25 3 1 10, 2 16 3 1 10, 1 4 3 2") == [
    "1 green 4/5", "1 yellow 3/4", "1 red 2/3",
    "2 walk 6/7", "2 flashing 10/11", "2 yellow 3/4", "2 red 1/2",
    "4 yellow 1/3", "4 red 0/2",
    "6 flashing 10/11", "6 yellow 3/4", "6 red 1/2",
    "8 walk 6/7", "8 flashing 13/14", "8 yellow 2/3", "8 red 1/2",
  ]
}

test "the min_ fields count" {
  expect at_mill(mill_rows, `"min_walk": 11,`) == ["4 walk 10/11", "8 walk 10/11"]
  expect at_mill(mill_rows, `"min_yellow": 4,`) == ["4 yellow 3/4", "8 yellow 3/4"]
  expect at_mill(mill_rows, `"min_red": 3,`) == ["2 red 2/3", "4 red 2/3", "6 red 2/3", "8 red 2/3"]
}

test "a lagging arrow traps the oncoming left turn, unless the two greens still end together" {
  lagging = mill_rows.replace("1 8 4 3", "1 8 4 3 lagging")
  expect at_mill(lagging) == ["2 trap"]
  expect at_mill(lagging.replace("6 45 4 2", "6 31 4 16")) == ["2 trap"]
  expect at_mill(lagging.replace("6 45 4 2", "6 30 4 17")) == []
}

test "a yellow or a red that's longer than the oncoming one sets a trap, on either street" {
  longer = each("2 43 5 1", "2 43 4 2")
  expect listed(cedar_json(tanner: present_json(0, tanner_rows.replace("2 44 4 1", longer))))
    == ["2 trap"]

  field = present_json(0, "2 40 4 2 11, 6 40 4 2 11, 4 30 3 3 18, 8 29 4 3 18")
  expect listed(alder_json.replace(`"Mill Street",`, `"Mill Street",` + field)) == ["8 trap"]
}

test "there's no trap for a turn that's protected or banned, or that has no oncoming traffic" {
  expect at_mill(mill_rows.replace("6 45 4 2", "6 44 5 2")) == []
  expect listed(cedar_json(quarry: present_json(0, quarry_rows.replace("4 24 5 2", "4 23 6 2"))))
    == []
  expect at_mill(mill_rows.replace("4 24 3 2", "4 23 4 2")) == []
  expect at_mill(mill_rows.replace("8 24 3 2", "8 23 4 2")) == []
}
