import ./testing/samples {
  alder, alder_json, cedar_json, kept_json, lagging, leading, mill_rows, present_json, quarry_rows,
  verdict, with_arrow,
}

// The verdict on Alder Avenue after a piece of its text is replaced.
fn alder_verdict(before: Str, after: Str) -> Text { verdict(alder_json.replace(before, after)) }

test "approaches are found by the avenue's heading" {
  eastward = alder()
  mill = eastward.intersections[0]
  expect Side.all.map(side => eastward.approach(mill, side)?.through else 0) == [880, 150, 700, 170]

  northward = Avenue { ..eastward, heading: :northbound }
  expect Side.all.map(side => northward.approach(mill, side)?.through else 0)
    == [170, 880, 150, 700]
}

test "distances and driving times add up along the avenue" {
  expect alder().positions() == [0, 1250, 2150, 3650, 5500]

  // The blocks take 24.35, 17.53, 29.22 and, at 40 mph, 31.53 seconds.
  expect alder().travel_times() == [0, 24, 42, 71, 103]
  expect Avenue { ..alder(), units: :metric, speed: 36 }.travel_times() == [0, 125, 215, 365, 532]
}

test "the avenue's wave_speed slows every block that's faster, and speeds up none" {
  var road = Avenue { ..alder(), wave_speed: 30 }
  road.intersections[2].speed = 20

  // The blocks take 28.41, 30.68 at 20 mph, 34.09 and 42.05 seconds.
  expect road.travel_times() == [0, 28, 59, 93, 135]

  // Even the avenue's own speed is lower than the last block's 40 mph, which then takes 36.04.
  expect Avenue { ..alder(), wave_speed: 35 }.travel_times() == [0, 24, 42, 71, 107]
}

test "the avenue's wave_speed is a whole speed, up to the avenue's own" {
  (wave, expected) = each(
    ("1", "accepted"),
    ("35", "accepted"),
    ("36", "wave_speed can't be above the avenue's speed of 35 mph"),
    ("0", `"wave_speed": must be 1 to 200`),
    ("201", `"wave_speed": must be 1 to 200`),
    ("25.5", `"wave_speed": must be a whole number`),
  )
  expect alder_verdict(`"heading"`, "\"wave_speed\": {wave}, \"heading\"") == expected
}

test "a block's own wave_speed sets that block alone, even above the avenue's" {
  var road = alder()
  road.intersections[2].wave_speed = 20
  road.intersections[4].wave_speed = 38

  // Those two blocks take 30.68 and 33.19 seconds.
  expect road.travel_times() == [0, 24, 55, 84, 117]
  expect Avenue { ..road, wave_speed: 30 }.travel_times() == [0, 28, 59, 93, 126]
}

// Orchard Road's block is driven at 40 mph, and the others at the avenue's 35.
test "an intersection's wave_speed is a whole speed, up to that of the block that ends there" {
  (name, wave, expected) = each(
    ("Station Road", "35", "accepted"),
    ("Station Road", "36", "Station Road: wave_speed can't be above its block's speed of 35 mph"),
    ("Orchard Road", "1", "accepted"),
    ("Orchard Road", "40", "accepted"),
    ("Orchard Road", "41", "Orchard Road: wave_speed can't be above its block's speed of 40 mph"),
    ("Orchard Road", "0", `"intersections[4].wave_speed": must be 1 to 200`),
    ("Orchard Road", "25.5", `"intersections[4].wave_speed": must be a whole number`),
  )
  expect alder_verdict("\"{name}\"", "\"{name}\", \"wave_speed\": {wave}") == expected
}

test "a wave_speed on the first intersection is named, even beside a distance or a speed" {
  others = each("", `, "distance": 5`, `, "speed": 30`)
  expect alder_verdict(`"Mill Street"`, `"Mill Street", "wave_speed": 25` + others)
    == "Mill Street: the first intersection takes no wave_speed, since none comes before it"
}

test "a mistake in the file is refused, with its place" {
  expect alder_verdict(`"through": 880`, `"through": -1`)
    == `"intersections[0].eastbound.through": must be 0 to 100000`
  expect alder_verdict(`"min_walk"`, `"min_wlak"`)
    == `"intersections[2]": line 22: min_wlak isn't allowed here. Did you mean min_walk?`
  expect alder_verdict(`"cross_width": 36`, `"cross_width": 0`)
    == `"intersections[0].cross_width": must be 1 to 1000`
  expect alder_verdict(`"speed": 40`, `"speed": 0`) == `"intersections[4].speed": must be 1 to 200`
  expect alder_verdict(`Mill Street`, `Mill\nStreet`)
    == `"intersections[0].name": can't hold control characters`
  expect alder_verdict(`"left_lanes": 1, "left_turn"`, `"left_turn"`)
    == `"intersections[1].eastbound": a protected left turn needs left_lanes`
  expect alder_verdict(`"protected"`, `"banned"`)
    == `"intersections[1].eastbound": a banned left turn can't have a count or lanes`
}

// The oncoming arrow may lag, so drivers who did turn there would meet a yellow trap.
test "a banned left turn is refused with either a count or a lane" {
  extra = each(`"left": 1`, `"left_lanes": 1`)
  expect alder_verdict(`"left_turn": "banned"`, "{extra}, " + `"left_turn": "banned"`)
    == `"intersections[2].eastbound": a banned left turn can't have a count or lanes`
}

test "a name can't hold anything that would disturb a sheet" {
  escape = each(`\t`, `\r`, `\u001b`, `\u007f`, `\u009b`, `\u202e`)
  expect alder_verdict("Mill Street", "Mill{escape}Street")
    == `"intersections[0].name": can't hold control characters`
}

// Names that differ at all, even by a capital or a space, are different names.
const near_names: List<Text> = ["Elm", "elm", "Elm ", "Elm St", "Élm", "Alder Avenue"]

type NameChoice = Int where 0 <= it <= 5

test "a file is refused just when two intersections have the same name" (choices: [NameChoice; 5]) {
  var road = alder()
  road.intersections.truncate(each(1..=5))
  names = choices[..road.intersections.size].map(choice => near_names[choice])
  for index, name in names { road.intersections[index].name = name }

  repeated = names.filter(name => names.count(other => other == name) > 1)
  answer = verdict(json.encode(road))
  if repeated.is_empty() {
    expect answer == "accepted"
  } else {
    expect repeated.any(name => answer.ends_with("are both named {name}"))
  }
}

test "a repeated name comes before a mistake that would be given under that name" {
  source = alder_json.replace("Orchard Road", `Mill\u0020Street`).replace(`, "distance": 1850`, "")
  expect verdict(source) == "intersections 1 and 5 are both named Mill Street"
}

test "an intersection has to fit its place in the avenue" {
  expect alder_verdict(`, "distance": 900`, "")
    == "School Lane: needs its distance from the intersection before"
  expect alder_verdict(`"Mill Street"`, `"Mill Street", "distance": 5`)
    == "Mill Street: the first intersection takes no distance or speed, since none comes before it"
  expect alder_verdict(`"heading": "eastbound"`, `"heading": "northbound"`)
    == "School Lane: needs its southbound approach"
  expect alder_verdict(`"us"`, `"metric"`)
    == "School Lane: walking_speed can't be above 1.22 m a second"
}

test "a walking speed is accepted up to its limit" {
  (units, limit, above) = each(("us", "4", "4.01"), ("metric", "1.22", "1.23"))
  source = alder_json.replace(`"us"`, "\"{units}\"")
  expect read(source.replace(`"walking_speed": 3`, "\"walking_speed\": {limit}")) succeeds
  expect read(source.replace(`"walking_speed": 3`, "\"walking_speed\": {above}")) fails Invalid {
    ..,
  }
}

test "each of the avenue's arrows may be fixed in either order" {
  (eastbound, westbound) = (each(ArrowOrder.all), each(ArrowOrder.all))
  source = with_arrow(cedar_json(), "Quarry Road", :eastbound, "\"{eastbound.name}\"")
  road = read(with_arrow(source, "Quarry Road", :westbound, "\"{westbound.name}\""))
  expect road.intersections.map(site => (site.eastbound?.arrow, site.westbound?.arrow))
    == [(none, none), (some(eastbound), some(westbound)), (none, none)]
}

test "an arrow takes no other value" {
  value = each(
    `"free"`,
    `"Leading"`,
    `"lag"`,
    `""`,
    "null",
    "true",
    "0",
    `["leading"]`,
    `{"leading": null}`,
  )
  expect verdict(with_arrow(cedar_json(), "Quarry Road", :eastbound, value))
    .starts_with(`"intersections[1].eastbound.arrow"`)
}

test "an approach that doesn't exist may still be null" {
  expect verdict(cedar_json(mill: `"northbound": null,`)) == "accepted"
}

test "only the avenue's protected left turns take an arrow" {
  order = each(leading, lagging)
  expect verdict(with_arrow(cedar_json(), "Tanner Lane", :eastbound, order))
    == "Tanner Lane: the eastbound arrow needs a protected left turn"

  banned = order + `, "left_turn": "banned"`
  expect verdict(with_arrow(cedar_json(), "Tanner Lane", :westbound, banned))
    == "Tanner Lane: the westbound arrow needs a protected left turn"

  protected = order + `, "left_lanes": 1, "left_turn": "protected"`
  expect verdict(with_arrow(cedar_json(), "Mill Street", :southbound, protected))
    == "Mill Street: the southbound arrow can't be fixed, since it's on the cross street"
  expect verdict(with_arrow(cedar_json(), "Tanner Lane", :northbound, protected))
    == "Tanner Lane: the northbound arrow can't be fixed, since it's on the cross street"
}

test "an arrow can't be fixed to lag against a permitted left turn, even with none counted" {
  source = cedar_json(mill: each("", present_json(12, mill_rows)))
    .replace(`"left": 43`, each(`"left": 43`, `"left": 0`))
  expect verdict(with_arrow(source, "Mill Street", :westbound, leading)) == "accepted"
  expect verdict(with_arrow(source, "Mill Street", :westbound, lagging))
    == "Mill Street: the westbound arrow can't be lagging unless the eastbound left turn is protected or banned: it would set a yellow trap"
}

// Quarry Road's present timing leads the eastbound arrow, and lags the westbound one.
test "an arrow has to agree with a present timing only if that's kept" {
  present = present_json(33, quarry_rows)
  (heading, order) = (each(Heading.eastbound, Heading.westbound), each(leading, lagging))
  expect verdict(with_arrow(cedar_json(quarry: present), "Quarry Road", heading, order))
    == "accepted"

  kept = cedar_json(quarry: kept_json(33, quarry_rows))
  one_fixed = with_arrow(kept, "Quarry Road", :eastbound, leading)
  expect verdict(with_arrow(one_fixed, "Quarry Road", :westbound, lagging)) == "accepted"
  expect verdict(with_arrow(kept, "Quarry Road", :eastbound, lagging))
    == "Quarry Road: the eastbound arrow is lagging, but the kept timing runs it in the other order"
  expect verdict(with_arrow(kept, "Quarry Road", :westbound, leading))
    == "Quarry Road: the westbound arrow is leading, but the kept timing runs it in the other order"
}
