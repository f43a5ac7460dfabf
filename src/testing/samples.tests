// The tests' sample files, and ways to vary them.
import ../avenue { Avenue, Heading }

// ---- Reading and varying a file

// Why the file is refused, or else "accepted".
pub fn verdict(source: Str) -> Text {
  _ = avenue.read(source) catch e { return e.message }
  "accepted"
}

// Replaces a piece of one approach's text, which runs from its opening brace to its closing one.
pub fn replace_in_approach(
  source: Str,
  name: Str,
  heading: Heading,
  before: Str,
  after: Str,
) -> Text {
  (_, some(rest)) = source.cut_text("\"name\": \"{name}\"") else panic("there's no {name}")
  (between, some(from_approach)) = rest.cut_text("\"{heading.name}\":") else panic("no approach")
  if between.contains(`"name"`) { panic("{name} has no {heading.name} approach") }

  approach = from_approach.cut('}').0
  if not approach.contains(before) { panic("the approach doesn't have {before}") }

  start = source.size - from_approach.size
  source[..start] + approach.replace(before, after) + source[start + approach.size..]
}

pub const leading = `"leading"`
pub const lagging = `"lagging"`

// Gives one approach an `arrow`. `value` is JSON, such as `leading` or `lagging`.
pub fn with_arrow(source: Str, name: Str, heading: Heading, value: Str) -> Text {
  replace_in_approach(source, name, heading, `{`, "\{\"arrow\": {value}, ")
}

// The field `present`. `rows` has a phase, green, yellow and red between each pair of commas, and
// then any flashing, or the word "lagging".
pub fn present_json(offset: Int, rows: Str) -> Text {
  names = ["phase", "green", "yellow", "red", "flashing"]
  entries = rows.split(',').map(row => {
    var fields = List<Text>()
    for at, word in row.words().list() {
      fields.push(if word == "lagging" { `"lagging": true` } else { "\"{names[at]}\": {word}" })
    }

    "\{{fields.join(", ")}}"
  })

  "\"present\": \{\"offset\": {offset}, \"phases\": [{entries.join(", ")}]},"
}

// The fields of a controller that's kept with this timing.
pub fn kept_json(offset: Int, rows: Str) -> Text { present_json(offset, rows) + `"keep": true,` }

// A file with these intersections, each a name and its other fields.
fn avenue_json(name: Str, fields: Str, intersections: [(Text, Text)]) -> Text {
  sites = intersections.map(((site, more)) => "\{\"name\": \"{site}\", {more}}")
  "\{\"name\": \"{name}\", {fields} \"intersections\": [{sites.join(", ")}]}"
}

const eastbound_at_35 = `"units": "us", "heading": "eastbound", "speed": 35,`

// ---- The avenues

pub const alder_json: Str = embed "../../examples/alder.json"

pub fn alder() -> Avenue {
  avenue.read(alder_json) catch e { panic("{e.message}") }
}

// Two like signals. Each parameter holds more fields, for the avenue or for one intersection.
pub fn birch_json(speeds: Str, mill: Str = "", quarry: Str = `"distance": 1100,`) -> Text {
  crossing = """
    "cross_speed": 25, "avenue_width": 48, "cross_width": 40,
    "eastbound": \{"through": 800, "lanes": 2}, "westbound": \{"through": 600, "lanes": 2},
    "southbound": \{"through": 200, "lanes": 1}
    """

  avenue_json("Birch Avenue", `"units": "us", "heading": "eastbound",` + speeds, [
    ("Mill Street", mill + crossing),
    ("Quarry Road", quarry + crossing),
  ])
}

// Four metric signals. One block is slower than the avenue's wave, and one has a wave of its own.
pub fn canal_json() -> Text {
  crossing = """
    "cross_speed": 40, "avenue_width": 15, "cross_width": 12,
    "northbound": \{"through": 800, "lanes": 2}, "southbound": \{"through": 600, "lanes": 2},
    "eastbound": \{"through": 200, "lanes": 1}
    """

  fields = `"units": "metric", "heading": "northbound", "speed": 60, "wave_speed": 40,`
  avenue_json("Canal Avenue", fields, [
    ("Dock Road", crossing),
    ("School Lane", `"distance": 150, "speed": 30,` + crossing),
    ("Ferry Street", `"distance": 160,` + crossing),
    ("Hill Road", `"distance": 350, "wave_speed": 50,` + crossing),
  ])
}

// Three signals. Each parameter holds more fields for one of them.
pub fn cedar_json(mill: Str = "", quarry: Str = "", tanner: Str = "") -> Text {
  """
    \{"name": "Cedar Avenue", "units": "us", "heading": "eastbound", "speed": 35, "intersections": [
      \{
        "name": "Mill Street", {mill}
        "cross_speed": 25, "avenue_width": 48, "cross_width": 36,
        "eastbound": \{"through": 900, "lanes": 2, "left": 43, "left_lanes": 1},
        "westbound":
          \{"through": 620, "lanes": 2, "left": 83, "left_lanes": 1, "left_turn": "protected"},
        "southbound": \{"through": 210, "lanes": 1}
      },
      \{
        "name": "Quarry Road", "distance": 1300, {quarry}
        "cross_speed": 40, "avenue_width": 48, "cross_width": 56,
        "eastbound":
          \{"through": 880, "lanes": 2, "left": 121, "left_lanes": 1, "left_turn": "protected"},
        "westbound":
          \{"through": 640, "lanes": 2, "left": 91, "left_lanes": 1, "left_turn": "protected"},
        "northbound": \{"through": 560, "lanes": 2, "left_turn": "banned"},
        "southbound": \{"through": 610, "lanes": 2, "left_turn": "banned"}
      },
      \{
        "name": "Tanner Lane", "distance": 950, {tanner}
        "cross_speed": 25, "avenue_width": 48, "cross_width": 30, "min_walk": 10,
        "eastbound": \{"through": 860, "lanes": 2},
        "westbound": \{"through": 660, "lanes": 2},
        "northbound": \{"through": 170, "lanes": 1}
      }
    ]}
    """
}

// Timings for Cedar Avenue with a cycle of 80 s, and no shortfall.
pub const mill_rows = "1 8 4 3, 2 30 4 2 11, 6 45 4 2 11, 4 24 3 2 14, 8 24 3 2 14"

pub const quarry_rows =
  "2 28 5 2 16, 1 7 4 3 lagging, 5 9 4 3, 6 27 4 2 18, 4 24 5 2 15, 8 24 5 2 15"

pub const tanner_rows = "2 44 4 1 9, 6 44 4 1 9, 4 26 3 2 14, 8 26 3 2 14"

// Tanner Lane with a cycle of 60 s, and no shortfall.
pub const quick_tanner_rows = "2 26 4 1 9, 6 26 4 1 9, 4 24 3 2 14, 8 24 3 2 14"

// Cedar Avenue with a cycle of 70 s, and a shortfall of every kind.
pub fn short_cedar_json() -> Text {
  cedar_json(
    present_json(0, "1 8 4 3 lagging, 2 22 3 2 11, 6 37 3 2 11, 4 23 3 2 14, 8 23 3 2 14"),
    present_json(20, "1 7 4 3, 2 23 4 2 16, 5 4 4 3, 6 26 4 2 16, 4 22 4 1 12, 8 21 4 2 14"),
    present_json(51, "2 38 4 1 9, 6 38 4 1 9, 4 22 3 2 14, 8 22 3 2 12"),
  )
}

// Two like signals whose busy cross streets leave the avenue little green.
fn short_greens(distance: Int, approaches: Str) -> List<(Text, Text)> {
  crossing = """
    "cross_speed": 25, "avenue_width": 60, "cross_width": 36,
    "northbound": \{"through": 900, "lanes": 1}, {approaches}
    """

  [("Mill Street", crossing), ("Quarry Road", "\"distance\": {distance}, {crossing}")]
}

// Short greens, and five times as much traffic eastbound as westbound.
pub fn elm_json() -> Text {
  approaches =
    `"eastbound": {"through": 500, "lanes": 2}, "westbound": {"through": 100, "lanes": 2}`
  avenue_json("Elm Avenue", eastbound_at_35, short_greens(900, approaches))
}

// Three signals with this much northbound traffic. The two at the ends are kept, each with an
// offset and the avenue's green in a cycle of 80 s.
pub fn fir_json(
  northbound: [Int; 3],
  blocks: [Int; 2],
  mill: (Int, Int),
  tanner: (Int, Int),
) -> Text {
  crossings = northbound.map(through => {
    """
      "cross_speed": 25, "avenue_width": 48, "cross_width": 36,
      "eastbound": \{"through": 520, "lanes": 2}, "westbound": \{"through": 210, "lanes": 2},
      "northbound": \{"through": {through}, "lanes": 1}
      """
  })

  ends = [mill, tanner].map(((offset, green)) => {
    (along, across) = ("{green} 4 2 11", "{69 - green} 3 2 14")
    kept_json(offset, "2 {along}, 4 {across}, 6 {along}, 8 {across}")
  })

  avenue_json("Fir Avenue", eastbound_at_35, [
    ("Mill Street", "{ends[0]} {crossings[0]}"),
    ("Quarry Road", "\"distance\": {blocks[0]}, {crossings[1]}"),
    ("Tanner Lane", "\"distance\": {blocks[1]}, {ends[1]} {crossings[2]}"),
  ])
}

// Short greens, which the westbound arrows make shorter still for the busier direction.
pub fn oak_json() -> Text {
  approaches = """
    "eastbound": \{"through": 400, "lanes": 2},
    "westbound":
      \{"through": 100, "lanes": 2, "left": 20, "left_lanes": 1, "left_turn": "protected"}
    """

  fields = `"units": "us", "heading": "westbound", "speed": 35,`
  avenue_json("Oak Avenue", fields, short_greens(1400, approaches))
}

// A freeway's ramps. Heavy left turns, one each way, leave many ways to place the same bands.
pub fn pine_json() -> Text {
  light = `{"left": 60, "through": 700, "lanes": 2, "left_lanes": 1, "left_turn": "protected"}`
  heavy = `{"left": 1000, "through": 700, "lanes": 2, "left_lanes": 2, "left_turn": "protected"}`
  avenue_json("Pine Avenue", eastbound_at_35, [
    ("Mill Street", pine_crossing(light, light)),
    ("West Ramps", `"distance": 800,` + pine_crossing(heavy, light)),
    ("East Ramps", `"distance": 1500,` + pine_crossing(light, heavy)),
    ("Orchard Road", `"distance": 700,` + pine_crossing(light, light)),
  ])
}

fn pine_crossing(eastbound: Str, westbound: Str) -> Text {
  """
    "cross_speed": 25, "avenue_width": 48, "cross_width": 30,
    "eastbound": {eastbound}, "westbound": {westbound}, "northbound": \{"through": 100, "lanes": 1}
    """
}

// Three metric signals with one-way cross streets, each of which lengthens some safe time. Two of
// their names differ only by a capital.
pub fn rowan_json() -> Text {
  crossing = """
    "cross_speed": 40, "avenue_width": 16.5, "cross_width": 11,
    "southbound": \{"left": 47, "through": 710, "right": 63, "lanes": 2, "left_lanes": 1},
    "northbound": \{"through": 530, "right": 41, "lanes": 2},
    "eastbound": \{"left": 23, "through": 190, "right": 37, "lanes": 1, "lane_capacity": 1650}
    """

  avenue_json("Rowan Avenue", `"units": "metric", "heading": "southbound", "speed": 50,`, [
    ("Dock Road", `"min_yellow": 5,` + crossing),
    ("Dock road", `"distance": 410, "min_red": 3,` + crossing),
    ("School Lane", `"distance": 365.5, "walking_speed": 0.9, "min_walk": 9,` + crossing),
  ])
}
