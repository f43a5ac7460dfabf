// The tests' sample files, and ways to vary them.
import ../avenue { Avenue, Heading }

pub const alder_json: Str = embed "../../examples/alder.json"

pub fn alder() -> Avenue {
  avenue.read(alder_json) catch e { panic("{e.message}") }
}

// Why the file is refused, or else "accepted".
pub fn verdict(source: Str) -> Text {
  _ = avenue.read(source) catch e { return e.message }
  "accepted"
}

// Three signals. Each parameter holds more fields for one of them.
pub fn cedar_json(mill: Str = "", quarry: Str = "", tanner: Str = "") -> Text {
  """
    \{"name": "Cedar Avenue", "units": "us", "heading": "eastbound", "speed": 35, "intersections": [
      \{
        "name": "Mill Street", {mill}
        "cross_speed": 25, "avenue_width": 48, "cross_width": 36,
        "eastbound": \{"through": 900, "lanes": 2, "left": 43, "left_lanes": 1},
        "westbound":
          \{"through": 620, "lanes": 2, "left": 83, "left_lanes": 1, "left_turn": "protected"},
        "southbound": \{"through": 210, "lanes": 1}
      },
      \{
        "name": "Quarry Road", "distance": 1300, {quarry}
        "cross_speed": 40, "avenue_width": 48, "cross_width": 56,
        "eastbound":
          \{"through": 880, "lanes": 2, "left": 121, "left_lanes": 1, "left_turn": "protected"},
        "westbound":
          \{"through": 640, "lanes": 2, "left": 91, "left_lanes": 1, "left_turn": "protected"},
        "northbound": \{"through": 560, "lanes": 2, "left_turn": "banned"},
        "southbound": \{"through": 610, "lanes": 2, "left_turn": "banned"}
      },
      \{
        "name": "Tanner Lane", "distance": 950, {tanner}
        "cross_speed": 25, "avenue_width": 48, "cross_width": 30, "min_walk": 10,
        "eastbound": \{"through": 860, "lanes": 2},
        "westbound": \{"through": 660, "lanes": 2},
        "northbound": \{"through": 170, "lanes": 1}
      }
    ]}
    """
}

// Replaces a piece of one approach's text, which runs from its opening brace to its closing one.
pub fn replace_in_approach(
  source: Str,
  name: Str,
  heading: Heading,
  before: Str,
  after: Str,
) -> Text {
  (_, some(rest)) = source.cut_text("\"name\": \"{name}\"") else panic("there's no {name}")
  (between, some(from_approach)) = rest.cut_text("\"{heading.name}\":") else panic("no approach")
  if between.contains(`"name"`) { panic("{name} has no {heading.name} approach") }

  approach = from_approach.cut('}').0
  if not approach.contains(before) { panic("the approach doesn't have {before}") }

  start = source.size - from_approach.size
  source[..start] + approach.replace(before, after) + source[start + approach.size..]
}

pub const leading = `"leading"`
pub const lagging = `"lagging"`

// Gives one approach an `arrow`. `value` is JSON, such as `leading` or `lagging`.
pub fn with_arrow(source: Str, name: Str, heading: Heading, value: Str) -> Text {
  replace_in_approach(source, name, heading, `{`, "\{\"arrow\": {value}, ")
}

// The field `present`. `rows` has a phase, green, yellow and red between each pair of commas, and
// then any flashing, or the word "lagging".
pub fn present_json(offset: Int, rows: Str) -> Text {
  names = ["phase", "green", "yellow", "red", "flashing"]
  entries = rows.split(',').map(row => {
    var fields = List<Text>()
    for at, word in row.words().list() {
      fields.push(if word == "lagging" { `"lagging": true` } else { "\"{names[at]}\": {word}" })
    }

    "\{{fields.join(", ")}}"
  })

  "\"present\": \{\"offset\": {offset}, \"phases\": [{entries.join(", ")}]},"
}

// The fields of a controller that's kept with this timing.
pub fn kept_json(offset: Int, rows: Str) -> Text { present_json(offset, rows) + `"keep": true,` }

// Timings for Cedar Avenue with a cycle of 80 s, and no shortfall.
pub const mill_rows = "1 8 4 3, 2 30 4 2 11, 6 45 4 2 11, 4 24 3 2 14, 8 24 3 2 14"

pub const quarry_rows =
  "2 28 5 2 16, 1 7 4 3 lagging, 5 9 4 3, 6 27 4 2 18, 4 24 5 2 15, 8 24 5 2 15"

pub const tanner_rows = "2 44 4 1 9, 6 44 4 1 9, 4 26 3 2 14, 8 26 3 2 14"

// Tanner Lane with a cycle of 60 s, and no shortfall.
pub const quick_tanner_rows = "2 26 4 1 9, 6 26 4 1 9, 4 24 3 2 14, 8 24 3 2 14"

// Cedar Avenue with a cycle of 70 s, and a shortfall of every kind.
pub fn short_cedar_json() -> Text {
  cedar_json(
    present_json(0, "1 8 4 3 lagging, 2 22 3 2 11, 6 37 3 2 11, 4 23 3 2 14, 8 23 3 2 14"),
    present_json(20, "1 7 4 3, 2 23 4 2 16, 5 4 4 3, 6 26 4 2 16, 4 22 4 1 12, 8 21 4 2 14"),
    present_json(51, "2 38 4 1 9, 6 38 4 1 9, 4 22 3 2 14, 8 22 3 2 12"),
  )
}

// Three metric signals with one-way cross streets, each of which lengthens some safe time. Two of
// their names differ only by a capital.
pub fn rowan_json() -> Text {
  crossing = """
    "cross_speed": 40, "avenue_width": 16.5, "cross_width": 11,
    "southbound": \{"left": 47, "through": 710, "right": 63, "lanes": 2, "left_lanes": 1},
    "northbound": \{"through": 530, "right": 41, "lanes": 2},
    "eastbound": \{"left": 23, "through": 190, "right": 37, "lanes": 1, "lane_capacity": 1650}
    """

  """
    \{"name": "Rowan Avenue", "units": "metric", "heading": "southbound", "speed": 50,
      "intersections": [
        \{"name": "Dock Road", "min_yellow": 5, {crossing}},
        \{"name": "Dock road", "distance": 410, "min_red": 3, {crossing}},
        \{"name": "School Lane", "distance": 365.5, "walking_speed": 0.9, "min_walk": 9, {crossing}}
    ]}
    """
}
