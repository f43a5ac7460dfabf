// Reads a printed report back, as a technician would. It calls none of the program's code.
import ../avenue { Avenue }
import ../present { Entry, Present }
import ./model { direction }

pub fn numbers_in(line: Str) -> List<Int> { line.words().filter_map(word => word.to_int()) }

// A table's columns are at least two spaces apart.
fn cells_in(line: Str) -> List<Text> {
  line.split_text("  ").filter(cell => not cell.is_blank()).map(cell => "{cell.trim()}")
}

fn line_starting(report: Str, label: Str) -> Str {
  report.lines().first_where(line => line.starts_with(label)) else panic("no {label}")
}

// The first whole number on the line that starts with this label.
pub fn number_after(report: Str, label: Str) -> Int { numbers_in(line_starting(report, label))[0] }

pub fn estimated_delay_in(report: Str) -> Text {
  line_starting(report, "Estimated delay").words().list()[2]
}

// Reads a band that's printed as "22 s (25%)" or "none".
pub fn band_width(cell: Str) -> Int {
  if cell == "none" { 0 } else { numbers_in(cell)[0] }
}

// The width that the top of the report gives this through phase's band.
pub fn band_in(report: Str, road: Avenue, phase: Int) -> Int {
  band_width(cells_in(line_starting(report, "Band {direction(road, phase)}bound"))[1])
}

// The busier direction's band, and the lighter one's.
pub fn bands_in(report: Str, road: Avenue) -> (Int, Int) {
  (busy, light) = model.phases_by_traffic(road)
  (band_in(report, road, busy), band_in(report, road, light))
}

// The rows of the table under this title, without the names of its columns.
pub fn table_under(report: Str, title: Str) -> List<List<Text>> {
  section = report.split_text("\n\n").first_where(text => text.starts_with(title)) else return []
  section.lines()[2..].map(line => cells_in(line))
}

// What comes before the timing sheets, and then each sheet.
fn parts_of(report: Str) -> List<Str> { report.split_text("\nCONTROLLER ").list() }

// The diagram, without its key. With no band, the lines between its signals are blank.
pub fn diagram_in(report: Str) -> Text {
  (_, some(diagram)) = parts_of(report)[0].cut_text("X both\n\n") else panic("no diagram")
  diagram.trim_end()
}

// The seconds at which a line of the diagram shows this band. The columns begin after a margin of
// three.
pub fn marked_seconds(line: Str, mark: u8, step: Int) -> List<Int> {
  var seconds = List<Int>()
  for at, drawn in line.bytes {
    if drawn == mark or drawn == 'X' { seconds.push((at - 3) * step) }
  }

  seconds
}

// A row of a timing sheet.
pub data Row {
  ring: Int,
  phase: Int,
  movement: Text,
  start: Int,
  green: Int,
  yellow: Int,
  red: Int,
  split: Int,
  crosswalk: List<Int>,  // The walk and the flashing. An arrow has neither.
}

pub data Sheet {
  title: Text,
  cycle: Int,
  offset: Int,
  phase_2_start: Int,
  rows: List<Row>,
  traffic: List<List<Text>> = [],  // Each lane group's name, vehicles, load and delay.
}

pub fn sheets_in(report: Str) -> List<Sheet> { parts_of(report)[1..].map(text => read_sheet(text)) }

fn read_sheet(text: Str) -> Sheet {
  lines = text.lines()
  [cycle, offset, 2, phase_2_start] =
    numbers_in(lines[1]) else panic("a sheet begins with its cycle and offset")
  var rows = List<Row>()
  for line in lines[2..] {
    numbers = numbers_in(line)
    [ring, phase, start, green, yellow, red, split, ..] = numbers else continue
    rows.push(Row {
      ring,
      phase,
      movement: cells_in(line)[2],
      start,
      green,
      yellow,
      red,
      split,
      crosswalk: numbers[7..],
    })
  }

  traffic = lines.filter(line => line.contains(" lanes")).map(line => cells_in(line))
  Sheet { title: lines[0], cycle, offset, phase_2_start, rows, traffic }
}

pub fn Sheet.row(self, phase: Int) -> Row {
  @rows.first_where(row => row.phase == phase) else panic("there's no phase {phase}")
}

pub fn Sheet.is_green(self, phase: Int, second: Int) -> Bool {
  @rows.any(
    row => row.phase == phase and 0 <= (second - @offset).floor_mod(@cycle) - row.start < row.green
  )
}

// What a technician would enter from this sheet.
pub fn Sheet.as_present(self) -> Present {
  phases = @rows.map(row => Entry {
    phase: row.phase,
    green: row.green,
    yellow: row.yellow,
    red: row.red,
    flashing: row.crosswalk.get(1),
    lagging: row.movement.ends_with("lagging"),
  })

  Present { offset: @offset, phases }
}

// Each sheet's rows by phase, without what a turn order can change.
pub fn intervals_in(report: Str) -> List<List<Row>> {
  sheets_in(report).map(sheet => {
    sheet.rows.map(row => Row { ..row, movement: "", start: 0 }).sorted_by(row => row.phase)
  })
}

// The loads, the delays and the overloads.
pub fn traffic_in(report: Str) -> List<Str> {
  report.lines().filter(line => line.contains(" lanes") or line.starts_with("Estimated delay"))
}

// The sections that only a present timing adds are left out, and so is its row of the cycles.
pub fn plan_in(report: Str) -> List<List<List<Text>>> {
  added = ["BEFORE AND AFTER", "SHORTFALLS IN", "The present timing"]
  report.split_text("\n\n")
    .filter(section => not added.any(title => section.starts_with(title)))
    .map(
      section => section.lines()
        .filter(line => not line.starts_with("present "))
        .map(line => cells_in(line))
    )
}
