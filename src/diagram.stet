// The diagram of time against distance, in plain text. Time runs to the right, over two cycles of
// the master clock, and the avenue runs down the page.
import ./avenue { Avenue }
import ./phases { Phase, Side }
import ./plan { Plan }
import ./wave { Band, Signal }

const most_columns = 90
const rows_for_average_block = 5

type Scale { cycle: Int, step: Int, columns: Int }

fn Scale.new(cycle: Int) -> Scale {
  step = (2 * cycle).ceil_div(most_columns)
  Scale { cycle, step, columns: (2 * cycle).ceil_div(step) }
}

pub fn draw(road: Avenue, chosen: Plan) -> Text {
  scale = Scale(chosen.cycle)
  signals = chosen.wave.signals
  positions = road.positions()
  (outbound, inbound) = (road.heading_of(:outbound).short, road.heading_of(:inbound).short)

  var text = "TIME AND DISTANCE\n"
  text.add("Each column is {scale.step} s.  . green  = yellow  # red  ")
  text.add("\\ {outbound} band  / {inbound} band  X both\n\n")
  text.add(time_axis(scale))
  for index, signal in signals {
    if index > 0 {
      block = (positions[index] - positions[index - 1]).units
      whole = positions[positions.size - 1].units
      rows = (block * rows_for_average_block * (signals.size - 1) + whole / 2) / whole
      text.add(
        block_rows(scale, chosen, signals[index - 1].travel_time, signal.travel_time, max(rows, 1))
      )
    }

    position = "{positions[index].text().without_trailing_zeros()} {road.units.length}"
    text.add(
      "{outbound} {light_row(scale, signal, chosen.wave.outbound)} {road.intersections[index].name}\n"
    )
    text.add("{inbound} {light_row(scale, signal, chosen.wave.inbound)} {position}\n")
  }

  text
}

fn time_axis(scale: Scale) -> Text {
  var labels = "s  ", ticks = "   "
  for column in 0..scale.columns by 10 {
    labels.add("{column * scale.step}".pad_end(10))
    ticks.add("|".pad_end(10))
  }

  "{labels.trim_end()}\n{ticks.trim_end()}\n"
}

// A column shows its first second. A band that's narrower than a column is widened to one, or it
// would come and go.
fn Scale.shows(self, band: Band, travel_time: Int, column: Int) -> Bool {
  band.width > 0
    and (column * @step - band.arrival(travel_time)).floor_mod(@cycle) < max(band.width, @step)
}

// What one direction's through traffic sees at a signal, with its band drawn over the green.
fn light_row(scale: Scale, signal: Signal, band: Band) -> Text {
  slot = signal.timing.slot(Phase { side: band.side, turn: :through })
  var row = ""
  for column in 0..scale.columns {
    elapsed = signal.since_green(band.side, column * scale.step)
    row.add(
      if elapsed >= slot.green + slot.yellow {
        "#"
      } else if elapsed >= slot.green {
        "="
      } else if scale.shows(band, signal.travel_time, column) {
        band_mark(band.side == :outbound, band.side == :inbound)
      } else {
        "."
      }
    )
  }

  row
}

// The bands on their way between two signals, which are `from` and `to` seconds along the avenue.
fn block_rows(scale: Scale, chosen: Plan, from: Int, to: Int, rows: Int) -> Text {
  var text = ""
  for row in 1..=rows {
    travel_time = from + (to - from) * row / (rows + 1)
    var line = "   "
    for column in 0..scale.columns {
      line.add(
        band_mark(
          scale.shows(chosen.wave.outbound, travel_time, column),
          scale.shows(chosen.wave.inbound, travel_time, column),
        )
      )
    }

    text.add("{line.trim_end()}\n")
  }

  text
}

table band_mark(has_outbound: Bool, has_inbound: Bool) -> Str {
  true  | true  => "X"
  true  | false => "\\"
  false | true  => "/"
  false | false => " "
}
