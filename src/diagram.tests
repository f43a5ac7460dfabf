import ./testing/samples { alder }

// The lights in one direction's row at a signal, without the labels on either side.
fn lights(diagram: Str, heading: Str, index: Int) -> Text {
  row = diagram.lines().filter(line => line.starts_with("{heading} "))[index]
  row.words().get(1) else panic("a row has lights")
}

test "each column shows the light that the timing sheet gives" {
  chosen = plan.plan_for(alder(), 90)
  diagram = draw(alder(), chosen)
  for index, signal in chosen.wave.signals {
    for (heading, side, mark) in [("EB", Side.outbound, "\\"), ("WB", Side.inbound, "/")] {
      slot = signal.timing.slot(Phase { side, turn: :through })
      local = "#".repeat(slot.start) + ".".repeat(slot.green) + "=".repeat(slot.yellow)
      seconds = local.pad_end(90, '#')
      expected = List.filled_by(90, column => seconds[(2 * column - signal.offset).floor_mod(90)])
      expect lights(diagram, heading, index).replace(mark, ".").bytes == expected
    }
  }
}

test "a band keeps its width at every signal" {
  chosen = plan.plan_for(alder(), 110)
  expect chosen.wave.outbound.width == 30
  for index in 0..5 {
    // It shows twice, at three seconds to a column, give or take one for rounding.
    expect 20 <= lights(draw(alder(), chosen), "EB", index).count("\\") <= 21
  }
}

test "a band that's narrower than a column shows once in each cycle" {
  for start in 0..120 {
    band = Band { side: :outbound, start, width: 1 }
    expect List
        .filled_by(80, column => Scale(120).shows(band, 0, column))
        .count(is_shown => is_shown)
      == 2
  }
}

test "one intersection has no blocks to draw" {
  road = Avenue { ..alder(), intersections: [alder().intersections[0]] }
  expect draw(road, plan.plan_for(road, 60)).lines().size == 7
}
