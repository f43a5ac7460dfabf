// Why no wave beats the search's: any wave's bands have room at every gate and get through the
// openings, and the search tries every pair of bands that does.
part of widths

spec fn ideal_gap(timing: Timing, travel_time: Int) -> Int {
  stagger = timing.slot(Phase { side: :inbound, turn: :through }).start
    - timing.slot(Phase { side: :outbound, turn: :through }).start
  (2 * travel_time + stagger).floor_mod(timing.division.cycle)
}

// Whether the gate holds this timing's greens, and the ideal gap of each turn order that it
// allows.
spec fn is_gate_for(gate: Gate, timing: Timing, travel_time: Int) -> Bool {
  gate.outbound_green == timing.slot(Phase { side: :outbound, turn: :through }).green
    and gate.inbound_green == timing.slot(Phase { side: :inbound, turn: :through }).green
    and every order: TurnOrder {
      if timing.with_order(order) is some(ordered) {
        gate.ideal_gaps.has(ideal_gap(ordered, travel_time))
      }
    }
}

// The inbound band is `late` for its green. It may fit even so, or once the offset has moved
// earlier.
spec fn fits_when_late(gate: Gate, late: Int, outbound: Int, inbound: Int, cycle: Int) -> Bool {
  late + inbound <= gate.inbound_green or cycle - late + outbound <= gate.outbound_green
}

// Whether bands of these widths could both pass, if the inbound one starts `gap` seconds later.
spec fn has_room(gate: Gate, gap: Int, outbound: Int, inbound: Int, cycle: Int) -> Bool {
  cycle > 0
    and 0 <= outbound <= gate.outbound_green
    and 0 <= inbound <= gate.inbound_green
    and (outbound == 0 or inbound == 0 or any ideal in gate.ideal_gaps {
      fits_when_late(gate, (gap - ideal).floor_mod(cycle), outbound, inbound, cycle)
    })
}

spec fn all_have_room(
  gates: [Gate],
  openings: Openings,
  gap: Int,
  outbound: Int,
  inbound: Int,
  cycle: Int,
) -> Bool {
  lets_through(openings, gap, outbound, inbound)
    and every gate in gates { has_room(gate, gap, outbound, inbound, cycle) }
}

// No bands with this gap, and an outbound width below `tried`, have room and are better than
// `best`.
spec fn is_unbeaten(
  best: (Int, Int),
  gates: [Gate],
  openings: Openings,
  gap: Int,
  tried: Int,
  cycle: Int,
  busier: Side,
) -> Bool {
  every outbound in 0..tried {
    every inbound in 0..=cycle {
      if all_have_room(gates, openings, gap, outbound, inbound, cycle) {
        not is_better((outbound, inbound), best, busier)
      }
    }
  }
}

proof fn green_bands_have_room(
  gate: Gate,
  timing: Timing,
  signal: Signal,
  outbound: Band,
  inbound: Band,
) {
  require is_gate_for(gate, timing, signal.travel_time)
  require signal.timing.times == timing.times, signal.timing.division == timing.division
  require lags_safely(signal.timing), follows_fixed_arrows(signal.timing)
  require outbound.side == :outbound, outbound.width >= 0, stays_green(signal, outbound)
  require inbound.side == :inbound, inbound.width >= 0, stays_green(signal, inbound)

  spec cycle = timing.division.cycle
  spec gap = (inbound.start - outbound.start).floor_mod(cycle)
  claim has_room(gate, gap, outbound.width, inbound.width, cycle)

  spec out_slot = signal.timing.slot(Phase { side: :outbound, turn: :through })
  spec in_slot = signal.timing.slot(Phase { side: :inbound, turn: :through })
  spec ideal = ideal_gap(signal.timing, signal.travel_time)
  prove gate.ideal_gaps.has(ideal)
  prove gate.outbound_green == out_slot.green and gate.inbound_green == in_slot.green
  if outbound.width > 0 and inbound.width > 0 {
    spec out_clock = outbound.start + signal.travel_time - signal.offset
    spec in_clock = inbound.start - signal.travel_time - signal.offset
    spec stagger = in_slot.start - out_slot.start

    // The inbound band is late by how far it is into its green, less how far the outbound one is.
    // The offset cancels out, which is why the search needn't try offsets.
    prove (gap - ideal).floor_mod(cycle)
      == (in_clock.floor_mod(cycle) - out_clock.floor_mod(cycle) - stagger).floor_mod(cycle)
  }
}

proof fn search_covers_every_wave(
  best: (Int, Int),
  gates: [Gate],
  openings: Openings,
  shortest_green: Int,
  signals: [Signal],
  kept: [Signal],
  busier: Side,
) {
  require signals.size > 0

  spec cycle = signals[0].timing.division.cycle

  require share_a_cycle(signals)
  require every gate in gates {
    any signal in signals {
      not signal.is_kept and is_gate_for(gate, signal.timing, signal.travel_time)
    }
  }

  require every signal in kept { signal.is_kept and signals.has(signal) }
  require are_openings_for(openings, kept, cycle)
  require any signal in signals {
    signal.timing.slot(Phase { side: :outbound, turn: :through }).green == shortest_green
  }

  require every gap in 0..cycle {
    is_unbeaten(best, gates, openings, gap, shortest_green + 1, cycle, busier)
  }

  claim none_is_better(best, signals, busier)

  prove every rival: Wave {
    if is_wave_for(rival, signals) {
      not is_better((rival.outbound.width, rival.inbound.width), best, busier)
    }
  } by {
    spec gap = (rival.inbound.start - rival.outbound.start).floor_mod(cycle)
    green_bands_get_through(openings, kept, rival.outbound, rival.inbound, cycle)
    prove every gate in gates {
      every i, signal in signals {
        if not signal.is_kept and is_gate_for(gate, signal.timing, signal.travel_time) {
          has_room(gate, gap, rival.outbound.width, rival.inbound.width, cycle)
        }
      }
    } by {
      green_bands_have_room(gate, signal.timing, rival.signals[i], rival.outbound, rival.inbound)
    }
  }
}
