// Two tables of the kept signals. Their offsets are fixed, so unlike the others, they limit when on
// the master clock a band can start.
//
// `Openings` says how wide a band can be, and serves the search for widths. `Anchor` says how well
// centered a band is, and serves the placing that follows. Centering depends on the band's width,
// so that table can't be made until the search is over. Each is made once for a cycle, and then
// serves every gap between the bands.
import ./bands { a_band_repeats_each_cycle, is_limit, stays_green }
import ./phases { Side }
import ./wave { Band, Signal, widest_from }

// For each second of the master cycle, the widest band from then that passes all those signals.
pub data Openings { outbound: List<Int>, inbound: List<Int> }

pub spec fn are_openings_for(openings: Openings, kept: [Signal], cycle: Int) -> Bool {
  openings.outbound.size == openings.inbound.size == cycle and every start in 0..cycle {
    is_limit(openings.outbound[start], kept, :outbound, start, cycle)
      and is_limit(openings.inbound[start], kept, :inbound, start, cycle)
  }
}

// Whether bands of these widths could both pass, if the inbound one starts `gap` seconds later.
pub spec fn lets_through(openings: Openings, gap: Int, outbound: Int, inbound: Int) -> Bool {
  cycle = openings.inbound.size
  cycle > 0 and any start, width in openings.outbound {
    outbound <= width and inbound <= openings.inbound[(start + gap).floor_mod(cycle)]
  }
}

pub fn Openings.new(kept: [Signal], cycle: Int) -> Openings {
  proved require cycle > 0, every signal in kept { signal.timing.division.cycle == cycle }
  claim are_openings_for(result, kept, cycle)

  Openings {
    outbound: List.filled_by(cycle, start => widest_from(kept, :outbound, start, cycle)),
    inbound: List.filled_by(cycle, start => widest_from(kept, :inbound, start, cycle)),
  }
}

// The widest inbound band that can start `gap` seconds after an outbound band of this width.
// Returns none if no outbound band is that wide.
pub fn Openings.inbound_room(self, gap: Int, outbound_width: Int) -> Int? {
  claim every width: Int {
    if lets_through(self, gap, outbound_width, width) { result is some(room) and room >= width }
  }

  var room: Int? = none
  for start, width in @outbound {
    if width < outbound_width { continue }
    room = max(room else 0, @inbound[(start + gap).floor_mod(@inbound.size)])
  }

  room
}

// How well the kept signals suit bands of given widths. For each second of the master cycle, the
// lists say how far off center a band from then would be in them all, or none if one would stop it.
pub type Anchor {
  outbound: List<Int?>,
  inbound: List<Int?>,
  earliest: Int,  // The outbound band's start that meets the start of the first one's green.
}

// Returns none if no signal is kept.
pub fn Anchor.around(kept: [Signal], widths: (Int, Int)) -> Anchor? {
  first = try kept.first()
  Anchor {
    outbound: off_center_by_start(kept, :outbound, widths.0),
    inbound: off_center_by_start(kept, :inbound, widths.1),
    earliest: -first.since_green(:outbound, first.travel_time),
  }
}

fn off_center_by_start(kept: [Signal], side: Side, width: Int) -> List<Int?> {
  List.filled_by(kept[0].timing.cycle(), start => {
    band = Band { side, start, width }
    if not kept.all(signal => signal.passes(band)) { return none }
    some(kept.sum(signal => signal.off_center(band)))
  })
}

// When the outbound band should start, for both to pass the kept signals and be best centered in
// them. It makes no difference to the others, whose offsets move with the bands.
pub fn Anchor.best_start(self, gap: Int) -> Int {
  cycle = @outbound.size

  // Counting from the start of a green makes a tie fall as it does for a free signal.
  var best: Int? = none, least_cost = Int.max_value()
  for start in @earliest..@earliest + cycle {
    outbound = @outbound[start.floor_mod(cycle)] else continue
    inbound = @inbound[(start + gap).floor_mod(cycle)] else continue
    if outbound + inbound < least_cost {
      best = start
      least_cost = outbound + inbound
    }
  }

  best else panic("the search found room for both bands at the kept signals")
}

pub proof fn green_bands_get_through(
  openings: Openings,
  kept: [Signal],
  outbound: Band,
  inbound: Band,
  cycle: Int,
) {
  require cycle > 0, are_openings_for(openings, kept, cycle)
  require outbound.side == :outbound, 0 <= outbound.width <= cycle
  require inbound.side == :inbound, 0 <= inbound.width <= cycle
  require every signal in kept {
    signal.timing.division.cycle == cycle
      and stays_green(signal, outbound)
      and stays_green(signal, inbound)
  }

  spec gap = (inbound.start - outbound.start).floor_mod(cycle)
  claim lets_through(openings, gap, outbound.width, inbound.width)

  spec start = outbound.start.floor_mod(cycle)
  prove (start + gap).floor_mod(cycle) == inbound.start.floor_mod(cycle)
  prove every signal in kept {
    stays_green(signal, Band { ..outbound, start })
      and stays_green(signal, Band { ..inbound, start: inbound.start.floor_mod(cycle) })
  } by {
    a_band_repeats_each_cycle(signal, outbound)
    a_band_repeats_each_cycle(signal, inbound)  // The inbound band goes just as the outbound one.
  }

  prove outbound.width <= openings.outbound[start]
}
