// Finds the offsets and turn orders that give the highest ranked bands. It changes no split.
part proofs/wave

import ./bands {
  a_band_repeats_each_cycle, is_better, is_limit, is_setting_of, is_wave_for, ranks_highest,
  none_is_better, share_a_cycle, stays_green,
}
import ./kept_signals { Anchor, Openings, are_openings_for, green_bands_get_through, lets_through }
import ./phases { Phase, Side }
import ./ranking { Rank }
import ./timing { Slot, Timing, TurnOrder, follows_fixed_arrows, lags_safely }

// The controller's own cycle starts `offset` seconds into the master cycle. If it's kept, the
// search leaves its offset and turn order as they are.
pub data Signal { timing: Timing, offset: Int, travel_time: Int, is_kept: Bool = false }

// The cars that pass the first intersection in the `width` seconds from `start`, on the master
// clock. An outbound band begins there, and an inbound band ends there.
pub data Band { side: Side, start: Int, width: Int }

pub data Wave { signals: List<Signal>, outbound: Band, inbound: Band }

// When the front of the band passes a place that's this many seconds from the first intersection.
pub fn Band.arrival(self, travel_time: Int) -> Int {
  if @side == :outbound { @start + travel_time } else { @start - travel_time }
}

fn Band.later(self, seconds: Int, cycle: Int) -> Band {
  Band { ..self, start: (@start + seconds).floor_mod(cycle) }
}

fn through(timing: Timing, side: Side) -> Slot { timing.slot(Phase { side, turn: :through }) }

// How long before this second of the master clock the side's through green last began.
pub fn Signal.since_green(self, side: Side, second: Int) -> Int {
  (second - @offset - through(@timing, side).start).floor_mod(@timing.cycle())
}

// The green that remains here for a car that passes the first intersection at this second.
pub fn Signal.green_left(self, side: Side, second: Int) -> Int {
  claim result >= 0
  claim every width in 0..=@timing.division.cycle {
    (width <= result) == stays_green(self, Band { side, start: second, width })
  }

  arrival = Band { side, start: second, width: 0 }.arrival(@travel_time)
  max(through(@timing, side).green - @since_green(side, arrival), 0)
}

// Whether the whole band passes within one green.
pub fn Signal.passes(self, band: Band) -> Bool {
  claim if band.width >= 0 { result == stays_green(self, band) }

  band.width <= @green_left(band.side, band.start)
}

// The square of the difference between the spare green before the band and after it.
pub fn Signal.off_center(self, band: Band) -> Int {
  if band.width == 0 { return 0 }
  before = @since_green(band.side, band.arrival(@travel_time))
  after = through(@timing, band.side).green - band.width - before
  (before - after).pow(2)
}

// The width of the widest band from this second that passes all the signals, as they're set.
pub fn widest_from(signals: [Signal], side: Side, start: Int, cycle: Int) -> Int {
  proved require cycle > 0, every signal in signals { signal.timing.division.cycle == cycle }
  claim is_limit(result, signals, side, start, cycle)
  claim every signal in signals { stays_green(signal, Band { side, start, width: result }) }

  var width = cycle
  for signal in signals { width = min(width, signal.green_left(side, start)) }
  width
}

// The widest band on this side that passes all the signals, as they're set.
pub fn widest_band(signals: [Signal], side: Side) -> Band {
  require signals.size > 0
  proved require share_a_cycle(signals)
  claim result.side == side and every signal in signals { stays_green(signal, result) }
  claim every band: Band {
    if band.side == side and (every signal in signals { stays_green(signal, band) }) {
      band.width <= result.width
    }
  }

  cycle = signals[0].timing.cycle()
  widths = List.filled_by(cycle, start => widest_from(signals, side, start, cycle))
  start = widths.find_max_by(width => width) else panic("a cycle has at least one second")
  prove every band: Band {
    if band.side == side and (every signal in signals { stays_green(signal, band) }) {
      band.width <= widths[start]
    }
  } by {
    spec repeat = Band { ..band, start: band.start.floor_mod(cycle) }
    prove every signal in signals { stays_green(signal, repeat) } by {
      a_band_repeats_each_cycle(signal, band)
    }

    prove band.width <= widths[repeat.start]
  }

  Band { side, start, width: widths[start] }
}

// Sets the offsets and free arrows of the signals that aren't kept, for the bands of the highest
// rank. The signals all share one cycle.
pub fn best_wave(signals: [Signal], busier: Side) -> Wave {
  require signals.size > 0
  proved require share_a_cycle(signals)
  claim is_wave_for(result, signals)
  claim ranks_highest(result, busier)

  kept = signals.filter(signal => signal.is_kept)
  best = best_widths(signals, kept, busier)
  if best.widths == (0, 0) { return wave_without_bands(signals) }

  // Gaps that tie on widths can still differ in lagging arrows, and in how the bands are centered.
  // Most of a cycle's gaps may tie, so trying one mustn't take a search at each signal.
  anchor = Anchor.around(kept, best.widths)
  waves = best.gaps.map(gap => wave_for(signals, anchor, best.widths, gap))
  waves.min_by(wave => wave.cost()) else panic("the best widths have room with some gap")
}

// Only kept signals can leave no room for a band in either direction.
fn wave_without_bands(signals: [Signal]) -> Wave {
  claim is_wave_for(result, signals) and result.outbound.width == result.inbound.width == 0

  Wave {
    signals: signals.map(signal => if signal.is_kept {
      signal
    } else {
      Signal { ..signal, timing: signal.timing.with_free_arrows_leading(), offset: 0 }
    }),
    outbound: Band { side: :outbound, start: 0, width: 0 },
    inbound: Band { side: :inbound, start: 0, width: 0 },
  }
}

// Sets every signal for bands of these widths, with the inbound one starting `gap` seconds later.
fn wave_for(signals: [Signal], anchor: Anchor?, widths: (Int, Int), gap: Int) -> Wave {
  proved require widths.0 >= 0, widths.1 >= 0
  claim is_wave_for(result, signals)
  claim result.outbound.width == widths.0 and result.inbound.width == widths.1

  cycle = signals[0].timing.cycle()
  var outbound = Band { side: :outbound, start: 0, width: widths.0 }
  var inbound = Band { side: :inbound, start: gap, width: widths.1 }

  // The master clock is set by the kept controllers, or else by the first, so that its offset is
  // zero.
  shift = match anchor {
    some(kept) => kept.best_start(gap)
    none => -place(signals[0], outbound, inbound).offset
  }

  outbound = outbound.later(shift, cycle)
  inbound = inbound.later(shift, cycle)
  Wave { signals: signals.map(signal => place(signal, outbound, inbound)), outbound, inbound }
}

// What the search needs to know of a signal that it's free to set.
type Gate {
  outbound_green: Int,
  inbound_green: Int,
  // For each turn order, the gap with which each band meets the start of its own green here.
  ideal_gaps: List<Int>,
}

fn Gate.new(timing: Timing, travel_time: Int) -> Gate {
  claim is_gate_for(result, timing, travel_time)

  ideal_gaps = TurnOrder.all.filter_map(order => {
    ordered = try timing.with_order(order)
    stagger = through(ordered, :inbound).start - through(ordered, :outbound).start
    (2 * travel_time + stagger).floor_mod(timing.cycle())
  })

  Gate {
    outbound_green: through(timing, :outbound).green,
    inbound_green: through(timing, :inbound).green,
    ideal_gaps,
  }
}

// The widest inbound band that can pass here, `gap` seconds after an outbound band of this width.
fn Gate.inbound_room(self, gap: Int, outbound_width: Int, cycle: Int) -> Int {
  claim every width: Int {
    if has_room(self, gap, outbound_width, width, cycle) { result >= width }
  }

  if outbound_width == 0 { return @inbound_green }

  var room = 0
  for ideal in @ideal_gaps {
    // The offset can only move earlier from there, by the outbound green that the band doesn't use.
    // That helps if it brings the next inbound green forward to meet the inbound band.
    late = (gap - ideal).floor_mod(cycle)
    if cycle - late <= @outbound_green - outbound_width { return @inbound_green }
    room = max(room, @inbound_green - late)
  }

  room
}

// The outbound and inbound widths, and each gap between the bands' starts that has room for them.
type BestWidths { widths: (Int, Int), gaps: List<Int> }

// Once the bands are fixed, each free signal can be fitted to them without regard to the others,
// and the kept ones only decide when the pair starts. So trying every outbound width and every gap
// between the bands covers all offsets and turn orders.
fn best_widths(signals: [Signal], kept: [Signal], busier: Side) -> BestWidths {
  proved require share_a_cycle(signals),
    every signal in kept { signal.is_kept and signals.has(signal) }
  claim none_is_better(result.widths, signals, busier)
  claim result.widths.0 >= 0 and result.widths.1 >= 0

  cycle = signals[0].timing.cycle()
  gates = signals
    .filter(signal => not signal.is_kept)
    .map(signal => Gate(signal.timing, signal.travel_time))
  openings = Openings(kept, cycle)
  greens = signals.map(signal => through(signal.timing, :outbound).green)
  shortest_green = greens.min() else panic("there's an intersection")

  var best = (0, 0), best_rank = Rank(0, 0, busier), gaps = List<Int>()
  for gap in 0..cycle {
    invariant best.0 >= 0 and best.1 >= 0 and best_rank == Rank(best.0, best.1, busier)

    // Nothing that has room, with a gap that's been tried, is better than `best`.
    invariant every tried in 0..gap {
      is_unbeaten(best, gates, openings, tried, shortest_green + 1, cycle, busier)
    }

    for outbound in 0..shortest_green + 1 {
      invariant best.0 >= 0 and best.1 >= 0 and best_rank == Rank(best.0, best.1, busier)
      invariant every tried in 0..gap {
        is_unbeaten(best, gates, openings, tried, shortest_green + 1, cycle, busier)
      }

      invariant is_unbeaten(best, gates, openings, gap, outbound, cycle, busier)

      var inbound = cycle
      if not kept.is_empty() { inbound = openings.inbound_room(gap, outbound) else continue }

      for gate in gates {
        invariant every width in 0..=cycle {
          if all_have_room(gates, openings, gap, outbound, width, cycle) { inbound >= width }
        }

        inbound = min(inbound, gate.inbound_room(gap, outbound, cycle))
      }

      // Most pairs are plainly worse, and ranking them would slow the search.
      if outbound < best.0 and inbound <= best.1 { continue }

      rank = Rank(outbound, inbound, busier)
      if rank > best_rank {
        best = (outbound, inbound)
        best_rank = rank
        gaps = [gap]
      } else if rank == best_rank and outbound > 0 and inbound > 0 {
        gaps.push(gap)  // A band on its own has no gap to choose.
      }
    }
  }

  proof search_covers_every_wave(best, gates, openings, shortest_green, signals, kept, busier)
  BestWidths { widths: best, gaps }
}

// Of the settings that pass both bands, picks the one that costs least.
fn place(given: Signal, outbound: Band, inbound: Band) -> Signal {
  proved require outbound.width >= 0 and inbound.width >= 0
  claim stays_green(result, outbound) and stays_green(result, inbound)
  claim is_setting_of(result, given)

  if given.is_kept {
    if given.passes(outbound) and given.passes(inbound) { return given }
    panic("the bands were shifted to pass every kept signal")
  }

  (timing, travel_time) = (given.timing, given.travel_time)
  var best: Signal? = none, least_cost = (Int.max_value(), 0)
  for order in TurnOrder.all {
    ordered = timing.with_order(order) else continue

    // Counting from the band makes a tie fall the same way wherever the master clock starts.
    latest = outbound.arrival(travel_time) - through(ordered, :outbound).start
    for margin in best_margins(
      Signal { ..given, timing: ordered, offset: latest },
      outbound,
      inbound,
    ) {
      offset = (latest - margin).floor_mod(timing.cycle())
      signal = Signal { timing: ordered, offset, travel_time }
      if not (signal.passes(outbound) and signal.passes(inbound)) { continue }

      cost = signal.cost(outbound, inbound)
      if cost < least_cost {
        best = signal
        least_cost = cost
      }
    }
  }

  best else panic("the search found room for both bands at every signal")
}

// A margin is the green that comes before the outbound band, and the given signal has none. If any
// offset passes both bands, the one that centers them best has one of these margins. Of two that
// tie, the smaller comes first.
fn best_margins(signal: Signal, outbound: Band, inbound: Band) -> [Int; 2] {
  cycle = signal.timing.cycle()
  outbound_spare = through(signal.timing, :outbound).green - outbound.width
  inbound_spare = through(signal.timing, :inbound).green - inbound.width
  if inbound.width == 0 { return [outbound_spare / 2; 2] }

  late = signal.since_green(:inbound, inbound.arrival(signal.travel_time))
  if outbound.width == 0 {
    one = (inbound_spare / 2 - late).floor_mod(cycle)
    other = (inbound_spare.ceil_div(2) - late).floor_mod(cycle)
    return [min(one, other), max(one, other)]
  }

  // The inbound band can pass in the green that last began, or in the next.
  [
    balanced_margin(outbound_spare, inbound_spare, late),
    balanced_margin(outbound_spare, inbound_spare, late - cycle),
  ]
}

// With a margin, the inbound band is `margin + late` seconds into its green. The cost is least
// halfway between the two margins that would each center one band, and grows from there.
fn balanced_margin(outbound_spare: Int, inbound_spare: Int, late: Int) -> Int {
  halfway = (outbound_spare + inbound_spare - 2 * late + 1).floor_div(4)  // A half rounds down.
  (least, most) = (max(0, -late), min(outbound_spare, inbound_spare - late))
  max(least, min(halfway, most))
}

// Among settings with equal bands, the fewest lagging arrows come first. Next comes centering the
// bands in their greens, which forgives drivers who are a little fast or slow.
fn Signal.cost(self, outbound: Band, inbound: Band) -> (Int, Int) {
  (Side.all.count(side => @timing.order.lags(side)), @off_center(outbound) + @off_center(inbound))
}

fn Wave.cost(self) -> (Int, Int) {
  costs = @signals.map(signal => signal.cost(@outbound, @inbound))
  (costs.sum(cost => cost.0), costs.sum(cost => cost.1))
}
