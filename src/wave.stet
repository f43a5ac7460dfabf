// Finds the offsets and turn orders that give the highest ranked bands. It changes no split.
import ./bands {
  a_band_repeats_each_cycle, is_better, is_limit, is_setting_of, is_wave_for, ranks_highest,
  none_is_better, share_a_cycle, stays_green,
}
import ./kept_signals { Anchor, Openings, are_openings_for, green_bands_get_through, lets_through }
import ./phases { Phase, Side }
import ./widths { best_widths }
import ./timing { Slot, Timing, TurnOrder, follows_fixed_arrows, lags_safely }

// The controller's own cycle starts `offset` seconds into the master cycle. If it's kept, the
// search leaves its offset and turn order as they are.
pub data Signal { timing: Timing, offset: Int, travel_time: Int, is_kept: Bool = false }

// The cars that pass the first intersection in the `width` seconds from `start`, on the master
// clock. An outbound band begins there, and an inbound band ends there.
pub data Band { side: Side, start: Int, width: Int }

pub data Wave { signals: List<Signal>, outbound: Band, inbound: Band }

// When the front of the band passes a place that's this many seconds from the first intersection.
pub fn Band.arrival(self, travel_time: Int) -> Int {
  if @side == :outbound { @start + travel_time } else { @start - travel_time }
}

fn Band.later(self, seconds: Int, cycle: Int) -> Band {
  Band { ..self, start: (@start + seconds).floor_mod(cycle) }
}

// How long before this second of the master clock the side's through green last began.
pub fn Signal.since_green(self, side: Side, second: Int) -> Int {
  (second - @offset - @timing.through(side).start).floor_mod(@timing.cycle())
}

// The green that remains here for a car that passes the first intersection at this second.
pub fn Signal.green_left(self, side: Side, second: Int) -> Int {
  claim result >= 0
  claim every width in 0..=@timing.division.cycle {
    (width <= result) == stays_green(self, Band { side, start: second, width })
  }

  arrival = Band { side, start: second, width: 0 }.arrival(@travel_time)
  max(@timing.through(side).green - @since_green(side, arrival), 0)
}

// Whether the whole band passes within one green.
pub fn Signal.passes(self, band: Band) -> Bool {
  claim if band.width >= 0 { result == stays_green(self, band) }

  band.width <= @green_left(band.side, band.start)
}

// The square of the difference between the spare green before the band and after it.
pub fn Signal.off_center(self, band: Band) -> Int {
  if band.width == 0 { return 0 }
  before = @since_green(band.side, band.arrival(@travel_time))
  after = @timing.through(band.side).green - band.width - before
  (before - after).pow(2)
}

// The width of the widest band from this second that passes all the signals, as they're set.
pub fn widest_from(signals: [Signal], side: Side, start: Int, cycle: Int) -> Int {
  proved require cycle > 0, every signal in signals { signal.timing.division.cycle == cycle }
  claim is_limit(result, signals, side, start, cycle)
  claim every signal in signals { stays_green(signal, Band { side, start, width: result }) }

  var width = cycle
  for signal in signals { width = min(width, signal.green_left(side, start)) }
  width
}

// The widest band on this side that passes all the signals, as they're set.
pub fn widest_band(signals: [Signal], side: Side) -> Band {
  require signals.size > 0
  proved require share_a_cycle(signals)
  claim result.side == side and every signal in signals { stays_green(signal, result) }
  claim every band: Band {
    if band.side == side and (every signal in signals { stays_green(signal, band) }) {
      band.width <= result.width
    }
  }

  cycle = signals[0].timing.cycle()
  widths = List.filled_by(cycle, start => widest_from(signals, side, start, cycle))
  start = widths.find_max_by(width => width) else panic("a cycle has at least one second")
  prove every band: Band {
    if band.side == side and (every signal in signals { stays_green(signal, band) }) {
      band.width <= widths[start]
    }
  } by {
    spec repeat = Band { ..band, start: band.start.floor_mod(cycle) }
    prove every signal in signals { stays_green(signal, repeat) } by {
      a_band_repeats_each_cycle(signal, band)
    }

    prove band.width <= widths[repeat.start]
  }

  Band { side, start, width: widths[start] }
}

// Sets the offsets and free arrows of the signals that aren't kept, for the bands of the highest
// rank. The signals all share one cycle.
pub fn best_wave(signals: [Signal], busier: Side) -> Wave {
  require signals.size > 0
  proved require share_a_cycle(signals)
  claim is_wave_for(result, signals)
  claim ranks_highest(result, busier)

  kept = signals.filter(signal => signal.is_kept)
  best = best_widths(signals, kept, busier)
  if best.widths == (0, 0) { return wave_without_bands(signals) }

  // Gaps that tie on widths can still differ in lagging arrows, and in how the bands are centered.
  // Most of a cycle's gaps may tie, so trying one mustn't take a search at each signal.
  anchor = Anchor.around(kept, best.widths)
  waves = best.gaps.map(gap => wave_for(signals, anchor, best.widths, gap))
  waves.min_by(wave => wave.cost()) else panic("the best widths have room with some gap")
}

// Only kept signals can leave no room for a band in either direction.
fn wave_without_bands(signals: [Signal]) -> Wave {
  claim is_wave_for(result, signals) and result.outbound.width == result.inbound.width == 0

  Wave {
    signals: signals.map(signal => if signal.is_kept {
      signal
    } else {
      Signal { ..signal, timing: signal.timing.with_free_arrows_leading(), offset: 0 }
    }),
    outbound: Band { side: :outbound, start: 0, width: 0 },
    inbound: Band { side: :inbound, start: 0, width: 0 },
  }
}

// Sets every signal for bands of these widths, with the inbound one starting `gap` seconds later.
fn wave_for(signals: [Signal], anchor: Anchor?, widths: (Int, Int), gap: Int) -> Wave {
  proved require widths.0 >= 0, widths.1 >= 0
  claim is_wave_for(result, signals)
  claim result.outbound.width == widths.0 and result.inbound.width == widths.1

  cycle = signals[0].timing.cycle()
  var outbound = Band { side: :outbound, start: 0, width: widths.0 }
  var inbound = Band { side: :inbound, start: gap, width: widths.1 }

  // The master clock is set by the kept controllers, or else by the first, so that its offset is
  // zero.
  shift = match anchor {
    some(kept) => kept.best_start(gap)
    none => -place(signals[0], outbound, inbound).offset
  }

  outbound = outbound.later(shift, cycle)
  inbound = inbound.later(shift, cycle)
  Wave { signals: signals.map(signal => place(signal, outbound, inbound)), outbound, inbound }
}

// Of the settings that pass both bands, picks the one that costs least.
fn place(given: Signal, outbound: Band, inbound: Band) -> Signal {
  proved require outbound.width >= 0 and inbound.width >= 0
  claim stays_green(result, outbound) and stays_green(result, inbound)
  claim is_setting_of(result, given)

  if given.is_kept {
    if given.passes(outbound) and given.passes(inbound) { return given }
    panic("the bands were shifted to pass every kept signal")
  }

  (timing, travel_time) = (given.timing, given.travel_time)
  var best: Signal? = none, least_cost = (Int.max_value(), 0)
  for order in TurnOrder.all {
    ordered = timing.with_order(order) else continue

    // Counting from the band makes a tie fall the same way wherever the master clock starts.
    latest = outbound.arrival(travel_time) - ordered.through(:outbound).start
    for margin in best_margins(
      Signal { ..given, timing: ordered, offset: latest },
      outbound,
      inbound,
    ) {
      offset = (latest - margin).floor_mod(timing.cycle())
      signal = Signal { timing: ordered, offset, travel_time }
      if not (signal.passes(outbound) and signal.passes(inbound)) { continue }

      cost = signal.cost(outbound, inbound)
      if cost < least_cost {
        best = signal
        least_cost = cost
      }
    }
  }

  best else panic("the search found room for both bands at every signal")
}

// A margin is the green that comes before the outbound band, and the given signal has none. If any
// offset passes both bands, the one that centers them best has one of these margins. Of two that
// tie, the smaller comes first.
fn best_margins(signal: Signal, outbound: Band, inbound: Band) -> [Int; 2] {
  cycle = signal.timing.cycle()
  outbound_spare = signal.timing.through(:outbound).green - outbound.width
  inbound_spare = signal.timing.through(:inbound).green - inbound.width
  if inbound.width == 0 { return [outbound_spare / 2; 2] }

  late = signal.since_green(:inbound, inbound.arrival(signal.travel_time))
  if outbound.width == 0 {
    one = (inbound_spare / 2 - late).floor_mod(cycle)
    other = (inbound_spare.ceil_div(2) - late).floor_mod(cycle)
    return [min(one, other), max(one, other)]
  }

  // The inbound band can pass in the green that last began, or in the next.
  [
    balanced_margin(outbound_spare, inbound_spare, late),
    balanced_margin(outbound_spare, inbound_spare, late - cycle),
  ]
}

// With a margin, the inbound band is `margin + late` seconds into its green. The cost is least
// halfway between the two margins that would each center one band, and grows from there.
fn balanced_margin(outbound_spare: Int, inbound_spare: Int, late: Int) -> Int {
  halfway = (outbound_spare + inbound_spare - 2 * late + 1).floor_div(4)  // A half rounds down.
  (least, most) = (max(0, -late), min(outbound_spare, inbound_spare - late))
  max(least, min(halfway, most))
}

// Among settings with equal bands, the fewest lagging arrows come first. Next comes centering the
// bands in their greens, which forgives drivers who are a little fast or slow.
fn Signal.cost(self, outbound: Band, inbound: Band) -> (Int, Int) {
  (Side.all.count(side => @timing.order.lags(side)), @off_center(outbound) + @off_center(inbound))
}

fn Wave.cost(self) -> (Int, Int) {
  costs = @signals.map(signal => signal.cost(@outbound, @inbound))
  (costs.sum(cost => cost.0), costs.sum(cost => cost.1))
}
