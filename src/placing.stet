// Gives one signal its offset and turn order, once the bands are known.
import ./bands { is_setting_of, stays_green }
import ./phases { Side }
import ./timing { TurnOrder }
import ./wave { Band, Signal }

// Of the settings that pass both bands, picks the one that costs least.
pub fn place(given: Signal, outbound: Band, inbound: Band) -> Signal {
  proved require outbound.width >= 0 and inbound.width >= 0
  claim stays_green(result, outbound) and stays_green(result, inbound)
  claim is_setting_of(result, given)

  if given.is_kept {
    if given.passes(outbound) and given.passes(inbound) { return given }
    panic("the bands were shifted to pass every kept signal")
  }

  (timing, travel_time) = (given.timing, given.travel_time)
  var best: Signal? = none, least_cost = (Int.max_value(), 0)
  for order in TurnOrder.all {
    ordered = timing.with_order(order) else continue

    // Counting from the band makes a tie fall the same way wherever the master clock starts.
    latest = outbound.arrival(travel_time) - ordered.through(:outbound).start
    no_margin = Signal { ..given, timing: ordered, offset: latest }
    for margin in best_margins(no_margin, outbound, inbound) {
      offset = (latest - margin).floor_mod(timing.cycle())
      signal = Signal { timing: ordered, offset, travel_time }
      if not (signal.passes(outbound) and signal.passes(inbound)) { continue }

      cost = setting_cost(signal, outbound, inbound)
      if cost < least_cost {
        best = signal
        least_cost = cost
      }
    }
  }

  best else panic("the search found room for both bands at every signal")
}

// A margin is the green that comes before the outbound band, and the given signal has none. If any
// offset passes both bands, the one that centers them best has one of these margins. Of two that
// tie, the smaller comes first.
fn best_margins(signal: Signal, outbound: Band, inbound: Band) -> [Int; 2] {
  cycle = signal.timing.cycle()
  outbound_spare = signal.timing.through(:outbound).green - outbound.width
  inbound_spare = signal.timing.through(:inbound).green - inbound.width
  if inbound.width == 0 { return [outbound_spare / 2; 2] }

  late = signal.since_green(:inbound, inbound.arrival(signal.travel_time))
  if outbound.width == 0 {
    one = (inbound_spare / 2 - late).floor_mod(cycle)
    other = (inbound_spare.ceil_div(2) - late).floor_mod(cycle)
    return [min(one, other), max(one, other)]
  }

  // The inbound band can pass in the green that last began, or in the next.
  [
    balanced_margin(outbound_spare, inbound_spare, late),
    balanced_margin(outbound_spare, inbound_spare, late - cycle),
  ]
}

// With a margin, the inbound band is `margin + late` seconds into its green. The cost is least
// halfway between the two margins that would each center one band, and grows from there.
fn balanced_margin(outbound_spare: Int, inbound_spare: Int, late: Int) -> Int {
  halfway = (outbound_spare + inbound_spare - 2 * late + 1).floor_div(4)  // A half rounds down.
  (least, most) = (max(0, -late), min(outbound_spare, inbound_spare - late))
  max(least, min(halfway, most))
}

// Among settings with equal bands, the fewest lagging arrows come first. Next comes centering the
// bands in their greens, which forgives drivers who are a little fast or slow.
pub fn setting_cost(signal: Signal, outbound: Band, inbound: Band) -> (Int, Int) {
  lagging = Side.all.count(side => signal.timing.order.lags(side))
  (lagging, signal.off_center(outbound) + signal.off_center(inbound))
}
