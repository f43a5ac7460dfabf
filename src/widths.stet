// Finds the widths of the highest ranked pair of bands that the signals have room for.
part proofs/widths

import ./bands { is_better, is_wave_for, none_is_better, share_a_cycle, stays_green }
import ./kept_signals { Openings, are_openings_for, green_bands_get_through, lets_through }
import ./phases { Phase, Side }
import ./ranking { Rank }
import ./timing { Timing, TurnOrder, follows_fixed_arrows, lags_safely }
import ./wave { Band, Signal, Wave }

// What the search needs to know of a signal that it's free to set.
type Gate {
  outbound_green: Int,
  inbound_green: Int,
  // For each turn order, the gap with which each band meets the start of its own green here.
  ideal_gaps: List<Int>,
}

fn Gate.new(timing: Timing, travel_time: Int) -> Gate {
  claim is_gate_for(result, timing, travel_time)

  ideal_gaps = TurnOrder.all.filter_map(order => {
    ordered = try timing.with_order(order)
    stagger = ordered.through(:inbound).start - ordered.through(:outbound).start
    (2 * travel_time + stagger).floor_mod(timing.cycle())
  })

  Gate {
    outbound_green: timing.through(:outbound).green,
    inbound_green: timing.through(:inbound).green,
    ideal_gaps,
  }
}

// The widest inbound band that can pass here, `gap` seconds after an outbound band of this width.
fn Gate.inbound_room(self, gap: Int, outbound_width: Int, cycle: Int) -> Int {
  claim every width: Int {
    if has_room(self, gap, outbound_width, width, cycle) { result >= width }
  }

  if outbound_width == 0 { return @inbound_green }

  var room = 0
  for ideal in @ideal_gaps {
    // The offset can only move earlier from there, by the outbound green that the band doesn't use.
    // That helps if it brings the next inbound green forward to meet the inbound band.
    late = (gap - ideal).floor_mod(cycle)
    if cycle - late <= @outbound_green - outbound_width { return @inbound_green }
    room = max(room, @inbound_green - late)
  }

  room
}

// The outbound and inbound widths, and each gap between the bands' starts that has room for them.
pub data BestWidths { widths: (Int, Int), gaps: List<Int> }

// Once the bands are fixed, each free signal can be fitted to them without regard to the others,
// and the kept ones only decide when the pair starts. So trying every outbound width and every gap
// between the bands covers all offsets and turn orders.
pub fn best_widths(signals: [Signal], kept: [Signal], busier: Side) -> BestWidths {
  proved require share_a_cycle(signals),
    every signal in kept { signal.is_kept and signals.has(signal) }
  claim none_is_better(result.widths, signals, busier)
  claim result.widths.0 >= 0 and result.widths.1 >= 0

  cycle = signals[0].timing.cycle()
  gates = signals
    .filter(signal => not signal.is_kept)
    .map(signal => Gate(signal.timing, signal.travel_time))
  openings = Openings(kept, cycle)
  greens = signals.map(signal => signal.timing.through(:outbound).green)
  shortest_green = greens.min() else panic("there's an intersection")

  var best = (0, 0), best_rank = Rank(0, 0, busier), gaps = List<Int>()
  for gap in 0..cycle {
    invariant best.0 >= 0 and best.1 >= 0 and best_rank == Rank(best.0, best.1, busier)

    // Nothing that has room, with a gap that's been tried, is better than `best`.
    invariant every tried in 0..gap {
      is_unbeaten(best, gates, openings, tried, shortest_green + 1, cycle, busier)
    }

    for outbound in 0..shortest_green + 1 {
      invariant best.0 >= 0 and best.1 >= 0 and best_rank == Rank(best.0, best.1, busier)
      invariant every tried in 0..gap {
        is_unbeaten(best, gates, openings, tried, shortest_green + 1, cycle, busier)
      }

      invariant is_unbeaten(best, gates, openings, gap, outbound, cycle, busier)

      var inbound = cycle
      if not kept.is_empty() { inbound = openings.inbound_room(gap, outbound) else continue }

      for gate in gates {
        invariant every width in 0..=cycle {
          if all_have_room(gates, openings, gap, outbound, width, cycle) { inbound >= width }
        }

        inbound = min(inbound, gate.inbound_room(gap, outbound, cycle))
      }

      // Most pairs are plainly worse, and ranking them would slow the search.
      if outbound < best.0 and inbound <= best.1 { continue }

      rank = Rank(outbound, inbound, busier)
      if rank > best_rank {
        best = (outbound, inbound)
        best_rank = rank
        gaps = [gap]
      } else if rank == best_rank and outbound > 0 and inbound > 0 {
        gaps.push(gap)  // A band on its own has no gap to choose.
      }
    }
  }

  proof search_covers_every_wave(best, gates, openings, shortest_green, signals, kept, busier)
  BestWidths { widths: best, gaps }
}
