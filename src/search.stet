// Finds the offsets and turn orders that give the highest ranked bands. It changes no split. The
// bands' widths are found first, and then each signal is placed to pass them.
import ./bands { is_wave_for, ranks_highest, share_a_cycle }
import ./kept_signals { Anchor }
import ./phases { Side }
import ./placing { place, setting_cost }
import ./wave { Band, Signal, Wave }
import ./widths { best_widths }

// Sets the offsets and free arrows of the signals that aren't kept, for the bands of the highest
// rank. The signals all share one cycle.
pub fn best_wave(signals: [Signal], busier: Side) -> Wave {
  require signals.size > 0
  proved require share_a_cycle(signals)
  claim is_wave_for(result, signals)
  claim ranks_highest(result, busier)

  kept = signals.filter(signal => signal.is_kept)
  best = best_widths(signals, kept, busier)
  if best.widths == (0, 0) { return wave_without_bands(signals) }

  // Gaps that tie on widths can still differ in lagging arrows, and in how the bands are centered.
  // Most of a cycle's gaps may tie, so trying one mustn't take a search at each signal.
  anchor = Anchor.around(kept, best.widths)
  waves = best.gaps.map(gap => wave_for(signals, anchor, best.widths, gap))
  waves.min_by(wave => total_cost(wave)) else panic("the best widths have room with some gap")
}

// Only kept signals can leave no room for a band in either direction.
fn wave_without_bands(signals: [Signal]) -> Wave {
  claim is_wave_for(result, signals) and result.outbound.width == result.inbound.width == 0

  Wave {
    signals: signals.map(signal => if signal.is_kept {
      signal
    } else {
      Signal { ..signal, timing: signal.timing.with_free_arrows_leading(), offset: 0 }
    }),
    outbound: Band { side: :outbound, start: 0, width: 0 },
    inbound: Band { side: :inbound, start: 0, width: 0 },
  }
}

// Sets every signal for bands of these widths, with the inbound one starting `gap` seconds later.
fn wave_for(signals: [Signal], anchor: Anchor?, widths: (Int, Int), gap: Int) -> Wave {
  proved require widths.0 >= 0, widths.1 >= 0
  claim is_wave_for(result, signals)
  claim result.outbound.width == widths.0 and result.inbound.width == widths.1

  cycle = signals[0].timing.cycle()
  var outbound = Band { side: :outbound, start: 0, width: widths.0 }
  var inbound = Band { side: :inbound, start: gap, width: widths.1 }

  // The master clock is set by the kept controllers, or else by the first, so that its offset is
  // zero.
  shift = match anchor {
    some(kept) => kept.best_start(gap)
    none => -place(signals[0], outbound, inbound).offset
  }

  outbound = outbound.later(shift, cycle)
  inbound = inbound.later(shift, cycle)
  Wave { signals: signals.map(signal => place(signal, outbound, inbound)), outbound, inbound }
}

fn total_cost(wave: Wave) -> (Int, Int) {
  costs = wave.signals.map(signal => setting_cost(signal, wave.outbound, wave.inbound))
  (costs.sum(cost => cost.0), costs.sum(cost => cost.1))
}
