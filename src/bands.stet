// What the claims mean by a band of green, from a driver's side. It knows nothing of the search.
import ./avenue { Avenue, Intersection, Speed }
import ./phases { Phase, Side }
import ./safety { lengths_per_speed_unit }
import ./timing { follows_fixed_arrows, lags_safely }
import ./wave { Band, Signal, Wave }

// The wave's speed on the block that ends at this intersection.
pub spec fn wave_speed_at(road: Avenue, site: Intersection) -> Speed {
  if site.wave_speed is some(own) { return own }
  driven = site.speed else road.speed
  if road.wave_speed is some(usual) and usual < driven { usual } else { driven }
}

// The time that the wave takes along that block, in whole microseconds.
pub spec fn block_time(road: Avenue, site: Intersection) -> Int {
  distance = site.distance else return 0
  hundredths_an_hour = 100 * wave_speed_at(road, site) * lengths_per_speed_unit(road.units)
  distance.units * 3600 * 1_000_000 / hundredths_an_hour
}

// Whether this is the driving time from the first intersection, to the nearest second.
pub spec fn is_driving_time(seconds: Int, road: Avenue, index: Int) -> Bool {
  0 <= index < road.intersections.size
    and (
      seconds * 1_000_000 - road.intersections[..index + 1].sum(site => block_time(road, site))
    ).abs() <= 500_000
}

// What a controller's own clock reads as a car passes it, if the car passes the first intersection
// at this second of the master clock. An inbound car gets there last.
pub spec fn clock_at(signal: Signal, side: Side, second: Int) -> Int {
  passing = if side == :outbound {
    second + signal.travel_time
  } else {
    second - signal.travel_time
  }

  (passing - signal.offset).floor_mod(signal.timing.division.cycle)
}

// Whether the band's first car arrives on green, with enough of it left for the rest.
pub spec fn stays_green(signal: Signal, band: Band) -> Bool {
  slot = signal.timing.slot(Phase { side: band.side, turn: :through })
  front = clock_at(signal, band.side, band.start)
  band.width == 0 or slot.start <= front < front + band.width <= slot.start + slot.green
}

pub spec fn is_green_wave(wave: Wave) -> Bool {
  wave.outbound.side == :outbound
    and wave.inbound.side == :inbound
    and every signal in wave.signals {
      stays_green(signal, wave.outbound) and stays_green(signal, wave.inbound)
    }
}

pub proof fn no_car_in_a_band_has_to_stop(signal: Signal, band: Band, second: Int) {
  require stays_green(signal, band), band.start <= second < band.start + band.width

  spec slot = signal.timing.slot(Phase { side: band.side, turn: :through })
  claim slot.start <= clock_at(signal, band.side, second) < slot.start + slot.green
}

pub proof fn a_band_repeats_each_cycle(signal: Signal, band: Band) {
  require stays_green(signal, band)
  claim stays_green(signal, Band {
    ..band,
    start: band.start.floor_mod(signal.timing.division.cycle),
  })
}

// Whether no band from this second that passes all the signals is wider than `limit`.
pub spec fn is_limit(limit: Int, signals: [Signal], side: Side, start: Int, cycle: Int) -> Bool {
  every width in 0..=cycle {
    if (every signal in signals { stays_green(signal, Band { side, start, width }) }) {
      width <= limit
    }
  }
}

pub spec fn share_a_cycle(signals: [Signal]) -> Bool {
  every signal in signals {
    signal.timing.division.cycle == signals[0].timing.division.cycle
  }
}

// Whether the signal has the given one's green times and driving time. Unless it's kept, it may
// have any offset, and any order of its free arrows that sets no yellow trap.
pub spec fn is_setting_of(signal: Signal, given: Signal) -> Bool {
  if given.is_kept { return signal == given }
  not signal.is_kept
    and signal.timing.times == given.timing.times
    and signal.timing.division == given.timing.division
    and lags_safely(signal.timing)
    and follows_fixed_arrows(signal.timing)
    and signal.travel_time == given.travel_time
}

pub spec fn is_wave_for(wave: Wave, given: [Signal]) -> Bool {
  wave.signals.size == given.size
    and is_green_wave(wave)
    and wave.outbound.width >= 0
    and wave.inbound.width >= 0
    and every i, signal in wave.signals { is_setting_of(signal, given[i]) }
}

spec fn is_usable(width: Int) -> Bool { width >= 5 }

// Compares the widths of two pairs of bands, each outbound and then inbound.
pub spec fn is_better(widths: (Int, Int), other: (Int, Int), busier: Side) -> Bool {
  (busy, light) = if busier == :outbound { widths } else { (widths.1, widths.0) }
  (other_busy, other_light) = if busier == :outbound { other } else { (other.1, other.0) }
  if is_usable(busy) != is_usable(other_busy) { return is_usable(busy) }
  if is_usable(light) != is_usable(other_light) { return is_usable(light) }

  // A band that's the only usable one counts first, and then the other.
  if is_usable(busy) and not is_usable(light) {
    return busy > other_busy or (busy == other_busy and light > other_light)
  }

  if is_usable(light) and not is_usable(busy) {
    return light > other_light or (light == other_light and busy > other_busy)
  }

  // Otherwise the narrower counts first. If one pair is the other swapped, the busier side should
  // have the wider.
  (narrow, other_narrow) = (min(busy, light), min(other_busy, other_light))
  (wide, other_wide) = (max(busy, light), max(other_busy, other_light))
  if narrow != other_narrow { return narrow > other_narrow }
  if wide != other_wide { return wide > other_wide }
  busy > other_busy
}

pub spec fn none_is_better(widths: (Int, Int), signals: [Signal], busier: Side) -> Bool {
  every rival: Wave {
    if is_wave_for(rival, signals) {
      not is_better((rival.outbound.width, rival.inbound.width), widths, busier)
    }
  }
}

// The direction with more through traffic, counted at every intersection. A tie goes to outbound.
pub spec fn busier_side(road: Avenue) -> Side {
  outbound = road.intersections.sum(site => road.approach(site, :outbound)?.through else 0)
  inbound = road.intersections.sum(site => road.approach(site, :inbound)?.through else 0)
  if outbound >= inbound { :outbound } else { :inbound }
}

// No wave with the same green times, driving times, fixed arrows and kept signals has better bands.
pub spec fn ranks_highest(wave: Wave, busier: Side) -> Bool {
  none_is_better((wave.outbound.width, wave.inbound.width), wave.signals, busier)
}

// Nothing is bought by taking a usable band from the busier direction, and no band is narrowed for
// the sake of one that's too narrow to use.
pub proof fn no_usable_band_is_thrown_away(wave: Wave, rival: Wave, busier: Side) {
  require ranks_highest(wave, busier), is_wave_for(rival, wave.signals)

  spec busy = if busier == :outbound { wave.outbound.width } else { wave.inbound.width }
  spec light = if busier == :outbound { wave.inbound.width } else { wave.outbound.width }
  spec rival_busy = if busier == :outbound { rival.outbound.width } else { rival.inbound.width }
  spec rival_light = if busier == :outbound { rival.inbound.width } else { rival.outbound.width }
  claim if rival_busy >= 5 { busy >= 5 and (light >= 5 or busy >= rival_busy) }
  claim if rival_light >= 5 { busy >= 5 or light >= rival_light }
}

// No band in either direction that's green at all the wave's signals, as they're set, is wider than
// the wave's own.
pub spec fn is_fully_measured(wave: Wave) -> Bool {
  every band: Band {
    if (every signal in wave.signals { stays_green(signal, band) }) {
      (band.side != :outbound or band.width <= wave.outbound.width)
        and (band.side != :inbound or band.width <= wave.inbound.width)
    }
  }
}

pub proof fn the_best_wave_is_fully_measured(wave: Wave, given: [Signal], busier: Side) {
  require is_wave_for(wave, given), ranks_highest(wave, busier)
  claim is_fully_measured(wave)

  prove every band: Band {
    if (every signal in wave.signals { stays_green(signal, band) }) {
      (band.side != :outbound or band.width <= wave.outbound.width)
        and (band.side != :inbound or band.width <= wave.inbound.width)
    }
  } by {
    if band.width > 0 and band.side == :outbound {
      prove is_wave_for(Wave { ..wave, outbound: band }, wave.signals)
    }

    if band.width > 0 and band.side == :inbound {
      prove is_wave_for(Wave { ..wave, inbound: band }, wave.signals)
    }
  }
}
