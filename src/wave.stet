// Signals on the master clock, and the bands of green that pass them.
import ./bands { a_band_repeats_each_cycle, is_limit, share_a_cycle, stays_green }
import ./phases { Side }
import ./timing { Timing }

// The controller's own cycle starts `offset` seconds into the master cycle. If it's kept, the
// search leaves its offset and turn order as they are.
pub data Signal { timing: Timing, offset: Int, travel_time: Int, is_kept: Bool = false }

// The cars that pass the first intersection in the `width` seconds from `start`, on the master
// clock. An outbound band begins there, and an inbound band ends there.
pub data Band { side: Side, start: Int, width: Int }

pub data Wave { signals: List<Signal>, outbound: Band, inbound: Band }

// When the front of the band passes a place that's this many seconds from the first intersection.
pub fn Band.arrival(self, travel_time: Int) -> Int {
  if @side == :outbound { @start + travel_time } else { @start - travel_time }
}

pub fn Band.later(self, seconds: Int, cycle: Int) -> Band {
  Band { ..self, start: (@start + seconds).floor_mod(cycle) }
}

// How long before this second of the master clock the side's through green last began.
pub fn Signal.since_green(self, side: Side, second: Int) -> Int {
  (second - @offset - @timing.through(side).start).floor_mod(@timing.cycle())
}

// The green that remains here for a car that passes the first intersection at this second.
pub fn Signal.green_left(self, side: Side, second: Int) -> Int {
  claim result >= 0
  claim every width in 0..=@timing.division.cycle {
    (width <= result) == stays_green(self, Band { side, start: second, width })
  }

  arrival = Band { side, start: second, width: 0 }.arrival(@travel_time)
  max(@timing.through(side).green - @since_green(side, arrival), 0)
}

// Whether the whole band passes within one green.
pub fn Signal.passes(self, band: Band) -> Bool {
  claim if band.width >= 0 { result == stays_green(self, band) }

  band.width <= @green_left(band.side, band.start)
}

// The square of the difference between the spare green before the band and after it.
pub fn Signal.off_center(self, band: Band) -> Int {
  if band.width == 0 { return 0 }
  before = @since_green(band.side, band.arrival(@travel_time))
  after = @timing.through(band.side).green - band.width - before
  (before - after).pow(2)
}

// The width of the widest band from this second that passes all the signals, as they're set.
pub fn widest_from(signals: [Signal], side: Side, start: Int, cycle: Int) -> Int {
  proved require cycle > 0, every signal in signals { signal.timing.division.cycle == cycle }
  claim is_limit(result, signals, side, start, cycle)
  claim every signal in signals { stays_green(signal, Band { side, start, width: result }) }

  var width = cycle
  for signal in signals { width = min(width, signal.green_left(side, start)) }
  width
}

// The widest band on this side that passes all the signals, as they're set.
pub fn widest_band(signals: [Signal], side: Side) -> Band {
  require signals.size > 0
  proved require share_a_cycle(signals)
  claim result.side == side and every signal in signals { stays_green(signal, result) }
  claim every band: Band {
    if band.side == side and (every signal in signals { stays_green(signal, band) }) {
      band.width <= result.width
    }
  }

  cycle = signals[0].timing.cycle()
  widths = List.filled_by(cycle, start => widest_from(signals, side, start, cycle))
  start = widths.find_max_by(width => width) else panic("a cycle has at least one second")
  prove every band: Band {
    if band.side == side and (every signal in signals { stays_green(signal, band) }) {
      band.width <= widths[start]
    }
  } by {
    spec repeat = Band { ..band, start: band.start.floor_mod(cycle) }
    prove every signal in signals { stays_green(signal, repeat) } by {
      a_band_repeats_each_cycle(signal, band)
    }

    prove band.width <= widths[repeat.start]
  }

  Band { side, start, width: widths[start] }
}
