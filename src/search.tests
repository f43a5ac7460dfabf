// These tests try the whole search, with its widths, its kept signals and its placing.
import random
import ./avenue { ArrowOrder, LeftTurn }
import ./phases { Phase }
import ./testing/model
import ./timing { ApproachTimes, Change, Division, Timing, TurnOrder }

// Tiny times keep the cycle short enough to try every offset.
fn tiny_times(left_split: Int) -> ApproachTimes {
  left_turn: LeftTurn = if left_split > 0 { :protected } else { :permitted }
  ApproachTimes {
    walk: 1,
    flashing: 0,
    through_change: Change { yellow: 1, red: 0 },
    left_turn,
    arrow_green: if left_turn == :protected { 1 } else { 0 },
    arrow_change: Change { yellow: 0, red: 0 },
  }
}

// A left split of zero means that those turns wait for a gap.
fn tiny_timing(cycle: Int, avenue_split: Int, outbound_left: Int, inbound_left: Int) -> Timing {
  require outbound_left >= 0, inbound_left >= 0
  require max(outbound_left, inbound_left) + 2 <= avenue_split <= cycle - 2

  left_splits = [outbound_left, 0, inbound_left, 0]
  times = [tiny_times(outbound_left), tiny_times(0), tiny_times(inbound_left), tiny_times(0)]
  Timing.new(times, Division { cycle, avenue_split, left_splits })
}

fn wave_through(signals: [Signal], busier: Side = :outbound) -> Wave {
  require signals.all(signal => signal.timing.cycle() == signals[0].timing.cycle())

  best_wave(signals, busier)
}

fn wave_along(timings: [Timing], travel_times: [Int], busier: Side) -> Wave {
  signals = List.filled_by(timings.size, i => Signal {
    timing: timings[i],
    offset: 0,
    travel_time: travel_times[i],
  })

  wave_through(signals, busier)
}

fn widths(wave: Wave) -> (Int, Int) { (wave.outbound.width, wave.inbound.width) }

test "signals half a cycle apart alternate, and both bands get the whole green" {
  timing = tiny_timing(60, 31, 0, 0)
  wave = wave_along([timing, timing, timing], [0, 30, 60], :outbound)
  expect widths(wave) == (30, 30)
  expect wave.signals.map(signal => signal.offset) == [0, 30, 0]
}

test "signals a quarter cycle apart share the loss, and the busier side gets the odd second" {
  expect widths(wave_along([tiny_timing(60, 31, 0, 0); 2], [0, 15], :outbound)) == (15, 15)
  expect widths(wave_along([tiny_timing(61, 31, 0, 0); 2], [0, 16], :outbound)) == (16, 15)
  expect widths(wave_along([tiny_timing(61, 31, 0, 0); 2], [0, 16], :inbound)) == (15, 16)
}

test "a lagging arrow makes up for awkward spacing" {
  wave = wave_along([tiny_timing(60, 31, 0, 0), tiny_timing(60, 41, 10, 10)], [0, 25], :outbound)
  expect widths(wave) == (30, 30)
  expect wave.signals.map(signal => signal.timing.order) == [:both_lead, :inbound_lags]
}

test "fixing that arrow to lead costs some band, and fixing the other to lag does too" {
  plain = tiny_timing(60, 31, 0, 0)
  arrows = tiny_timing(60, 41, 10, 10)

  led = wave_along([plain, with_fixed(arrows, [none, :leading])], [0, 25], :outbound)
  expect (widths(led), led.signals[1].timing.order) == ((25, 25), :both_lead)

  lagged = wave_along([plain, with_fixed(arrows, [:lagging, none])], [0, 25], :outbound)
  expect (widths(lagged), lagged.signals[1].timing.order) == ((25, 25), :both_lag)
}

test "a band that's free to move is centered in the greens that have room" {
  // Each band is 20 s wide, and has 10 s to spare at one signal.
  wave = wave_along([tiny_timing(60, 31, 0, 10), tiny_timing(60, 31, 10, 0)], [0, 25], :outbound)
  expect widths(wave) == (20, 20)
  expect wave.signals[0].since_green(:inbound, wave.inbound.arrival(0)) == 5
  expect wave.signals[1].since_green(:outbound, wave.outbound.arrival(25)) == 5
}

test "where no two-way band exists, the busier side gets one" {
  expect widths(wave_along([tiny_timing(60, 11, 0, 0); 2], [0, 15], :inbound)) == (0, 10)
}

// Sends a car off each second, and returns whether each meets only green.
fn nonstop_cars(signals: [Signal], side: Side) -> List<Bool> {
  cycle = signals[0].timing.cycle()
  List.filled_by(cycle, second => signals.all(signal => {
    slot = signal.timing.slot(Phase { side, turn: :through })
    arrival = if side == :outbound {
      second + signal.travel_time
    } else {
      second - signal.travel_time
    }

    slot.start <= (arrival - signal.offset).floor_mod(cycle) < slot.start + slot.green
  }))
}

fn longest_run(cars: [Bool]) -> Int {
  var longest = 0, run = 0
  for i in 0..2 * cars.size {
    run = if cars[i % cars.size] { run + 1 } else { 0 }
    longest = max(longest, run)
  }

  longest
}

// Where the bands that the signals give rank.
fn measure(signals: [Signal], busier: Side) -> (Int, Int, Int, Int) {
  model.standing(
    longest_run(nonstop_cars(signals, busier)),
    longest_run(nonstop_cars(signals, busier.opposite())),
  )
}

// The orders that a free signal may take, worked out without the search's `with_order`. Here an
// arrow can lag only if both left turns have one.
fn open_timings(timing: Timing) -> List<Timing> {
  (outbound, inbound) = (timing.times[Int(Side.outbound)], timing.times[Int(Side.inbound)])
  TurnOrder.all
    .filter(order => order == :both_lead or (outbound.arrow_green > 0 and inbound.arrow_green > 0))
    .filter(order => outbound.arrow_order != if order.lags_outbound { :leading } else { :lagging })
    .filter(order => inbound.arrow_order != if order.lags_inbound { :leading } else { :lagging })
    .map(order => Timing.new(timing.times, timing.division, order))
}

fn best_by_brute_force(
  edit signals: List<Signal>,
  next: Int,
  busier: Side,
) -> (Int, Int, Int, Int) {
  if next == signals.size { return measure(signals, busier) }
  if signals[next].is_kept { return best_by_brute_force(edit signals, next + 1, busier) }

  // With nothing kept, moving every offset together would only move the master clock.
  sets_clock = next == 0 and not signals.any(signal => signal.is_kept)
  var best = (0, 0, 0, 0)
  for timing in open_timings(signals[next].timing) {
    signals[next].timing = timing
    for offset in 0..if sets_clock { 1 } else { signals[0].timing.cycle() } {
      signals[next].offset = offset
      best = max(best, best_by_brute_force(edit signals, next + 1, busier))
    }
  }

  best
}

type SmallCycle = Int where 12 <= it <= 15
type Green = Int where 1 <= it <= 6
type Arrow = Int where 0 <= it <= 3

data Crossing {
  green: Green,
  outbound_left: Arrow,
  inbound_left: Arrow,
  block: u8,
  fixed: [ArrowOrder?; 2],
}

// Fixes the outbound and the inbound arrow, as far as a file could.
fn with_fixed(timing: Timing, fixed: [ArrowOrder?; 2]) -> Timing {
  var times = copy timing.times
  for at, side in [Side.outbound, Side.inbound] {
    if times[Int(side)].arrow_green > 0
        and (fixed[at] != :lagging or times[Int(side.opposite())].arrow_green > 0) {
      times[Int(side)].arrow_order = fixed[at]
    }
  }

  Timing.new(times, timing.division)
}

fn tiny_signals(cycle: Int, crossings: [Crossing]) -> List<Signal> {
  var signals = List<Signal>(), travel_time = 0
  for crossing in crossings {
    avenue_split = crossing.green + 1 + max(crossing.outbound_left, crossing.inbound_left)
    timing = tiny_timing(cycle, avenue_split, crossing.outbound_left, crossing.inbound_left)
    signals.push(Signal { timing: with_fixed(timing, crossing.fixed), offset: 0, travel_time })
    travel_time += crossing.block
  }

  signals
}

fn check_against_brute_force(take signals: List<Signal>, busier: Side) {
  wave = wave_through(signals, busier)
  expect wave.signals.filter(signal => signal.is_kept) == signals.filter(signal => signal.is_kept)
  expect signals.any(signal => signal.is_kept) or wave.signals[0].offset == 0
  expect wave.signals.all(
    signal => signal.is_kept or open_timings(signal.timing).has(signal.timing)
  )
  for band in [wave.outbound, wave.inbound] {
    cars = nonstop_cars(wave.signals, band.side)
    expect band.width == longest_run(cars)
    for second in band.start..band.start + band.width { expect cars[second % cars.size] }
  }

  expect measure(wave.signals, busier) == best_by_brute_force(edit signals, 0, busier)
}

test "no offsets or turn orders give better bands" (
  cycle: SmallCycle,
  crossings: [Crossing; 3],
  is_inbound_busier: Bool,
) {
  check_against_brute_force(
    tiny_signals(cycle, crossings),
    if is_inbound_busier { :inbound } else { :outbound },
  )
}

// How many arrows lag, and how unevenly the spare green lies around the bands, by trying the cars
// before and after each. It's none if a car in a band would be stopped.
fn awkwardness(signal: Signal, bands: [Band]) -> (Int, Int)? {
  var unevenness = 0
  for band in bands.filter(band => band.width > 0) {
    cars = nonstop_cars([signal], band.side)
    for second in band.start..band.start + band.width {
      if not cars[second % cars.size] { return none }
    }

    var before = 0, after = 0
    while cars[(band.start - 1 - before).floor_mod(cars.size)] { before += 1 }
    while cars[(band.start + band.width + after) % cars.size] { after += 1 }
    unevenness += (before - after).pow(2)
  }

  (
    [signal.timing.order.lags_outbound, signal.timing.order.lags_inbound].count(lags => lags),
    unevenness,
  )
}

// The least that any setting of this signal could have, with these bands.
fn least_awkwardness(signal: Signal, bands: [Band]) -> (Int, Int)? {
  if signal.is_kept { return awkwardness(signal, bands) }

  var found = List<(Int, Int)>()
  for timing in open_timings(signal.timing) {
    for offset in 0..timing.cycle() {
      if awkwardness(Signal { ..signal, timing, offset }, bands) is some(rating) {
        found.push(rating)
      }
    }
  }

  found.min()
}

fn along_avenue(signals: [Signal], rate: fn(Signal) -> (Int, Int)?) -> (Int, Int)? {
  var total = (0, 0)
  for signal in signals {
    (lagging, unevenness) = try rate(signal)
    total = (total.0 + lagging, total.1 + unevenness)
  }

  total
}

// Only the widths are taken from the wave. Moving both bands together would change nothing but the
// master clock, so moving one of them tries every plan that has those widths.
test "no plan with the same bands lags fewer arrows, or as few and centers the bands better" (
  cycle: SmallCycle,
  crossings: [Crossing; 3],
) {
  wave = wave_through(tiny_signals(cycle, crossings[..each(1..=3)]))
  chosen = along_avenue(wave.signals, signal => awkwardness(signal, [wave.outbound, wave.inbound]))
  rivals = List.filled_by(cycle, start => start).filter_map(start => {
    bands = [wave.outbound, Band { ..wave.inbound, start }]
    along_avenue(wave.signals, signal => least_awkwardness(signal, bands))
  })

  expect chosen is not none and chosen == rivals.min()
}

// Tries each order, and each offset from the one that starts the green with the outbound band.
fn first_of_the_best_settings(given: Signal, outbound: Band, inbound: Band) -> Signal? {
  cycle = given.timing.cycle()
  settings = open_timings(given.timing).flat_map(timing => {
    latest = outbound.start + given.travel_time - timing.through(:outbound).start
    List.filled_by(cycle, margin => Signal {
      ..given,
      timing,
      offset: (latest - margin).floor_mod(cycle),
    })
  })

  settings
    .filter(signal => awkwardness(signal, [outbound, inbound]) is not none)
    .min_by(signal => awkwardness(signal, [outbound, inbound]) else panic("the bands pass"))
}

// Long greens can hold the inbound band in two ways, and any band can have two middles.
test "for any bands that can pass it, a signal gets the first of its best settings" (seed: u64) {
  var rng = random.new(seed)
  cycle = 12 + rng.below(20)
  timing = tiny_timing(cycle, 7 + rng.below(cycle - 8), rng.below(6), rng.below(6))
  given = Signal { timing, offset: 0, travel_time: rng.below(100) }
  [outbound, inbound] = [Side.outbound, Side.inbound].map(side => Band {
    side,
    start: rng.below(cycle),
    width: rng.below(timing.through(side).green + 1),
  }) else panic("there are two")

  if outbound.width + inbound.width == 0 { return }  // With no band, nothing is placed.
  if first_of_the_best_settings(given, outbound, inbound) is some(expected) {
    expect place(given, outbound, inbound) == expected
  }
}

// Keeps the signals whose bits are set in `which`, with any offset and even an unsafe turn order.
data Keeping { which: KeptBits, offsets: [u8; 3], orders: [TurnOrder; 3] }
type KeptBits = Int where 1 <= it <= 7

fn Keeping.applied_to(self, take signals: List<Signal>) -> List<Signal> {
  for i in 0..3 {
    if ((@which >> i) & 1) == 0 { continue }
    timing = signals[i].timing
    signals[i] = Signal {
      timing: Timing.new(timing.times, timing.division, @orders[i]),
      offset: Int(@offsets[i]) % timing.cycle(),
      travel_time: signals[i].travel_time,
      is_kept: true,
    }
  }

  signals
}

test "kept signals stay as they are, and no setting of the others gives better bands" (
  cycle: SmallCycle,
  crossings: [Crossing; 3],
  keeping: Keeping,
) {
  signals = keeping.applied_to(tiny_signals(cycle, crossings))
  check_against_brute_force(signals, each(Side.outbound, Side.inbound))
}

// Greens of 4 to 15 s, so that either band may fall on either side of 5 s. Kept signals leave one
// other free, which keeps the brute force short.
test "usable bands come first, and the busier side's before the other's" (seed: u64) {
  var rng = random.new(seed), signals = List<Signal>()
  cycle = 20 + rng.below(12)
  count = 2 + rng.below(2)
  free = rng.below(count + 1)
  for index in 0..count {
    timing = tiny_timing(cycle, 10 + rng.below(7), rng.below(6), rng.below(6))
    signals.push(Signal {
      timing,
      offset: rng.below(cycle),
      travel_time: index * cycle + rng.below(cycle),
      is_kept: index != free and (count, free) != (2, 2),
    })
  }

  check_against_brute_force(signals, each(Side.outbound, Side.inbound))
}

// The master clock is fixed now, so both bands have to be moved.
test "around kept signals too, no plan with the same bands lags fewer arrows or centers better" (
  cycle: SmallCycle,
  crossings: [Crossing; 3],
  keeping: Keeping,
) {
  wave = wave_through(keeping.applied_to(tiny_signals(cycle, crossings)))
  chosen = along_avenue(wave.signals, signal => awkwardness(signal, [wave.outbound, wave.inbound]))
  rivals = List.filled_by(cycle * cycle, starts => starts).filter_map(starts => {
    bands = [
      Band { ..wave.outbound, start: starts / cycle },
      Band { ..wave.inbound, start: starts % cycle },
    ]
    if wave.signals.any(signal => signal.is_kept and awkwardness(signal, bands) is none) {
      return none
    }

    along_avenue(wave.signals, signal => least_awkwardness(signal, bands))
  })

  expect chosen is not none and chosen == rivals.min()
}

// This is so only if every tie falls the same way with kept signals as without them.
test "keeping some of a wave's own signals gives that wave again" (
  cycle: SmallCycle,
  crossings: [Crossing; 3],
  which: KeptBits,
) {
  busier = each(Side.outbound, Side.inbound)
  var signals = tiny_signals(cycle, crossings)
  wave = wave_through(signals, busier)
  for i in 0..3 {
    if ((which >> i) & 1) == 1 { signals[i] = Signal { ..wave.signals[i], is_kept: true } }
  }

  again = wave_through(signals, busier)
  expect again.signals.map(signal => Signal { ..signal, is_kept: false }) == wave.signals
  expect widths(again) == widths(wave)
}

fn kept_at(timing: Timing, offset: Int, travel_time: Int) -> Signal {
  Signal { timing, offset, travel_time, is_kept: true }
}

test "a band is one unbroken run, where two kept greens overlap at both ends" {
  // The greens run from 0 to 40, and from 30 round to 15.
  signals = [kept_at(tiny_timing(60, 41, 0, 0), 0, 0), kept_at(tiny_timing(60, 46, 0, 0), 30, 60)]
  expect widths(wave_through(signals)) == (15, 15)
}

test "where kept signals allow no band, the others get offset 0 and leading arrows" {
  timing = tiny_timing(60, 21, 5, 5)
  free = Signal {
    timing: Timing.new(timing.times, timing.division, :both_lag),
    offset: 7,
    travel_time: 20,
  }

  wave = wave_through([kept_at(timing, 10, 0), free, kept_at(timing, 40, 60)])
  expect widths(wave) == (0, 0)
  expect wave.signals.map(signal => (signal.offset, signal.timing.order))
    == [(10, :both_lead), (0, :both_lead), (40, :both_lead)]
}
