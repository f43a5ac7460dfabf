// One controller's cycle. The avenue goes first and the cross street second, in both rings.
import ./avenue { ArrowOrder, LeftTurn }
import ./phases { Phase, Ring, Side, conflicts, crosses_crosswalk }

pub const longest_cycle = 600  // Seconds, for a plan and for a present timing alike.

pub type Cycle = Int where 1 <= it <= longest_cycle

// Whole seconds. The upper limit is beyond anything that the input's ranges can lead to.
pub type Seconds = Int where 0 <= it <= 100_000

// What follows a green, before anything that conflicts with it may start.
pub data Change { yellow: Seconds, red: Seconds }

// The times that an approach keeps whatever its splits, and how its left turns are made. They may
// be what it needs, from `needs_at`, or what a present timing gives it, which needn't be safe. The
// crosswalk on its right opens with its through green.
pub data ApproachTimes {
  walk: Seconds,      // The shortest walk. It stretches to fill a longer green.
  flashing: Seconds,  // Flashing don't-walk, which ends with the green.
  through_change: Change,
  left_turn: LeftTurn,
  arrow_green: Seconds,  // The shortest one. This and `arrow_change` are zero if there's no arrow.
  arrow_change: Change,
  arrow_order: ArrowOrder? = none,  // This is none if the arrow is free.
} where left_turn == :protected or arrow_green + arrow_change.yellow + arrow_change.red == 0

// The least time for the through phase, from the start of its green to the end of its red.
pub fn ApproachTimes.through_split(self) -> Int {
  @walk + @flashing + @through_change.yellow + @through_change.red
}

pub fn ApproachTimes.left_split(self) -> Int {
  @arrow_green + @arrow_change.yellow + @arrow_change.red
}

// Which of the avenue's left arrows come after the oncoming green. The cross street's always come
// before it, since their order makes no difference to the wave.
pub table TurnOrder | lags_outbound: Bool | lags_inbound: Bool {
  both_lead         | false               | false
  outbound_lags     | true                | false
  inbound_lags      | false               | true
  both_lag          | true                | true
}

pub fn TurnOrder.lags(self, side: Side) -> Bool {
  (side == :outbound and @lags_outbound) or (side == :inbound and @lags_inbound)
}

// How a cycle is shared out. A split runs from the start of a green to the end of its red
// clearance. Each through phase gets what the oncoming left turn leaves of its street's time.
pub data Division { cycle: Cycle, avenue_split: Int, left_splits: [Int; 4] }

pub fn Division.street_split(self, side: Side) -> Int {
  if side.is_avenue { @avenue_split } else { @cycle - @avenue_split }
}

// Whether this side's through phase, and the left turn that crosses it, have room for their times.
// It adds those up itself, since a refusal for lack of room is judged by it.
pub spec fn fits_pair(
  times: [ApproachTimes; 4],
  side: Side,
  street_split: Int,
  left_split: Int,
) -> Bool {
  own = times[Int(side)]
  turning = times[Int(side.opposite())]
  left_split >= turning.arrow_green + turning.arrow_change.yellow + turning.arrow_change.red
    and (turning.left_turn == :protected or left_split == 0)
    and street_split - left_split
      >= own.walk + own.flashing + own.through_change.yellow + own.through_change.red
}

pub spec fn fits(times: [ApproachTimes; 4], division: Division) -> Bool {
  0 <= division.avenue_split <= division.cycle and every side: Side {
    fits_pair(times, side, division.street_split(side), division.left_splits[Int(side.opposite())])
  }
}

// A lagging arrow ends the oncoming green early. If an oncoming driver may be waiting there to turn
// left, that driver would take the yellow for everyone's, and turn into traffic: the yellow trap.
fn may_lag(times: [ApproachTimes; 4], side: Side) -> Bool {
  times[Int(side)].left_turn == :protected and times[Int(side.opposite())].left_turn != :permitted
}

fn may_run(times: [ApproachTimes; 4], side: Side, lags: Bool) -> Bool {
  fixed = times[Int(side)].arrow_order
  if lags { fixed != :leading and may_lag(times, side) } else { fixed != :lagging }
}

// The bands are proved best among all that this allows, so it mustn't share the code's `may_lag`.
pub spec fn lags_safely(timing: Timing) -> Bool {
  every side: Side {
    if timing.order.lags(side) {
      timing.times[Int(side)].left_turn == :protected
        and timing.times[Int(side.opposite())].left_turn is :protected | :banned
    }
  }
}

// The same goes for this and `may_run`.
pub spec fn follows_fixed_arrows(timing: Timing) -> Bool {
  every side: Side {
    if side.is_avenue and timing.times[Int(side)].arrow_order is some(fixed) {
      timing.order.lags(side) == (fixed == :lagging)
    }
  }
}

// A Timing needn't be safe. A planned one has its intersection's needs for `times`, and an order
// that lags safely. A present one has the times and the order that were entered.
pub type Timing {
  pub readonly times: [ApproachTimes; 4],
  pub readonly division: Division,
  pub readonly order: TurnOrder,
}
  claim fits(@times, @division)

pub fn Timing.new(
  times: [ApproachTimes; 4],
  division: Division,
  order: TurnOrder = :both_lead,
) -> Timing {
  proved require fits(times, division)
  claim result.times == times and result.division == division and result.order == order

  Timing { times, division, order }
}

// Returns none if the order lags an arrow that isn't there, would set a yellow trap, or goes
// against a fixed arrow.
pub fn Timing.with_order(self, order: TurnOrder) -> Timing? {
  claim if result is some(other) { other.times == @times and other.division == @division }
  claim if result is some(other) { lags_safely(other) and follows_fixed_arrows(other) }

  if not may_run(@times, :outbound, order.lags_outbound) { return none }
  if not may_run(@times, :inbound, order.lags_inbound) { return none }
  Timing { ..self, order }
}

pub fn Timing.with_free_arrows_leading(self) -> Timing {
  claim result.times == @times and result.division == @division
  claim lags_safely(result) and follows_fixed_arrows(result)
  claim every side: Side {
    if result.order.lags(side) { @times[Int(side)].arrow_order == :lagging }
  }

  // An order that lags fewer arrows is listed first.
  TurnOrder.all.filter_map(order => @with_order(order)).first()
    else panic("a file can't fix an arrow to lag where that's unsafe")
}

pub fn Timing.cycle(self) -> Cycle { @division.cycle }

// A phase's intervals. `start` counts from the start of the controller's own cycle. A through
// phase's walk and flashing don't-walk together fill its green. An unused left phase takes no time.
pub data Slot { start: Int, green: Int, yellow: Int, red: Int, walk: Int, flashing: Int }

pub fn Slot.split(self) -> Int { @green + @yellow + @red }

pub fn Timing.slot(self, phase: Phase) -> Slot {
  claim result.start >= 0 and result.start + result.split() <= @cycle()
  claim is_not_shortened(result, phase, @times[Int(phase.side)])

  times = @times[Int(phase.side)]
  street_start = if phase.side.is_avenue { 0 } else { @division.avenue_split }
  turning = if phase.turn == :left { phase.side } else { phase.side.opposite() }
  left_split = @division.left_splits[Int(turning)]
  through_split = @division.street_split(phase.side) - left_split
  lags = @order.lags(turning)

  match phase.turn {
    :left => {
      change = times.arrow_change
      Slot {
        start: street_start + if lags { through_split } else { 0 },
        green: left_split - change.yellow - change.red,
        yellow: change.yellow,
        red: change.red,
        walk: 0,
        flashing: 0,
      }
    }
    :through => {
      change = times.through_change
      green = through_split - change.yellow - change.red
      Slot {
        start: street_start + if lags { 0 } else { left_split },
        green,
        yellow: change.yellow,
        red: change.red,
        walk: green - times.flashing,
        flashing: times.flashing,
      }
    }
  }
}

pub fn Timing.through(self, side: Side) -> Slot { @slot(Phase { side, turn: :through }) }

pub spec fn is_not_shortened(slot: Slot, phase: Phase, times: ApproachTimes) -> Bool {
  match phase.turn {
    :left => slot.green >= times.arrow_green
      and slot.yellow == times.arrow_change.yellow
      and slot.red == times.arrow_change.red
    :through => slot.walk >= times.walk
      and slot.flashing == times.flashing
      and slot.walk + slot.flashing == slot.green
      and slot.yellow == times.through_change.yellow
      and slot.red == times.through_change.red
  }
}

// The ring's phases, in the order that they run.
pub fn Timing.sequence(self, ring: Ring) -> [Phase; 4] {
  // No phase of the ring is left out.
  claim every phase: Phase {
    result.has(phase) == ((phase.number() + 3) / 4 == ring.number)
  }

  // Each phase starts as the one before it ends, and together they take exactly one cycle.
  claim @slot(result[0]).start == 0
  claim every i in 1..4 {
    @slot(result[i]).start == @slot(result[i - 1]).start + @slot(result[i - 1]).split()
  }

  claim @slot(result[0]).split()
      + @slot(result[1]).split()
      + @slot(result[2]).split()
      + @slot(result[3]).split()
    == @cycle()

  through = Phase { side: ring.avenue, turn: :through }
  left = Phase { side: ring.avenue.opposite(), turn: :left }
  (first, second) = if @order.lags(left.side) { (through, left) } else { (left, through) }
  [
    first,
    second,
    Phase { side: ring.cross.opposite(), turn: :left },
    Phase { side: ring.cross, turn: :through },
  ]
}

// Whether the phase shows green or yellow, or is still clearing, at this second of the cycle.
spec fn is_running(slot: Slot, second: Int) -> Bool {
  slot.start <= second < slot.start + slot.green + slot.yellow + slot.red
}

pub proof fn conflicting_phases_never_run_together(
  timing: Timing,
  a: Phase,
  b: Phase,
  second: Int,
) {
  require conflicts(a, b)
  claim not (is_running(timing.slot(a), second) and is_running(timing.slot(b), second))
}

pub proof fn no_phase_runs_over_an_open_crosswalk(
  timing: Timing,
  phase: Phase,
  beside: Side,
  second: Int,
) {
  require crosses_crosswalk(phase, beside)

  spec crosswalk = timing.slot(Phase { side: beside, turn: :through })
  claim if crosswalk.start <= second < crosswalk.start + crosswalk.walk + crosswalk.flashing {
    not is_running(timing.slot(phase), second)
  }
}

// Where left turns wait for a gap, the oncoming green ends no later than their own.
pub proof fn there_is_no_yellow_trap(timing: Timing, side: Side) {
  require lags_safely(timing), timing.times[Int(side)].left_turn == :permitted
  require timing.times[Int(side)].through_change
    == timing.times[Int(side.opposite())].through_change

  spec own = timing.slot(Phase { side, turn: :through })
  spec oncoming = timing.slot(Phase { side: side.opposite(), turn: :through })
  claim oncoming.start + oncoming.green <= own.start + own.green
}
