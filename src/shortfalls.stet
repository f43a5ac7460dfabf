// Where a timing gives less than a plan needs.
import ./avenue { Avenue, Intersection }
import ./clearance { needs_at }
import ./entered { has_no_shortfall }
import ./phases { Phase, Turn, in_number_order }
import ./timing { ApproachTimes, Slot, Timing }

// These are in the order that they're listed.
pub type Interval = walk | flashing | green | yellow | red

pub type Fault = too_short(Interval, present: Int, needed: Int) | yellow_trap
pub data Shortfall { phase: Phase, fault: Fault }

// They come in order of phase number.
pub fn find_shortfalls(timing: Timing, road: Avenue, index: Int) -> List<Shortfall> {
  claim result.is_empty()
    == has_no_shortfall(timing, needs_at(road, index), road, road.intersections[index])

  needs = needs_at(road, index)
  var found = List<Shortfall>()
  for phase in in_number_order {
    for interval in Interval.all {
      present = time_given(timing.slot(phase), interval)
      needed = time_needed(needs[Int(phase.side)], phase.turn, interval)
      if present < needed {
        found.push(Shortfall { phase, fault: :too_short(interval, present, needed) })
      }
    }

    if is_yellow_trap(timing, road, road.intersections[index], phase) {
      found.push(Shortfall { phase, fault: :yellow_trap })
    }
  }

  found
}

fn time_given(slot: Slot, interval: Interval) -> Int {
  match interval {
    :walk => slot.walk
    :flashing => slot.flashing
    :green => slot.green
    :yellow => slot.yellow
    :red => slot.red
  }
}

// A through phase's green is judged by its walk and its flashing, and an arrow has neither.
fn time_needed(needs: ApproachTimes, turn: Turn, interval: Interval) -> Int {
  change = if turn == :left { needs.arrow_change } else { needs.through_change }
  match (turn, interval) {
    (:through, :walk) => needs.walk
    (:through, :flashing) => needs.flashing
    (:left, :green) => needs.arrow_green
    (_, :yellow) => change.yellow
    (_, :red) => change.red
    (:through, :green) | (:left, :walk | :flashing) => 0
  }
}

// This goes by when the greens end, since unequal yellows or reds set a trap just as a lagging
// arrow does. A phase that runs only for its crosswalk brings no oncoming traffic.
fn is_yellow_trap(timing: Timing, road: Avenue, site: Intersection, phase: Phase) -> Bool {
  own = timing.slot(phase)
  oncoming = timing.slot(Phase { side: phase.side.opposite(), turn: :through })
  phase.turn == :through
    and road.approach(site, phase.side)?.left_turn == :permitted
    and road.approach(site, phase.side.opposite()) is not none
    and own.start + own.green < oncoming.start + oncoming.green
}
