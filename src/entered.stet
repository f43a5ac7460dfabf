// What the claims mean by a controller that runs its present timing or its fixed arrows, and by a
// shortfall. It goes by the file's own words, and knows nothing of how they're turned into a
// Timing.
import ./avenue { Avenue, Intersection }
import ./phases { Phase, Side }
import ./present { Entry, Present }
import ./timing { ApproachTimes, Timing }
import ./wave { Signal }

spec fn runs_row(timing: Timing, phase: Phase, entry: Entry) -> Bool {
  slot = timing.slot(phase)
  slot.green == entry.green
    and slot.yellow == entry.yellow
    and slot.red == entry.red
    and match phase.turn {
      :through => entry.flashing is some(flashing)
        and slot.flashing == flashing
        and slot.walk == entry.green - flashing
      :left => timing.order.lags(phase.side) == entry.lagging
    }
}

// Each phase runs as its row says, and one that has no row takes no time.
pub spec fn runs_rows(timing: Timing, present: Present) -> Bool {
  every phase: Phase {
    match present.phases.first_where(entry => entry.phase == phase.number()) {
      some(entry) => runs_row(timing, phase, entry)
      none => timing.slot(phase).split() == 0
    }
  }
}

pub spec fn runs_as_entered(signal: Signal, site: Intersection) -> Bool {
  site.present is some(present)
    and signal.offset == present.offset
    and runs_rows(signal.timing, present)
}

// If the approach has an `arrow`, its left arrow runs, and is over before the oncoming through
// green starts if it's leading, or starts once that phase is over if it's lagging.
pub spec fn runs_arrow_as_given(
  timing: Timing,
  road: Avenue,
  site: Intersection,
  side: Side,
) -> Bool {
  order = road.approach(site, side)?.arrow else return true
  arrow = timing.slot(Phase { side, turn: :left })
  oncoming = timing.slot(Phase { side: side.opposite(), turn: :through })
  arrow.green > 0 and match order {
    :leading => arrow.start + arrow.split() <= oncoming.start
    :lagging => oncoming.start + oncoming.split() <= arrow.start
  }
}

// Whether a sheet could run the approach's `arrow`, if it has one, and keep the other rules.
pub spec fn is_arrow_possible(road: Avenue, site: Intersection, side: Side) -> Bool {
  order = road.approach(site, side)?.arrow else return true
  side.is_avenue
    and road.approach(site, side)?.left_turn == :protected
    and if site.keep {
      site.present is some(present) and present.lags(side) == (order == :lagging)
    } else {
      order == :leading or road.approach(site, side.opposite())?.left_turn != :permitted
    }
}

pub spec fn are_arrows_possible(road: Avenue) -> Bool {
  every site in road.intersections {
    every side: Side { is_arrow_possible(road, site, side) }
  }
}

// Whether drivers who wait for a gap here lose their green while oncoming traffic keeps its own.
pub spec fn traps_left_turns(timing: Timing, road: Avenue, site: Intersection, side: Side) -> Bool {
  own = timing.slot(Phase { side, turn: :through })
  oncoming = timing.slot(Phase { side: side.opposite(), turn: :through })
  road.approach(site, side)?.left_turn == :permitted
    and road.approach(site, side.opposite()) is not none
    and oncoming.start + oncoming.green > own.start + own.green
}

spec fn gives_enough(timing: Timing, needs: ApproachTimes, side: Side) -> Bool {
  through = timing.slot(Phase { side, turn: :through })
  arrow = timing.slot(Phase { side, turn: :left })
  through.walk >= needs.walk
    and through.flashing >= needs.flashing
    and through.yellow >= needs.through_change.yellow
    and through.red >= needs.through_change.red
    and arrow.green >= needs.arrow_green
    and arrow.yellow >= needs.arrow_change.yellow
    and arrow.red >= needs.arrow_change.red
}

pub spec fn has_no_shortfall(
  timing: Timing,
  needs: [ApproachTimes; 4],
  road: Avenue,
  site: Intersection,
) -> Bool {
  every side: Side {
    gives_enough(timing, needs[Int(side)], side) and not traps_left_turns(timing, road, site, side)
  }
}
