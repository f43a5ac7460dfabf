// Times the whole avenue at each cycle length, and chooses one.
import ./avenue { Avenue }
import ./bands { busier_side, is_driving_time, is_green_wave, ranks_highest, wave_speed_at }
import ./clearance { needs_at }
import ./entered {
  are_arrows_possible, has_no_shortfall, is_arrow_possible, runs_arrow_as_given, runs_as_entered,
}
import ./keeping { can_keep, kept_cycle }
import ./phases { Phase, Side }
import ./ranking { Rank }
import ./refusals { NoPlan }
import ./safety { are_enough, differ_only_in_wave_speeds, invites_no_speeding, lets_driver_stop }
import ./scores { Score, score }
import ./search { best_wave }
import ./splits
import ./timing { Cycle, follows_fixed_arrows, lags_safely, there_is_no_yellow_trap }
import ./traffic { lane_groups }
import ./wave { Signal, Wave }

pub type Percent = Int where it >= 0

pub data Plan { cycle: Cycle, wave: Wave, score: Score }

// A plan for every cycle that fits, shortest first, and two positions in that list.
pub data Study { plans: List<Plan>, baseline: Size, chosen: Size }

// Every intersection runs the common cycle, with no less than its own widths and speeds call for. A
// kept one runs its present timing, and the others' yellows, reds and flashing are just those
// needs.
pub spec fn is_safe(plan: Plan, road: Avenue) -> Bool {
  plan.wave.signals.size == road.intersections.size
    and every i, signal in plan.wave.signals { is_safe_at(signal, road, i, plan.cycle) }
}

spec fn is_safe_at(signal: Signal, road: Avenue, index: Int, cycle: Int) -> Bool {
  site = road.intersections.get(index) else return false
  needs = needs_at(road, index)
  signal.timing.division.cycle == cycle
    and are_enough(needs, road, index)
    and signal.is_kept == site.keep
    and if site.keep {
      runs_as_entered(signal, site) and has_no_shortfall(signal.timing, needs, road, site)
    } else {
      signal.timing.times == needs and lags_safely(signal.timing)
    }
}

pub proof fn a_safe_plan_has_no_shortfall(plan: Plan, road: Avenue, index: Int) {
  require is_safe(plan, road), 0 <= index < road.intersections.size
  claim has_no_shortfall(
    plan.wave.signals[index].timing,
    needs_at(road, index),
    road,
    road.intersections[index],
  )
}

// Where the file has left turns wait for a gap, the oncoming green ends no later than their own.
pub proof fn a_safe_plan_has_no_yellow_trap(plan: Plan, road: Avenue, index: Int, side: Side) {
  require is_safe(plan, road), 0 <= index < road.intersections.size
  require road.approach(road.intersections[index], side)?.left_turn == :permitted

  // A kept controller may run a phase for its crosswalk alone for longer, as nothing is oncoming.
  require not road.intersections[index].keep
    or road.approach(road.intersections[index], side.opposite()) is not none

  spec timing = plan.wave.signals[index].timing
  spec own = timing.slot(Phase { side, turn: :through })
  spec oncoming = timing.slot(Phase { side: side.opposite(), turn: :through })
  claim oncoming.start + oncoming.green <= own.start + own.green

  // Unless it's kept, both directions have the same yellow and red, which is what this needs.
  if not road.intersections[index].keep { there_is_no_yellow_trap(timing, side) }
}

// This holds even if the two plans have different cycles and turn orders.
pub proof fn no_wave_speed_changes_a_safe_time(
  plan: Plan,
  road: Avenue,
  other_plan: Plan,
  other_road: Avenue,
  index: Int,
  phase: Phase,
) {
  require is_safe(plan, road), is_safe(other_plan, other_road)
  require differ_only_in_wave_speeds(road, other_road), 0 <= index < road.intersections.size

  spec timing = plan.wave.signals[index].timing
  spec other = other_plan.wave.signals[index].timing
  claim timing.slot(phase).yellow == other.slot(phase).yellow
  claim timing.slot(phase).red == other.slot(phase).red
  claim timing.slot(phase).flashing == other.slot(phase).flashing
  claim needs_at(road, index)[Int(phase.side)].walk
    == needs_at(other_road, index)[Int(phase.side)].walk

  prove needs_at(road, index) == needs_at(other_road, index)
  prove is_safe_at(plan.wave.signals[index], road, index, plan.cycle)
  prove is_safe_at(other_plan.wave.signals[index], other_road, index, other_plan.cycle)
  prove road.intersections[index].present == other_road.intersections[index].present
}

// A driver who keeps to a block's wave has enough yellow at the signal ahead, going either way.
pub proof fn a_driver_on_the_wave_can_stop(plan: Plan, road: Avenue, block: Int, side: Side) {
  require is_safe(plan, road), invites_no_speeding(road)
  require 0 < block < road.intersections.size, side.is_avenue

  spec ahead = plan.wave.signals[if side == :outbound { block } else { block - 1 }]
  spec yellow = ahead.timing.slot(Phase { side, turn: :through }).yellow
  claim lets_driver_stop(yellow, wave_speed_at(road, road.intersections[block]), road.units)
}

// The bands are green at every signal, for a car that drives each block at the wave's speed, and no
// others are better.
pub spec fn has_best_bands(plan: Plan, road: Avenue) -> Bool {
  is_green_wave(plan.wave)
    and ranks_highest(plan.wave, busier_side(road))
    and every i, signal in plan.wave.signals { is_driving_time(signal.travel_time, road, i) }
}

// Kept or not, every controller runs each arrow in the order that the file gives.
pub spec fn runs_arrows_as_given(plan: Plan, road: Avenue) -> Bool {
  plan.wave.signals.size == road.intersections.size and every i, signal in plan.wave.signals {
    every side: Side {
      runs_arrow_as_given(signal.timing, road, road.intersections[i], side)
    }
  }
}

proof fn a_safe_signal_runs_its_arrow(
  signal: Signal,
  road: Avenue,
  index: Int,
  cycle: Int,
  side: Side,
) {
  require is_safe_at(signal, road, index, cycle),
    signal.is_kept or follows_fixed_arrows(signal.timing)
  require is_arrow_possible(road, road.intersections[index], side)
  claim runs_arrow_as_given(signal.timing, road, road.intersections[index], side) by { cases side }
}

// `extra_delay` is how much more than the baseline's delay may be spent on a better wave.
pub fn study(road: Avenue, shortest: Cycle, longest: Cycle, extra_delay: Percent) -> Study {
  require shortest <= longest
  claim if succeeds {
    result.chosen < result.plans.size
      and every plan in result.plans { is_safe(plan, road) and shortest <= plan.cycle <= longest }
  }

  claim if succeeds {
    every plan in result.plans { has_best_bands(plan, road) }
  }

  claim if succeeds and are_arrows_possible(road) {
    every plan in result.plans { runs_arrows_as_given(plan, road) }
  }

  // A lone signal has no wave to spend delay on.
  claim if succeeds and road.intersections.size == 1 { result.chosen == result.baseline }

  // An avenue is refused only if no allowed cycle suits the kept controllers and has room
  // everywhere.
  claim fails == every cycle in shortest..=longest {
    not can_keep(road, cycle)
      or any i in 0..road.intersections.size { splits.shortest_cycle(needs_at(road, i)) > cycle }
  }

  kept = kept_cycle(road, shortest, longest)
  (first, last) = (kept else shortest, kept else longest)
  needed = List.filled_by(road.intersections.size, i => splits.shortest_cycle(needs_at(road, i)))
  tightest = needed.find_max_by(seconds => seconds) else panic("there's an intersection")
  if needed[tightest] > last {
    need = "{road.intersections[tightest].name} needs a cycle of {needed[tightest]} s"
    limit = if kept is none { "--max-cycle is {last}" } else { "the kept cycle is {last} s" }
    fail NoPlan { message: "{need} for its pedestrian and clearance times, but {limit}" }
  }

  var plans = List<Plan>()
  for cycle in max(first, needed[tightest])..=last { plans.push(plan_for(road, cycle)) }

  baseline = find_baseline(plans)
  chosen = if road.intersections.size == 1 {
    baseline
  } else {
    choose_cycle(plans, plans[baseline], extra_delay, find_busier(road))
  }

  Study { plans, baseline, chosen }
}

// The cycle has to be long enough for every intersection, and be that of any that's kept.
pub fn plan_for(road: Avenue, cycle: Cycle) -> Plan {
  proved require can_keep(road, cycle)
  claim result.cycle == cycle and is_safe(result, road)
  claim has_best_bands(result, road)
  claim if are_arrows_possible(road) { runs_arrows_as_given(result, road) }

  travel_times = road.travel_times()
  var signals = List<Signal>(), total = Score {}
  for index, site in road.intersections {
    invariant signals.size == index
    invariant every i, signal in signals {
      is_safe_at(signal, road, i, cycle) and signal.travel_time == travel_times[i]
    }

    groups = lane_groups(road, site)
    signal = if site.kept_timing() is some(present) {
      present.signal(road, site, travel_times[index])
    } else {
      divided =
        splits.divide(needs_at(road, index), groups, cycle) else panic("the cycle is long enough")
      Signal { timing: divided, offset: 0, travel_time: travel_times[index] }
    }

    total = total.plus(score(signal.timing, groups))
    signals.push(signal)
  }

  best = best_wave(signals, find_busier(road))
  prove every i, signal in best.signals {
    is_safe_at(signal, road, i, cycle) and (signal.is_kept or follows_fixed_arrows(signal.timing))
  }

  prove every i, signal in best.signals {
    every side: Side {
      if are_arrows_possible(road) {
        runs_arrow_as_given(signal.timing, road, road.intersections[i], side)
      }
    }
  } by {
    a_safe_signal_runs_its_arrow(signal, road, i, cycle, side)
  }

  Plan { cycle, wave: best, score: total }
}

fn find_busier(road: Avenue) -> Side {
  if through_count(road, :inbound) > through_count(road, :outbound) { :inbound } else { :outbound }
}

fn through_count(road: Avenue, side: Side) -> Int {
  road.intersections.sum(site => road.approach(site, side)?.through else 0)
}

// The plan with the least delay, among those that carry all the traffic if any do.
fn find_baseline(plans: [Plan]) -> Size {
  plans.find_min_by(plan => (plan.score.excess > 0, plan.score.delay)) else panic("some cycle fits")
}

// The plan whose bands rank highest, among those that cost little enough beside the baseline.
fn choose_cycle(plans: [Plan], baseline: Plan, extra_delay: Percent, busier: Side) -> Size {
  claim result < plans.size and plans[result].score.excess <= baseline.score.excess

  allowed = baseline.score.delay * (1.0 + F64(extra_delay) / 100.0)
  var best: Size? = none
  for index, plan in plans {
    if plan.score.excess > baseline.score.excess or plan.score.delay > allowed { continue }
    if best is some(leader) and plan.merit(busier) <= plans[leader].merit(busier) { continue }
    best = index
  }

  best else panic("the baseline is one of the plans")
}

// Widths are compared as shares of the cycle, since a longer cycle has fewer bands in an hour.
fn Plan.merit(self, busier: Side) -> (Bool, Bool, F64, F64, F64) {
  rank = Rank(@wave.outbound.width, @wave.inbound.width, busier)
  (first, second) = (F64(rank.first) / F64(@cycle), F64(rank.second) / F64(@cycle))
  (rank.is_busy_usable, rank.is_light_usable, first, second, -@score.delay)
}
