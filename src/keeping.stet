// Decides whether the controllers that are to be kept as they are can be.
import ./avenue { Avenue }
import ./clearance { needs_at }
import ./entered { has_no_shortfall }
import ./refusals { NoPlan }
import ./shortfalls { Shortfall, find_shortfalls }
import ./timing { Cycle }

spec fn is_fit_to_keep(road: Avenue, index: Int) -> Bool {
  site = road.intersections.get(index) else return false
  site.present is some(present)
    and present.mistake(road, site) is none
    and has_no_shortfall(present.timing(road, site), needs_at(road, index), road, site)
}

// Whether every kept controller has this cycle, and no shortfall.
pub spec fn can_keep(road: Avenue, cycle: Int) -> Bool {
  every index, site in road.intersections {
    if site.keep {
      is_fit_to_keep(road, index) and site.present?.cycle() == cycle
    }
  }
}

// The cycle that the kept controllers share. Returns none if none is kept.
pub fn kept_cycle(road: Avenue, shortest: Cycle, longest: Cycle) -> Cycle? {
  claim if succeeds {
    (result is none) == every site in road.intersections { not site.keep }
  }

  claim if succeeds and result is some(cycle) {
    shortest <= cycle <= longest and can_keep(road, cycle)
  }

  claim if fails {
    every cycle in shortest..=longest { not can_keep(road, cycle) }
  }

  for index, site in road.intersections {
    invariant every i in 0..index {
      if road.intersections[i].keep { is_fit_to_keep(road, i) }
    }

    present = site.kept_timing() else continue
    found = find_shortfalls(present.timing(road, site), road, index)
    if not found.is_empty() {
      reasons = found.map(shortfall => describe(shortfall)).join("; ")
      fail NoPlan { message: "{site.name} can't be kept with a shortfall: {reasons}" }
    }
  }

  first = try road.intersections.first_where(site => site.keep)
  cycle = (try first.kept_timing()).cycle()
  for site in road.intersections {
    present = site.kept_timing() else continue
    if present.cycle() != cycle {
      both = "{first.name} runs {cycle} s, and {site.name} runs {present.cycle()} s"
      fail NoPlan { message: "the kept cycles differ: {both}" }
    }
  }

  kept = "{first.name} is kept with a cycle of {cycle} s"
  if cycle < shortest {
    fail NoPlan { message: "{kept}, but --min-cycle is {shortest}" }
  }

  if cycle > longest {
    fail NoPlan { message: "{kept}, but --max-cycle is {longest}" }
  }

  cycle
}

fn describe(shortfall: Shortfall) -> Text {
  phase = "phase {shortfall.phase.number()}"
  match shortfall.fault {
    :too_short(interval, given, needed) =>
      "{phase}'s {interval.name} is {given} s, but needs {needed} s"
    :yellow_trap => "{phase} has a yellow trap"
  }
}
