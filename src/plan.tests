import random
import ./avenue { Approach, Count, Intersection, Length }
import ./testing/model
import ./testing/samples { alder }
import ./wave { Band }

fn sketch(cycle: Cycle, outbound: Int, inbound: Int, delay: F64, excess: Int = 0) -> Plan {
  bands = Wave {
    signals: [],
    outbound: Band { side: :outbound, start: 0, width: outbound },
    inbound: Band { side: :inbound, start: 0, width: inbound },
  }

  Plan { cycle, wave: bands, score: Score { delay, excess } }
}

fn choice(plans: [Plan], extra_delay: Percent, busier: Side = :outbound) -> Int {
  plans[choose_cycle(plans, plans[find_baseline(plans)], extra_delay, busier)].cycle
}

test "a better wave wins only within the allowed delay" {
  plans = [sketch(60, 10, 10, 100.0), sketch(80, 20, 20, 110.0), sketch(100, 40, 40, 150.0)]
  expect [0, 9, 10, 49, 50].map(percent => choice(plans, percent)) == [60, 60, 80, 80, 100]
}

test "bands are compared by the narrower share, then by both, and then by delay" {
  expect choice([sketch(60, 20, 20, 100.0), sketch(100, 30, 60, 100.0)], 10) == 60
  expect choice([sketch(60, 15, 15, 100.0), sketch(100, 25, 26, 101.0)], 10) == 100
  expect choice([sketch(60, 15, 15, 101.0), sketch(100, 25, 25, 100.0)], 10) == 100
  expect choice([sketch(60, 15, 15, 0.0), sketch(100, 25, 25, 0.0)], 10) == 60
}

test "a band is usable by its seconds, whatever its share of the cycle" {
  expect choice([sketch(40, 30, 4, 100.0), sketch(150, 5, 5, 101.0)], 10) == 150
  expect choice([sketch(40, 4, 4, 100.0), sketch(150, 0, 5, 101.0)], 10) == 150

  one_way = [sketch(60, 4, 40, 100.0), sketch(150, 5, 0, 101.0)]
  expect (choice(one_way, 10, :outbound), choice(one_way, 10, :inbound)) == (150, 60)
}

test "a lone usable band is compared by its share, then by the other's, and then by delay" {
  busier = each(Side.outbound, Side.inbound)
  expect choice([sketch(60, 18, 0, 101.0), sketch(100, 29, 4, 100.0)], 10, busier) == 60
  expect choice([sketch(60, 18, 2, 101.0), sketch(100, 30, 3, 100.0)], 10, busier) == 60
  expect choice([sketch(60, 18, 2, 101.0), sketch(120, 36, 4, 100.0)], 10, busier) == 120
}

test "delay settles it between cycles whose shares are each other's swapped" {
  busier = each(Side.outbound, Side.inbound)
  expect choice([sketch(60, 18, 15, 101.0), sketch(80, 20, 24, 100.0)], 10, busier) == 80
}

test "neither delay nor the wave is a reason to overload an approach" {
  expect choice([sketch(60, 30, 30, 90.0, excess: 1), sketch(80, 5, 5, 100.0)], 50) == 80
  expect choice([sketch(60, 30, 30, 101.0, excess: 9), sketch(80, 5, 5, 100.0, excess: 8)], 50)
    == 80
}

test "cycles too short for the tightest intersection are left out" {
  expect study(alder(), 1, 89, 10).plans.map(plan => plan.cycle) == [87, 88, 89]
  expect study(alder(), 95, 95, 10).plans.map(plan => plan.cycle) == [95]
  expect study(alder(), 1, 86, 10) fails NoPlan {
    message: "Market Street needs a cycle of 87 s for its pedestrian and clearance times, but --max-cycle is 86",
  }
}

test "one intersection alone gets its whole greens as bands" {
  road = Avenue { ..alder(), intersections: [alder().intersections[0]] }
  plan = plan_for(road, 70)
  expect plan.wave.outbound.width == plan.wave.signals[0].timing.division.avenue_split - 6
  expect plan.wave.inbound.width == plan.wave.outbound.width
}

test "one intersection alone has no reason to lag an arrow" {
  market = Intersection { ..alder().intersections[1], distance: none }
  road = Avenue { ..alder(), intersections: [market] }
  expect plan_for(road, 127).wave.signals[0].timing.order == :both_lead
}

// Two of Mill Street, 15 s apart, with so much through traffic each way.
fn two_mills(eastbound: [Count; 2], westbound: [Count; 2]) -> Avenue {
  intersections = List.filled_by(2, index => Intersection {
    ..alder().intersections[0],
    distance: if index == 0 { none } else { 770 },
    eastbound: Approach { through: eastbound[index], lanes: 2 },
    westbound: Approach { through: westbound[index], lanes: 2 },
    northbound: none,
    southbound: none,
  })

  Avenue { ..alder(), intersections }
}

fn band_widths(road: Avenue, cycle: Cycle) -> (Int, Int) {
  bands = plan_for(road, cycle).wave
  (bands.outbound.width, bands.inbound.width)
}

test "the wider band goes to the direction with more through traffic along the whole avenue" {
  // A cycle of 59 s has greens of 22 s, and the round trip of 30 s costs the two bands 29 s.
  expect band_widths(two_mills([500, 500], [400, 599]), 59) == (8, 7)
  expect band_widths(two_mills([500, 500], [400, 600]), 59) == (8, 7)
  expect band_widths(two_mills([500, 500], [400, 601]), 59) == (7, 8)
  expect band_widths(two_mills([500, 500], [601, 400]), 59) == (7, 8)
}

// Copies of Mill Street, whose cross traffic may leave the avenue too little green for two usable
// bands.
fn drawn_mills(seed: u64, count: Int) -> Avenue {
  var rng = random.new(seed)
  intersections = List.filled_by(count, index => Intersection {
    ..alder().intersections[0],
    name: "Mill {index}",
    distance: if index == 0 { none } else { Length(300 + rng.below(2000)) },
    eastbound: Approach { through: rng.below(600), lanes: 2 },
    westbound: Approach { through: rng.below(600), lanes: 2 },
    northbound: Approach { through: 300 + rng.below(700), lanes: 1 },
    southbound: none,
  })

  Avenue { ..alder(), intersections }
}

// Two plans' shares of their cycles compare as each one's widths times the other's cycle.
fn standing_against(plan: Plan, other: Plan, road: Avenue) -> (Int, Int, Int, F64) {
  (outbound, inbound) = (plan.wave.outbound.width, plan.wave.inbound.width)
  standing = if model.phases_by_traffic(road).0 == 2 {
    model.standing(outbound, inbound)
  } else {
    model.standing(inbound, outbound)
  }

  (standing.0, standing.1 * other.cycle, standing.2 * other.cycle, -plan.score.delay)
}

test "no cycle within the limits on delay and excess has better bands than the chosen one" (
  seed: u64,
  extra_delay: u8,
) {
  road = drawn_mills(seed, 2 + Int(seed % 3))
  found = study(road, 60, 85, extra_delay)
  (baseline, chosen) = (found.plans[found.baseline], found.plans[found.chosen])
  allowed = found.plans.filter(plan => {
    plan.score.excess <= baseline.score.excess
      and plan.score.delay <= baseline.score.delay * (1.0 + F64(extra_delay) / 100.0)
  })

  expect allowed.any(plan => plan.cycle == chosen.cycle)
  for rival in allowed {
    expect standing_against(chosen, rival, road) >= standing_against(rival, chosen, road)
  }
}

test "no cycle would serve a lone signal's traffic better than the chosen one" (
  seed: u64,
  extra_delay: u8,
) {
  found = study(drawn_mills(seed, 1), 60, 85, extra_delay)
  chosen = found.plans[found.chosen]
  for rival in found.plans {
    expect (chosen.score.excess > 0, chosen.score.delay)
      <= (rival.score.excess > 0, rival.score.delay)
  }
}
