import ./avenue { ArrowOrder }
import ./clearance { needs_at }
import ./testing/samples { alder }

fn division_with(left_splits: [Int; 4]) -> Division {
  Division { cycle: 100, avenue_split: 55, left_splits }
}

fn timing_at(index: Int, left_splits: [Int; 4]) -> Timing {
  proved require fits(needs_at(alder(), index), division_with(left_splits))

  Timing.new(needs_at(alder(), index), division_with(left_splits))
}

// Each phase's number, start and green.
fn outline(timing: Timing, ring: Ring) -> List<(Int, Int, Int)> {
  timing.sequence(ring)
    .map(phase => (phase.number(), timing.slot(phase).start, timing.slot(phase).green))
}

test "left turns lead unless they're asked to lag" {
  market = timing_at(1, [18, 12, 14, 13])
  expect outline(market, :first) == [(1, 0, 7), (2, 14, 35), (3, 55, 6), (4, 68, 26)]
  expect outline(market, :second) == [(5, 0, 11), (6, 18, 31), (7, 55, 5), (8, 67, 27)]

  lagging = market.with_order(:outbound_lags) else panic("both left turns are protected")
  expect outline(lagging, :first) == outline(market, :first)
  expect outline(lagging, :second) == [(6, 0, 31), (5, 37, 11), (7, 55, 5), (8, 67, 27)]
}

test "the walk takes up the green that the flashing doesn't need" {
  expect timing_at(1, [18, 12, 14, 13]).slot(Phase { side: :outbound, turn: :through })
    == Slot { start: 14, green: 35, yellow: 4, red: 2, walk: 17, flashing: 18 }
}

fn allowed_orders(timing: Timing) -> List<TurnOrder> {
  TurnOrder.all.filter(order => timing.with_order(order) is not none)
}

test "an arrow lags only if no oncoming driver can be waiting for a gap" {
  expect allowed_orders(timing_at(0, [0, 0, 0, 0])) == [:both_lead]
  expect allowed_orders(timing_at(1, [18, 12, 14, 13])).size == 4

  school = timing_at(2, [0, 0, 14, 0])
  expect allowed_orders(school) == [:both_lead, :inbound_lags]

  var times = copy school.times
  times[Int(Side.outbound)].left_turn = :permitted
  expect allowed_orders(Timing.new(times, school.division)) == [:both_lead]
}

test "a fixed arrow leaves only the orders that run it so" {
  market = timing_at(1, [18, 12, 14, 13])
  cases: List<(ArrowOrder?, ArrowOrder?, List<TurnOrder>)> = [
    (:leading, none, [:both_lead, :inbound_lags]),
    (:lagging, none, [:outbound_lags, :both_lag]),
    (none, :leading, [:both_lead, :outbound_lags]),
    (none, :lagging, [:inbound_lags, :both_lag]),
    (:leading, :leading, [:both_lead]),
    (:lagging, :leading, [:outbound_lags]),
    (:leading, :lagging, [:inbound_lags]),
    (:lagging, :lagging, [:both_lag]),
  ]

  for (outbound, inbound, expected) in cases {
    var times = copy market.times
    times[Int(Side.outbound)].arrow_order = outbound
    times[Int(Side.inbound)].arrow_order = inbound
    fixed = Timing.new(times, market.division)
    expect allowed_orders(fixed) == expected
    expect fixed.with_free_arrows_leading().order == expected[0]
  }
}
