// The movements at an intersection, named from the avenue's point of view.

// The way that an approach's traffic is heading. Outbound is the order in which the intersections
// are listed. Rightward and leftward traffic crosses the avenue, as an outbound driver sees it.
pub table Side | right_turns: Int | is_avenue: Bool {
  outbound     | 0                | true
  rightward    | 1                | false
  inbound      | 2                | true
  leftward     | 3                | false
}

pub fn Side.opposite(self) -> Side {
  claim result.right_turns == (@right_turns + 2) % 4

  match self {
    :outbound => :inbound
    :rightward => :leftward
    :inbound => :outbound
    :leftward => :rightward
  }
}

// Right turns go with the through phase, and yield to people in the crosswalk.
pub type Turn = through | left

pub data Phase { side: Side, turn: Turn }

// The number that an eight-phase controller gives the phase.
pub fn Phase.number(self) -> Int { phase_number(@side, @turn) }

table phase_number(side: Side, turn: Turn) -> Int {
  :inbound   | :left    => 1
  :outbound  | :through => 2
  :leftward  | :left    => 3
  :rightward | :through => 4
  :outbound  | :left    => 5
  :inbound   | :through => 6
  :rightward | :left    => 7
  :leftward  | :through => 8
}

pub const in_number_order: List<Phase> = Side.all
  .flat_map(side => Turn.all.map(turn => Phase { side, turn }))
  .sorted_by(phase => phase.number())

// A ring runs one phase at a time: on each street, a through phase and the left turn that crosses
// it.
pub table Ring | number: Int | avenue: Side | cross: Side {
  first        | 1           | :outbound    | :rightward
  second       | 2           | :inbound     | :leftward
}

// What follows describes the paths on the ground, and knows nothing of rings.

// Traffic from different approaches can only go together if it's oncoming and makes the same move.
pub spec fn conflicts(a: Phase, b: Phase) -> Bool {
  is_oncoming = (a.side.right_turns - b.side.right_turns).abs() == 2
  a.side != b.side and not (is_oncoming and a.turn == b.turn)
}

// Whether the phase's traffic enters or leaves by the leg on the right of `beside`.
pub spec fn crosses_crosswalk(phase: Phase, beside: Side) -> Bool {
  leg = (beside.right_turns + 1) % 4
  enters_by = (phase.side.right_turns + 2) % 4
  leaves_by = (phase.side.right_turns + if phase.turn == :left { 3 } else { 0 }) % 4
  enters_by == leg or leaves_by == leg
}

// The paths agree with the standard eight-phase diagram, in which phases may run together only if
// they're in different rings, on the same side of the barrier between the streets.
claim every a: Phase, b: Phase {
  conflicts(a, b)
    == (a.side != b.side
      and ((a.number() <= 4) == (b.number() <= 4)
        or ((a.number() - 1) % 4 < 2) != ((b.number() - 1) % 4 < 2)))
}

claim every phase: Phase {
  crosses_crosswalk(phase, :outbound) == (phase.number() is 1 | 3 | 4 | 8)
}
