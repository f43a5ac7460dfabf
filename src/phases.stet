// The movements at an intersection, named from the avenue's point of view.

// The way that an approach's traffic is heading. Outbound is the order in which the intersections
// are listed. Rightward and leftward traffic crosses the avenue, as an outbound driver sees it.
pub table Side | right_turns: Int | is_avenue: Bool {
  outbound     | 0                | true
  rightward    | 1                | false
  inbound      | 2                | true
  leftward     | 3                | false
}

pub fn Side.opposite(self) -> Side {
  claim result.right_turns == (@right_turns + 2) % 4

  match self {
    :outbound => :inbound
    :rightward => :leftward
    :inbound => :outbound
    :leftward => :rightward
  }
}
