// Which of two pairs of bands is the better, in the order that README.md lists.
import ./phases { Side }

const usable_width = 5  // Seconds. A narrower band hardly carries a car or two.

// Where a pair of bands stands. Higher is better, and each field settles a tie in those before it.
// So both usable come first, then the busier side's alone, then the lighter's, and then neither.
pub data Rank {
  is_busy_usable: Bool,
  is_light_usable: Bool,
  first: Int,   // The width of the only usable band, or else of the narrower.
  second: Int,  // The other's width.
  busy: Int,    // The busier side's width.
}

Rank is Ordered

pub fn Rank.new(outbound: Int, inbound: Int, busier: Side) -> Rank {
  (busy, light) = if busier == :outbound { (outbound, inbound) } else { (inbound, outbound) }
  (is_busy_usable, is_light_usable) = (busy >= usable_width, light >= usable_width)
  (first, second) = match (is_busy_usable, is_light_usable) {
    (true, false) => (busy, light)
    (false, true) => (light, busy)
    (true, true) | (false, false) => (min(busy, light), max(busy, light))
  }

  Rank { is_busy_usable, is_light_usable, first, second, busy }
}
