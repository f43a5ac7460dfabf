// What the kept signals let through. Their offsets are fixed, so unlike the others, they limit when
// on the master clock a band can start.
import ./phases { Side }
import ./wave { Signal }

// For each second of the master cycle, the widest band from then that passes all those signals.
pub data Openings { outbound: List<Int>, inbound: List<Int> }

pub fn Openings.new(kept: [Signal], cycle: Int) -> Openings {
  Openings {
    outbound: List.filled_by(cycle, start => widest_from(kept, :outbound, start, cycle)),
    inbound: List.filled_by(cycle, start => widest_from(kept, :inbound, start, cycle)),
  }
}

fn widest_from(kept: [Signal], side: Side, start: Int, cycle: Int) -> Int {
  var width = cycle
  for signal in kept { width = min(width, signal.green_left(side, start)) }
  width
}

// The widest inbound band that can start `gap` seconds after an outbound band of this width.
// Returns none if no outbound band is that wide.
pub fn Openings.inbound_room(self, gap: Int, outbound_width: Int) -> Int? {
  var room: Int? = none
  for start, width in @outbound {
    if width < outbound_width { continue }
    room = max(room else 0, @inbound[(start + gap).floor_mod(@inbound.size)])
  }

  room
}
