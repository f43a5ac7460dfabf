// The timing that a controller runs now, as a technician enters it from its sheet.
import ./avenue { Avenue, Intersection }
import ./phases { Phase, Side, in_number_order }

const longest_cycle = 600

// Whole seconds. The other limits are left to `mistake`, whose messages name the intersection.
pub type Time = Int where it >= 0

// A row of the sheet.
pub data Entry {
  phase: Int,
  green: Time,
  yellow: Time,
  red: Time,
  flashing: Time? = none,  // The walk is the rest of the green.
  lagging: Bool = false,
}

pub data Present { offset: Time, phases: List<Entry> }

// Returns none for an arrow that isn't there.
fn Present.entry(self, phase: Phase) -> Entry? {
  @phases.first_where(entry => entry.phase == phase.number())
}

fn Present.split(self, phase: Phase) -> Int {
  entry = @entry(phase) else return 0
  entry.green + entry.yellow + entry.red
}

// The time that one ring gives a street: this side's through phase, and the arrow that crosses it.
fn Present.street_split(self, side: Side) -> Int {
  @split(Phase { side, turn: :through }) + @split(Phase { side: side.opposite(), turn: :left })
}

pub fn Present.cycle(self) -> Int { @street_split(:outbound) + @street_split(:rightward) }

fn is_on_sheet(phase: Phase, road: Avenue, site: Intersection) -> Bool {
  phase.turn == :through or road.approach(site, phase.side)?.left_turn == :protected
}

// Says why this couldn't be the intersection's sheet. Times that are too short aren't mistakes.
pub fn Present.mistake(self, road: Avenue, site: Intersection) -> Text? {
  expected = in_number_order.filter(phase => is_on_sheet(phase, road, site))
  if @phases.size != expected.size or expected.any(phase => @entry(phase) is none) {
    numbers = expected.map(phase => "{phase.number()}").join(", ")
    return "present needs exactly the phases {numbers}, once each"
  }

  for entry in @phases {
    if entry.mistake() is some(mistake) { return "present phase {entry.phase} {mistake}" }
  }

  for (side, street) in [(Side.outbound, "avenue"), (Side.rightward, "cross street")] {
    (first, second) = (@street_split(side), @street_split(side.opposite()))
    if first != second {
      return "present gives the {street} {first} s in ring 1, but {second} s in ring 2"
    }
  }

  if @cycle() > longest_cycle {
    return "the present cycle of {@cycle()} s can't be above {longest_cycle} s"
  }

  if @offset >= @cycle() {
    return "the present offset has to be below its cycle of {@cycle()} s"
  }

  none
}

fn Entry.mistake(self) -> Text? {
  is_through = @phase % 2 == 0
  if is_through and @flashing is none { return "needs its flashing" }
  if not is_through and @flashing is not none { return "is an arrow, and takes no flashing" }
  if @lagging and @phase is not 1 | 5 { return "can't be lagging, since only 1 and 5 can" }
  if @green == 0 { return "can't have a green of 0" }
  if @flashing is some(flashing) and flashing > @green {
    return "can't have a flashing above its green"
  }

  // This comes before any times are added up, so that a huge one can't overflow.
  if [@green, @yellow, @red].any(seconds => seconds > longest_cycle) {
    return "takes the cycle above {longest_cycle} s"
  }

  none
}
