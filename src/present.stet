// The timing that a controller runs now, as a technician enters it from its sheet.
import ./avenue { Avenue, Intersection }
import ./entered { runs_rows }
import ./phases { Phase, Side, in_number_order }
import ./timing { ApproachTimes, Change, Division, Timing, TurnOrder, longest_cycle }
import ./wave { Signal }

// Whole seconds. The other limits are left to `mistake`, whose messages name the intersection.
pub type Time = Int where it >= 0

// A row of the sheet.
pub data Entry {
  phase: Int,
  green: Time,
  yellow: Time,
  red: Time,
  flashing: Time? = none,  // The walk is the rest of the green.
  lagging: Bool = false,
}

pub data Present { offset: Time, phases: List<Entry> }

// Returns none for an arrow that isn't there.
fn Present.entry(self, phase: Phase) -> Entry? {
  @phases.first_where(entry => entry.phase == phase.number())
}

fn Present.split(self, phase: Phase) -> Int {
  entry = @entry(phase) else return 0
  entry.green + entry.yellow + entry.red
}

// The time that one ring gives a street: this side's through phase, and the arrow that crosses it.
fn Present.street_split(self, side: Side) -> Int {
  @split(Phase { side, turn: :through }) + @split(Phase { side: side.opposite(), turn: :left })
}

pub fn Present.cycle(self) -> Int { @street_split(:outbound) + @street_split(:rightward) }

fn is_on_sheet(phase: Phase, road: Avenue, site: Intersection) -> Bool {
  phase.turn == :through or road.approach(site, phase.side)?.left_turn == :protected
}

fn Present.lists_each_once(self, road: Avenue, site: Intersection) -> Bool {
  claim if result {
    every phase: Phase {
      (@entry(phase) is not none) == is_on_sheet(phase, road, site)
    }
  }

  @phases.all(entry => 1 <= entry.phase <= 8) and in_number_order.all(phase => {
    @phases.count(entry => entry.phase == phase.number())
      == if is_on_sheet(phase, road, site) { 1 } else { 0 }
  })
}

// What it takes to make a Timing of the rows.
spec fn Present.is_whole(self, road: Avenue, site: Intersection) -> Bool {
  (every phase: Phase {
    (@entry(phase) is not none) == is_on_sheet(phase, road, site)
  })
    and (every entry in @phases { entry.phase is 1 | 5 or not entry.lagging })
    and @street_split(:outbound) == @street_split(:inbound)
    and @street_split(:rightward) == @street_split(:leftward)
}

// Says why this couldn't be the intersection's sheet. Times that are too short aren't mistakes.
pub fn Present.mistake(self, road: Avenue, site: Intersection) -> Text? {
  claim if result is none { @is_whole(road, site) }

  if not @lists_each_once(road, site) {
    expected = in_number_order.filter(phase => is_on_sheet(phase, road, site))
    numbers = expected.map(phase => "{phase.number()}").join(", ")
    return "present needs exactly the phases {numbers}, once each"
  }

  for entry in @phases {
    if entry.mistake() is some(mistake) { return "present phase {entry.phase} {mistake}" }
  }

  for (side, street) in [(Side.outbound, "avenue"), (Side.rightward, "cross street")] {
    (first, second) = (@street_split(side), @street_split(side.opposite()))
    if first != second {
      return "present gives the {street} {first} s in ring 1, but {second} s in ring 2"
    }
  }

  if @cycle() > longest_cycle {
    return "the present cycle of {@cycle()} s can't be above {longest_cycle} s"
  }

  if @offset >= @cycle() {
    return "the present offset has to be below its cycle of {@cycle()} s"
  }

  none
}

fn Entry.mistake(self) -> Text? {
  is_through = @phase % 2 == 0
  if is_through and @flashing is none { return "needs its flashing" }
  if not is_through and @flashing is not none { return "is an arrow, and takes no flashing" }
  if @lagging and @phase is not 1 | 5 { return "can't be lagging, since only 1 and 5 can" }
  if @green == 0 { return "can't have a green of 0" }
  if @flashing is some(flashing) and flashing > @green {
    return "can't have a flashing above its green"
  }

  // This comes before any times are added up, so that a huge one can't overflow.
  if [@green, @yellow, @red].any(seconds => seconds > longest_cycle) {
    return "takes the cycle above {longest_cycle} s"
  }

  none
}

// The controller just as it runs now.
pub fn Present.signal(self, road: Avenue, site: Intersection, travel_time: Int) -> Signal {
  Signal { timing: @timing(road, site), offset: @offset, travel_time, is_kept: site.keep }
}

pub fn Present.timing(self, road: Avenue, site: Intersection) -> Timing {
  require @mistake(road, site) is none
  claim runs_rows(result, self) and result.division.cycle == @cycle()

  division = Division {
    cycle: @cycle(),
    avenue_split: @street_split(:outbound),
    left_splits: for_each_side(side => @split(Phase { side, turn: :left })),
  }

  order: TurnOrder = match (@lags(:outbound), @lags(:inbound)) {
    (false, false) => :both_lead
    (true, false) => :outbound_lags
    (false, true) => :inbound_lags
    (true, true) => :both_lag
  }

  Timing.new(for_each_side(side => @times(road, site, side)), division, order)
}

fn for_each_side<T>(value: fn(Side) -> T) -> [T; 4] {
  [value(:outbound), value(:rightward), value(:inbound), value(:leftward)]
}

pub fn Present.lags(self, side: Side) -> Bool {
  @entry(Phase { side, turn: :left })?.lagging else false
}

// What the approach is given now, which may be less than it needs.
fn Present.times(self, road: Avenue, site: Intersection, side: Side) -> ApproachTimes {
  through = @entry(Phase { side, turn: :through }) else panic("every through phase is listed")
  flashing = through.flashing else panic("a through phase has its flashing")
  arrow = @entry(Phase { side, turn: :left })
  ApproachTimes {
    walk: through.green - flashing,
    flashing,
    through_change: Change { yellow: through.yellow, red: through.red },
    left_turn: road.approach(site, side)?.left_turn else :banned,
    arrow_green: arrow?.green else 0,
    arrow_change: Change { yellow: arrow?.yellow else 0, red: arrow?.red else 0 },
  }
}
