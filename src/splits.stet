// Divides one intersection's cycle among its movements, for the least estimated delay.
import ./phases { Phase, Side }
import ./timing { ApproachTimes, Change, Cycle, Division, Timing, fits, fits_pair }
import ./traffic { LaneGroup }

// The shortest cycle that has room for every pedestrian and clearance time.
pub fn shortest_cycle(needs: [ApproachTimes; 4]) -> Int {
  claim every division: Division {
    if fits(needs, division) { division.cycle >= result }
  }

  shortest_street(needs, :outbound) + shortest_street(needs, :rightward)
}

fn shortest_street(needs: [ApproachTimes; 4], side: Side) -> Int {
  one = needs[Int(side)]
  other = needs[Int(side.opposite())]
  max(one.through_split() + other.left_split(), other.through_split() + one.left_split())
}

// If some division carries all the traffic, only such divisions are tried. Otherwise the least
// delay could come from letting a small movement's queue grow all hour, to save a busy one a few
// seconds.
pub fn divide(needs: [ApproachTimes; 4], groups: [LaneGroup], cycle: Cycle) -> Timing? {
  claim (result is none) == (cycle < shortest_cycle(needs))
  claim if result is some(timing) { timing.times == needs and timing.cycle() == cycle }

  division = try (best_division(needs, groups, cycle, carries_all: true)
    else best_division(needs, groups, cycle, carries_all: false))
  Timing.new(needs, division)
}

// The splits that one phase may take, and what each costs.
type Choices {
  least: Int,
  delays: List<F64>,  // The vehicle-seconds lost in an hour, with a split of `least` and upward.
}

fn Choices.delay(self, split: Int) -> F64 { @delays[split - @least] }

fn choices(
  phase: Phase,
  needs: ApproachTimes,
  groups: [LaneGroup],
  cycle: Cycle,
  carries_all: Bool,
) -> Choices {
  spec safe = if phase.turn == :left { needs.left_split() } else { needs.through_split() }
  claim result.least >= safe and (carries_all or result.least == safe)

  served = groups.filter(group => group.phase == phase)
  (safe_split, change) = match phase.turn {
    :left => (needs.left_split(), needs.arrow_change)
    :through => (needs.through_split(), needs.through_change)
  }

  lost = change.yellow + change.red
  busiest = served.map(group => group.least_green(cycle)).max() else 0
  least = if carries_all { max(safe_split, busiest + lost) } else { safe_split }

  var delays = List<F64>()
  for split in least..=cycle {
    delays.push(served.sum(group => F64(group.vehicles) * group.delay(split - lost, cycle)))
  }

  Choices { least, delays }
}

// A through phase and the oncoming left turn, which share their street's time in one ring.
type Pair { through: Choices, left: Choices, has_arrow: Bool }

fn Pair.least(self) -> Int { @through.least + @left.least }

// Returns the left turn's split, and the pair's delay with it.
fn Pair.best_split(self, street_split: Int) -> (Int, F64) {
  require street_split >= @least()
  claim @left.least <= result.0 <= street_split - @through.least
  claim @has_arrow or result.0 == @left.least

  longest = if @has_arrow { street_split - @through.least } else { @left.least }
  var best = @left.least, least_delay = F64.infinity()
  for split in @left.least..=longest {
    delay = @left.delay(split) + @through.delay(street_split - split)
    if delay < least_delay {
      best = split
      least_delay = delay
    }
  }

  (best, least_delay)
}

fn pair_for(
  side: Side,
  needs: [ApproachTimes; 4],
  groups: [LaneGroup],
  cycle: Cycle,
  carries_all: Bool,
) -> Pair {
  spec own = needs[Int(side)]
  spec facing = needs[Int(side.opposite())]
  claim result.has_arrow == (facing.left_turn == :protected)
  claim result.through.least >= own.through_split() and result.left.least >= facing.left_split()
  claim carries_all or result.least() == own.through_split() + facing.left_split()
  claim result.has_arrow or result.left.least == 0

  oncoming = side.opposite()
  turning = needs[Int(oncoming)]
  has_arrow = turning.left_turn == :protected
  left = if has_arrow {
    choices(Phase { side: oncoming, turn: :left }, turning, groups, cycle, carries_all)
  } else {
    Choices { least: 0, delays: [0.0] }
  }

  Pair {
    through: choices(Phase { side, turn: :through }, needs[Int(side)], groups, cycle, carries_all),
    left,
    has_arrow,
  }
}

// Once the time is divided between the streets, the four pairs don't affect each other. So trying
// each such division, with each pair's best split, finds the least delay of all. A tie favors the
// avenue's through traffic.
fn best_division(
  needs: [ApproachTimes; 4],
  groups: [LaneGroup],
  cycle: Cycle,
  carries_all: Bool,
) -> Division? {
  claim if result is some(division) { fits(needs, division) and division.cycle == cycle }
  claim if not carries_all { (result is none) == (cycle < shortest_cycle(needs)) }

  outbound = pair_for(:outbound, needs, groups, cycle, carries_all)
  rightward = pair_for(:rightward, needs, groups, cycle, carries_all)
  inbound = pair_for(:inbound, needs, groups, cycle, carries_all)
  leftward = pair_for(:leftward, needs, groups, cycle, carries_all)
  shortest = max(outbound.least(), inbound.least())
  longest = cycle - max(rightward.least(), leftward.least())
  if shortest > longest { return none }

  var avenue_split = shortest, least_delay = F64.infinity()
  for split in shortest..=longest {
    delay = outbound.best_split(split).1
      + inbound.best_split(split).1
      + rightward.best_split(cycle - split).1
      + leftward.best_split(cycle - split).1
    if delay <= least_delay {
      avenue_split = split
      least_delay = delay
    }
  }

  // Each side's left turn is in the pair of the side that it faces.
  left_splits = [
    inbound.best_split(avenue_split).0,
    leftward.best_split(cycle - avenue_split).0,
    outbound.best_split(avenue_split).0,
    rightward.best_split(cycle - avenue_split).0,
  ]

  Division { cycle, avenue_split, left_splits }
}
