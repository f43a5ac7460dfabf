# greenwave

Times a row of traffic signals. From turning counts, lane capacities, crossing widths and distances, it chooses one cycle length, and each intersection's green times, turn order and offset. It prints the overloaded approaches, a diagram of time against distance, and a timing sheet for each controller. It can also score the timing that runs now, and plan around controllers and turn orders that have to stay as they are.

    stet build                       # writes tmp/main
    tmp/main examples/alder.json     # prints examples/alder.txt
    tmp/main examples/alder.json --min-cycle 100 --max-cycle 100

| Option | Default | |
|-|-|-|
| `--min-cycle SECONDS` | the shortest that fits | Give both the same number to fix the cycle. |
| `--max-cycle SECONDS` | 150 | Up to 600. |
| `--extra-delay PERCENT` | 10 | How much more delay to accept for a better wave. |

A file named `-` is standard input. The exit code is 0 for a plan, even one with overloaded approaches, 1 if no allowed cycle has room for the pedestrian and clearance times or a controller can't be kept, 2 for a mistake in the file or the options, and 3 if the output couldn't be written.

## The file
It's JSON, and [examples/alder.json](examples/alder.json) is one to copy. A misspelled field is refused.

| The avenue | |
|-|-|
| `name` | |
| `units` | `us` for feet and mph, or `metric` for metres and km/h. Lengths take two decimals, and speeds are whole. |
| `heading` | `northbound`, `eastbound`, `southbound` or `westbound`: the way you drive to meet the intersections in the order listed |
| `speed` | The speed that drivers really approach at, which sets the avenue's yellows and reds |
| `wave_speed` | Optional: the speed of the wave, at most `speed` |
| `intersections` | One or more |

| An intersection | |
|-|-|
| `name` | No two may have exactly the same one. |
| `distance` | From the intersection before. The first has none. |
| `speed` | Optional: the speed that drivers really approach at along that block, if it isn't the avenue's |
| `wave_speed` | Optional: the speed of the wave along that block, at most the block's speed. The first has none. |
| `cross_speed` | The cross street's speed |
| `avenue_width`, `cross_width` | The distance across the avenue, and across the cross street |
| `walking_speed` | Optional: 3.5 ft/s or 1.06 m/s by default, and at most 4 ft/s or 1.22 m/s |
| `min_walk`, `min_yellow`, `min_red` | Optional seconds, which can only lengthen those times. Use them for a downgrade, a stop line that's set far back, or your agency's policy. |
| `northbound`, `eastbound`, `southbound`, `westbound` | The approaches. Leave out a cross-street approach that doesn't exist. |
| `present` | Optional: the timing that it runs now, as shown below |
| `keep` | Optional: `true` to keep that timing as it is |

| An approach | Default | |
|-|-|-|
| `left`, `through`, `right` | 0, but `through` is needed | Vehicles an hour |
| `lanes` | needed | Lanes, apart from those only for left turns |
| `left_lanes` | 0 | |
| `lane_capacity` | 1800 | The cars that one lane carries in an hour of green |
| `left_turn` | `permitted` | `permitted` turns wait for a gap, `protected` ones go only on an arrow and need `left_lanes`, and `banned` ones aren't made. |
| `arrow` | free | `leading` or `lagging`, to fix the order of a `protected` left turn on the avenue |

## Fixing an arrow's order
The program chooses whether each of the avenue's left arrows comes before the oncoming green or after it. To overrule it, give that arrow's own approach `"arrow": "leading"` or `"arrow": "lagging"`:

    "eastbound": {"left": 121, "through": 880, "lanes": 2, "left_lanes": 1, "left_turn": "protected", "arrow": "lagging"}

Every plan then runs it so, and the offsets and the other arrows give the best bands that it allows. At any one cycle, it changes no split, load, delay or overload, but narrower bands can lead to another choice of cycle. A present timing is still scored as entered, and an order that differs from `arrow` is no shortfall.

The file is refused, with exit code 2, if `arrow` has any other value, or is:
- on a cross-street approach, or one whose left turn isn't `protected`
- at a kept controller whose present timing runs that arrow in the other order
- `lagging` at an unkept controller where the oncoming left turn is `permitted`. That would set a *yellow trap*: those drivers would get a yellow while the traffic that they're waiting for keeps its green. Protect or ban that turn first.

## Trying other waves
**Try other waves by changing `wave_speed`, and never by changing `speed`.** A lower `speed` shortens the yellows, though drivers come as fast as ever. At any one cycle, a `wave_speed` changes only the bands, offsets and turn orders, but those can lead to another choice of cycle.

In both directions, a block's wave runs at the block's own `wave_speed`, if it has one. Otherwise it runs at the block's speed (its own `speed`, or else the avenue's), or at the avenue's `wave_speed` if that's lower.

## Before and after
To score the timing that a controller runs now, copy its sheet into `present`. This is Quarry Road in [examples/cedar.json](examples/cedar.json), which prints [examples/cedar.txt](examples/cedar.txt):

    "present": {
      "offset": 33,
      "phases": [
        {"phase": 2, "green": 28, "yellow": 5, "red": 2, "flashing": 16},
        {"phase": 1, "green": 7, "yellow": 4, "red": 3, "lagging": true},
        {"phase": 5, "green": 9, "yellow": 4, "red": 3},
        {"phase": 6, "green": 27, "yellow": 4, "red": 2, "flashing": 18},
        {"phase": 4, "green": 24, "yellow": 5, "red": 2, "flashing": 15},
        {"phase": 8, "green": 24, "yellow": 5, "red": 2, "flashing": 15}
      ]
    }

- List the phases of that intersection's printed sheet, once each and in any order: 2, 4, 6 and 8, and the arrow of each `protected` left turn. Times are whole seconds, and mean what they do on a sheet. A green is at least 1 s.
- A through phase needs `flashing`, which can't be above its green. Its walk is the rest of the green.
- Arrows lead, unless phase 1 or 5 has `"lagging": true`.
- Phases 1 and 2 together take as long as 5 and 6, and 3 and 4 as long as 7 and 8. The cycle is a ring's total, up to 600 s. Here it's 49 + 31 = 80 s.
- `offset` is below the cycle. It's when the avenue's first phases start, which is before phase 2 turns green if phase 1 leads.

By itself, `present` changes nothing in the plan. BEFORE AND AFTER compares each such intersection's delay, in vehicle-hours an hour, and its excess with the plan's. SHORTFALLS IN THE PRESENT TIMING lists each time that's below what a plan needs there. It also lists each *yellow trap*, where a phase's permitted left turns lose their green before oncoming traffic does. If every intersection has `present`, CYCLES COMPARED begins with a row for it, whose bands are the widest unbroken ones at the wave's speeds. If the present cycles differ, that row reads `mixed` and has no bands.

## Keeping a controller
Add `"keep": true` beside `present`, and the controller keeps its times, turn order and offset, even if they overload an approach. Its sheet's title ends with "(kept)". Any number may be kept. Their cycle is the only one tried, their offsets set the master clock, and the others are set for the best bands that they allow.

There's no report, and the exit code is 1, if a kept timing has a shortfall, the kept cycles differ, their cycle is outside `--min-cycle` to `--max-cycle`, or another intersection has no room in it. So a kept cycle above 150 s needs `--max-cycle`.

## How it chooses
1. **Safe times** come first, each rounded up to a whole second. The walk is at least 7 s, and the flashing don't-walk covers the whole width before the yellow starts. The yellow is 1 s to react, plus the speed over twice a braking rate of 10 ft/s² (3 m/s²), and at least 3 s. The red clearance covers the width and a car of 20 ft (6.1 m). An arrow is green for at least 5 s, and clears the wider street at no more than 20 mph (30 km/h). An agency should compare these with its own policy.
2. **Green times.** For each cycle, each intersection that isn't kept gets the division with the least delay, among those that overload nothing if there are any. Delay is the Highway Capacity Manual's estimate for an hour of random arrivals, so it takes no credit for the wave.
3. **Offsets and turn orders** give the pair of bands that ranks highest, as listed below. An arrow without `arrow` lags only where those widths need it. Driving times go by the wave's speeds, and are rounded to the nearest second.
4. **The cycle.** The *baseline* is the cycle with the least delay, among those that overload nothing if there are any. Of the cycles with no more excess traffic than that, and at most `--extra-delay` more delay, the one whose bands rank highest wins. Here widths are compared as shares of the cycle, though "usable" still goes by seconds, and the least delay settles a tie. A lone intersection has no wave, so it always gets the baseline, though its greens are printed as bands.

A band is *usable* if it's at least 5 s wide. A narrower one is still printed and drawn. The *busier* direction has more through traffic along the whole avenue, or on a tie, is the `heading`. Pairs of bands rank in this order:
1. Both are usable. The narrower band counts first, and then the other. If the two could be swapped at one cycle, the busier direction gets the wider.
2. Only the busier direction's is usable. That band counts first, and then the other.
3. Only the lighter direction's is usable. Again that band counts first.
4. Neither is usable. These rank among themselves as in 1.

## Reading a sheet
Phases have their usual eight-phase numbers, with 2 for through traffic along `heading`. `Start` counts from the start of the controller's own cycle, which is `offset` seconds into the master cycle. `Split` is green, yellow and red clearance together. `Walk` and `Flashing` fill the green. `Load` is volume over capacity, and `Excess` is the vehicles an hour that can't be carried.

## What's proved
The proofs begin once the JSON is decoded, and stop before anything is turned into text. They don't rule out a crash, which would print no plan.

In every plan:
- Every controller runs the common cycle. In each ring, the phases follow one another in whole seconds that add up to it exactly.
- Conflicting phases never overlap, counting their yellows and red clearances. No phase runs while a crosswalk in its path is open. Right turns and permitted left turns aren't protected, and have to yield.
- Every walk, flashing don't-walk, arrow, yellow and red clearance is at least its safe time (step 1 of "How it chooses"). A file with a walking speed above the limit is never accepted.
- A driver who is waiting for a gap to turn left never gets a yellow while oncoming traffic keeps its green.
- A kept controller has the offset, turn order and times that were entered for it.
- Every arrow with `arrow` runs in that order, whether or not its controller is kept.
- No `wave_speed` changes any yellow, red clearance, flashing don't-walk or shortest walk.
- No block's wave is faster than that block's speed, so the through yellows at both its ends are long enough for a driver who keeps to the wave.
- The bands are the best for the plan's cycle and green times: no other offsets or turn orders give a pair that ranks higher. That's among those that leave kept controllers and fixed arrows alone, and lag no arrow against a permitted left turn.
- If any of those settings gives the busier direction a usable band, it has one, which is as wide as it could be unless the other direction's is usable too.
- A lone intersection gets the cycle that was found as the baseline. Finding that is only tested.
- No two intersections have exactly the same name.
- An approach's left-turn lanes, or its other lanes, are listed as overloaded exactly when their traffic is above their capacity, and with the right excess.

In a present timing:
- Each phase has the times that were entered.
- If a time is below its safe time, or there's a yellow trap, at least one shortfall is found.
- Where the cycles agree, the timing gives no wider bands than those that are found.

A file that's accepted gets a plan, unless a kept timing has a shortfall, or no allowed cycle both matches every kept controller and is long enough for every intersection.

**Checked on every run:** that a car in a band meets green at every signal, both in the plan and in the present timing. The program would crash rather than print a band that fails this, and that much is proved.

**What these leave open:**
- **Bands go by rounded driving times.** Each block's time is proved to follow from its distance and its wave's speed, to the microsecond, and the total is rounded to the nearest second. So at the exact speed, a car at the very edge of a band can miss a green by half a second along `heading`, and by up to a second the other way.
- **Safe times are proved long enough, but could be too long.** Only tests show that they're no longer than step 1 says. Shortfalls and the shortest cycle go by those same times, so it's also only tested that a good timing gets no shortfall, and that no cycle with enough room is refused.
- **Capacity is an estimate,** from the lanes, the green and the turn weights in NOTES.md. It assumes that a permitted left turn finds some gaps, even when the oncoming lanes are overloaded.

**Only tested:**
- that no other green times give less delay, and that no plan with the same bands has fewer lagging arrows or better centered bands (each against brute force, on small cases)
- the delay estimates, and the choice of cycle
- that `wave_speed` and `arrow` leave a cycle's splits, loads, delays and overloads as they were, and that free arrows lead where there's no band
- which shortfalls are listed and in what order, and a present timing's delay and excess
- that `present` alone changes no plan, and that a printed plan scores the same when it's entered as the present timing
- reading the file, including that a good one is accepted
- that heavy left turns don't slow the search (test/speed.sh)
- all printing, including the diagram.

The claims have their own copies of the numbers, in src/safety.stet, src/demand.stet and src/bands.stet, so a rule has to be changed there as well as in the code. src/entered.stet says what they mean by a present timing, a fixed arrow and a shortfall.

Four tests read back the printed reports of generated avenues, and compare them with a model that calls none of the program's code (src/testing/model.tests). They check each sheet's sums, conflicts, labels, safe times, yellow traps, fixed arrows, loads and delays, the overload list, and the diagram's lights and bands, and drive cars through the sheets to measure the bands. Two of them add wave speeds, and also compare the report with the one for the same avenue without them. In the table of cycles, they read back only the chosen one's excess, and the rest is compared with the examples' saved output.

Four more add present timings. Two enter a printed plan and keep any of its controllers, and expect the same plan and scores. Two draw timings at random, check their scores, shortfalls and bands against the model, and read back the report with some of them kept.

Three more fix a town's arrows. One compares the report with that for free arrows, one fixes arrows just as a plan runs them and expects the same report, and one adds present timings.
