# greenwave

greenwave times a row of traffic signals along an avenue, so that drivers can go from one end to the other without stopping, in both directions, while the cross streets wait as little as they can. It's for the technician who retimes those signals.

You give it a file of turning counts, lane capacities, crossing widths and distances. It prints a timing sheet for each signal's controller, a diagram of time against distance, and a list of the approaches that have more traffic than they can carry. It can also score the timing that runs now, and plan around controllers and left-turn arrows that have to stay as they are.

## Words used here
- An **approach** is the traffic that enters an intersection from one direction.
- The **cycle** is the time that a signal takes to serve every movement once. In a plan, all the signals share one cycle.
- A **phase** is one movement's turn to go: its green, its yellow, and then a **red clearance**, which lets the last car leave. A controller runs two sequences of phases side by side, which are called **rings**.
- A **split** is a phase's part of the cycle, which is its green, yellow and red clearance together.
- A signal's **offset** is how many seconds after the start of the **master cycle**, a clock that all the signals share, its own cycle starts.
- A **band** is the stretch of each cycle in which a car can set out and meet green at every signal. Each direction has one, and its width is in seconds. The two bands make the **wave**.
- A left-turn arrow **leads** if it comes before the oncoming green, and **lags** if it comes after. Which arrows lag is a signal's **turn order**.
- A **yellow trap** is when drivers who are waiting for a gap to turn left get a yellow, while the oncoming traffic keeps its green.
- **Delay** is the estimated time that vehicles spend waiting. Lanes are **overloaded** if they have more traffic than their green can carry, and the **excess** is the vehicles an hour that are left over.
- The **baseline** is the cycle with the least delay, among those that overload nothing if there are any.

## Running it
From the top of this project, build the program and give it an avenue:

    stet build
    tmp/main examples/alder.json

The report begins like this, and [examples/alder.txt](examples/alder.txt) has all of it:

    Alder Avenue

    Cycle            125 s
    Band eastbound   40 s (32%)
    Band westbound   40 s (32%)
    Estimated delay  108.5 vehicle-hours an hour

    No approach is overloaded.

    CYCLES COMPARED
              Cycle  Delay  Excess     EB band     WB band
    shortest     87  158.9      86  22 s (25%)  22 s (25%)
                 90  112.7      17  21 s (23%)  21 s (23%)
    baseline     97   98.7       0  21 s (22%)  21 s (22%)
                100   99.1       0  25 s (25%)  25 s (25%)
                110  102.0       0  30 s (27%)  30 s (27%)
                120  106.3       0  34 s (28%)  34 s (28%)
    chosen      125  108.5       0  40 s (32%)  40 s (32%)
                130  110.9       0  43 s (33%)  43 s (33%)
                140  115.6       0  48 s (34%)  48 s (34%)
                150  120.6       0  53 s (35%)  53 s (35%)

Here a cycle of 97 s would give the least delay, but bands of only 21 s. The program chose 125 s, which gives 40 s each way for just under 10% more delay. The diagram and the timing sheets follow.

These options steer the choice of cycle, as in `tmp/main examples/alder.json --min-cycle 100 --max-cycle 100`:

| Option | Default | Meaning |
|-|-|-|
| `--min-cycle SECONDS` | the shortest that fits | This is the shortest cycle to try. To fix the cycle, give `--max-cycle` the same number. |
| `--max-cycle SECONDS` | 150 | This is the longest cycle to try, and can be up to 600. |
| `--extra-delay PERCENT` | 10 | This is how much more delay than the baseline's to accept for a better wave. |

A file named `-` is standard input. The exit code is:
- 0 for a plan, even one with overloaded approaches
- 1 if no allowed cycle has room for the pedestrian and clearance times, or a controller can't be kept
- 2 for a mistake in the file or the options
- 3 if the output couldn't be written.

## Reading a sheet
Phases have their usual eight-phase numbers, with 2 for through traffic in the direction that the intersections are listed. `Start` counts from the start of the controller's own cycle, which is `offset` seconds into the master cycle. `Walk` and `Flashing` are the crosswalk's walk and flashing don't-walk, which together fill the green. `Load` is volume over capacity.

## The file
The file is JSON, and [examples/alder.json](examples/alder.json) is one to copy. A misspelled field is refused.

| The avenue | Meaning |
|-|-|
| `name` | The title of the report |
| `units` | `us` for feet and mph, or `metric` for metres and km/h. Lengths take two decimals, and speeds are whole. |
| `heading` | `northbound`, `eastbound`, `southbound` or `westbound`: the way you drive to meet the intersections in the order listed |
| `speed` | The speed that drivers really approach at, which sets the avenue's yellows and reds |
| `wave_speed` | Optional: the speed of the wave, at most `speed` |
| `intersections` | One or more |

| An intersection | Meaning |
|-|-|
| `name` | No two may have exactly the same one. |
| `distance` | From the intersection before. The first has none. |
| `speed` | Optional: the speed that drivers really approach at along that block, if it isn't the avenue's |
| `wave_speed` | Optional: the speed of the wave along that block, at most the block's speed. The first has none. |
| `cross_speed` | The cross street's speed |
| `avenue_width`, `cross_width` | The distance across the avenue, and across the cross street |
| `walking_speed` | Optional: 3.5 ft/s or 1.06 m/s by default, and at most 4 ft/s or 1.22 m/s |
| `min_walk`, `min_yellow`, `min_red` | Optional seconds, which can only lengthen those times. Use them for a downgrade, a stop line that's set far back, or your agency's policy. |
| `northbound`, `eastbound`, `southbound`, `westbound` | The approaches. Leave out a cross-street approach that doesn't exist. |
| `present` | Optional: the timing that it runs now, as shown below |
| `keep` | Optional: `true` to keep that timing as it is |

| An approach | Default | Meaning |
|-|-|-|
| `left`, `through`, `right` | 0, but `through` is needed | Vehicles an hour |
| `lanes` | needed | Lanes, apart from those only for left turns |
| `left_lanes` | 0 | Lanes that are only for left turns |
| `lane_capacity` | 1800 | The cars that one lane carries in an hour of green |
| `left_turn` | `permitted` | `permitted` turns wait for a gap, `protected` ones go only on an arrow and need `left_lanes`, and `banned` ones aren't made. |
| `arrow` | free | `leading` or `lagging`, to fix the order of a `protected` left turn on the avenue |

## Fixing an arrow's order
The program chooses whether each of the avenue's left arrows leads or lags. To overrule it, give that arrow's own approach `"arrow": "leading"` or `"arrow": "lagging"`:

    "eastbound": {"left": 121, "through": 880, "lanes": 2, "left_lanes": 1, "left_turn": "protected", "arrow": "lagging"}

Every plan then runs it so, and the offsets and the other arrows give the best bands that it allows. At any one cycle, it changes no split, load, delay or overload, but narrower bands can lead to another choice of cycle. A present timing is still scored as entered, and an order that differs from `arrow` is no shortfall.

The file is refused, with exit code 2, if `arrow` has any other value, or is:
- on a cross-street approach, or one whose left turn isn't `protected`
- at a kept controller whose present timing runs that arrow in the other order
- `lagging` at an unkept controller where the oncoming left turn is `permitted`. That would set a yellow trap, so protect or ban that turn first.

## Trying other waves
**Try other waves by changing `wave_speed`, and never by changing `speed`.** A lower `speed` shortens the yellows, though drivers come as fast as ever. At any one cycle, a `wave_speed` changes only the bands, offsets and turn orders, but those can lead to another choice of cycle.

In both directions, a block's wave runs at the block's own `wave_speed`, if it has one. Otherwise it runs at the block's speed (its own `speed`, or else the avenue's), or at the avenue's `wave_speed` if that's lower.

## Before and after
To score the timing that a controller runs now, copy its sheet into `present`. This is Quarry Road in [examples/cedar.json](examples/cedar.json), which prints [examples/cedar.txt](examples/cedar.txt):

    "present": {
      "offset": 33,
      "phases": [
        {"phase": 2, "green": 28, "yellow": 5, "red": 2, "flashing": 16},
        {"phase": 1, "green": 7, "yellow": 4, "red": 3, "lagging": true},
        {"phase": 5, "green": 9, "yellow": 4, "red": 3},
        {"phase": 6, "green": 27, "yellow": 4, "red": 2, "flashing": 18},
        {"phase": 4, "green": 24, "yellow": 5, "red": 2, "flashing": 15},
        {"phase": 8, "green": 24, "yellow": 5, "red": 2, "flashing": 15}
      ]
    }

- List the phases of that intersection's printed sheet, once each and in any order: 2, 4, 6 and 8, and the arrow of each `protected` left turn. Times are whole seconds, and mean what they do on a sheet. A green is at least 1 s.
- A through phase needs `flashing`, which can't be above its green. Its walk is the rest of the green.
- Arrows lead, unless phase 1 or 5 has `"lagging": true`.
- Phases 1 and 2 together take as long as 5 and 6, and 3 and 4 as long as 7 and 8. The cycle is a ring's total, up to 600 s. Here it's 49 + 31 = 80 s.
- `offset` is below the cycle. It's when the avenue's first phases start, which is before phase 2 turns green if phase 1 leads.

By itself, `present` changes nothing in the plan. BEFORE AND AFTER compares each such intersection's delay, in vehicle-hours an hour, and its excess with the plan's. SHORTFALLS IN THE PRESENT TIMING lists each *shortfall*, which is a time that's below what a plan needs there, or a yellow trap. If every intersection has `present`, CYCLES COMPARED begins with a row for it, whose bands are the widest unbroken ones at the wave's speeds. If the present cycles differ, that row reads `mixed` and has no bands.

## Keeping a controller
Add `"keep": true` beside `present`, and the controller keeps its times, turn order and offset, even if they overload an approach. Its sheet's title ends with "(kept)". Any number may be kept. Their cycle is the only one tried, their offsets set the master clock, and the others are set for the best bands that they allow.

There's no report, and the exit code is 1, if a kept timing has a shortfall, the kept cycles differ, their cycle is outside `--min-cycle` to `--max-cycle`, or another intersection has no room in it. So a kept cycle above 150 s needs `--max-cycle`.

## How it chooses
1. **Safe times** come first, each rounded up to a whole second. They follow the common North American formulas for level ground. The walk is at least 7 s, and the flashing don't-walk covers the whole width before the yellow starts. The yellow is 1 s to react, plus the speed over twice a braking rate of 10 ft/s² (3 m/s²), and at least 3 s. The red clearance covers the width and a car of 20 ft (6.1 m). An arrow is green for at least 5 s, and clears the wider street at no more than 20 mph (30 km/h). An agency should compare these with its own policy.
2. **Green times.** For each cycle, each intersection that isn't kept gets the division with the least delay, among those that overload nothing if there are any. Delay is the Highway Capacity Manual's estimate for an hour of random arrivals, so it takes no credit for the wave.
3. **Offsets and turn orders** give the pair of bands that ranks highest, as listed below. An arrow without `arrow` lags only where those widths need it, and never against a permitted left turn. Driving times go by the wave's speeds, and are rounded to the nearest second. Nothing is taken off the bands to allow for that.
4. **The cycle.** Of the cycles with no more excess traffic than the baseline, and at most `--extra-delay` more delay, the one whose bands rank highest wins. Here widths are compared as shares of the cycle, though "usable" still goes by seconds, and the least delay settles a tie. A lone intersection has no wave, so it always gets the baseline, though its greens are printed as bands.

A band is *usable* if it's at least 5 s wide. A narrower one is still printed and drawn. The *busier* direction has more through traffic along the whole avenue, or on a tie, is the `heading`. Pairs of bands rank in this order:
1. Both are usable. The narrower band counts first, and then the other. If the two could be swapped at one cycle, the busier direction gets the wider.
2. Only the busier direction's is usable. That band counts first, and then the other.
3. Only the lighter direction's is usable. Again that band counts first.
4. Neither is usable. These rank among themselves as in 1.

So 5 s each way beats 22 s one way, but 18 s one way beats 4 s each way.

## What's proved
A rule that's proved holds for every file, and not only for those that were tried. The proofs begin once the JSON is decoded, and stop before anything is turned into text. They don't rule out a crash, which would print no plan.

In every plan:
- Every controller runs the common cycle. In each ring, the phases follow one another in whole seconds that add up to it exactly.
- Conflicting phases never overlap, counting their yellows and red clearances. No phase runs while a crosswalk in its path is open. Right turns and permitted left turns aren't protected, and have to yield.
- Every walk, flashing don't-walk, arrow, yellow and red clearance is at least its safe time (step 1 of "How it chooses"). A file with a walking speed above the limit is never accepted.
- A driver who is waiting for a gap to turn left never gets a yellow while oncoming traffic keeps its green.
- A kept controller has the offset, turn order and times that were entered for it.
- Every arrow with `arrow` runs in that order, whether or not its controller is kept.
- No `wave_speed` changes any yellow, red clearance, flashing don't-walk or shortest walk.
- No block's wave is faster than that block's speed, so the through yellows at both its ends are long enough for a driver who keeps to the wave.
- The bands are the best for the plan's cycle and green times: no other offsets or turn orders give a pair that ranks higher. That's among those that leave kept controllers and fixed arrows alone, and lag no arrow against a permitted left turn.
- If any of those settings gives the busier direction a usable band, it has one, which is as wide as it could be unless the other direction's is usable too.
- A lone intersection gets the cycle that was found as the baseline. Finding that is only tested.
- No two intersections have exactly the same name.
- An approach's left-turn lanes, or its other lanes, are listed as overloaded exactly when their traffic is above their capacity, and with the right excess.

In a present timing:
- Each phase has the times that were entered.
- If a time is below its safe time, or there's a yellow trap, at least one shortfall is found.
- Where the cycles agree, a car in either band that's found meets green at every signal, and the timing gives no wider band.

A file that's accepted gets a plan, unless a kept timing has a shortfall, or no allowed cycle both matches every kept controller and is long enough for every intersection.

**Checked on every run:** a car in one of the plan's bands meets green at every signal. The program would crash rather than print a band that fails this, and that much is proved.

**The proofs leave three things open:**
- **Bands go by rounded driving times.** Each block's time is proved to follow from its distance and its wave's speed, to the microsecond, and the total is rounded to the nearest second. So at the exact speed, a car at the very edge of a band can miss a green by half a second along `heading`, and by up to a second the other way.
- **Safe times are proved long enough, but could be too long.** Only tests show that they're no longer than step 1 says. Shortfalls and the shortest cycle go by those same times, so it's also only tested that a good timing gets no shortfall, and that no cycle with enough room is refused.
- **Capacity is an estimate,** from the lanes, the green and the turn weights in NOTES.md. It assumes that a permitted left turn finds some gaps, even when the oncoming lanes are overloaded.

## What's only tested
- No other green times give less delay, and no plan with the same bands has fewer lagging arrows or better centered bands. Each of these is compared with brute force, on small cases.
- The delay estimates are right, and so is the choice of cycle.
- `wave_speed` and `arrow` leave a cycle's splits, loads, delays and overloads as they were, and free arrows lead where there's no band.
- Fixing arrows never gives better bands, and fixing them just as a plan runs them gives the same report.
- The right shortfalls are listed, in the right order, and a present timing's delay and excess are right.
- `present` alone changes no plan. A printed plan that's entered as the present timing scores the same, and comes out the same whichever of its controllers are kept.
- The file is read rightly, and a good one is accepted.
- Heavy left turns don't slow the search.
- Everything is printed rightly, including the diagram.

To check the printing, the tests generate avenues, with and without wave speeds, fixed arrows, present timings and kept controllers. They read each report back, and compare it with a model that calls none of the program's code. That covers each sheet's sums, conflicts, labels, safe times, yellow traps, fixed arrows, loads and delays. It also covers the list of overloads, the present timings' scores and shortfalls, and the diagram's lights and bands. The bands are measured by driving cars through the sheets. In the table of cycles, only the present row and the chosen cycle's excess are compared with the model, and the rest is compared with saved reports.

## Working on the code
`stet prove --thorough` proves the claims, and `stet test --thorough --scripts` runs the tests. NOTES.md has the rules that must always hold, and the smaller ones that this page leaves out.

| In src/ | What it does |
|-|-|
| main, refusals | Run the command, and say why there's no report. |
| avenue, present | Read the file and check it. |
| phases, timing, clearance | Describe one controller's cycle, and its safe times. |
| traffic, splits, scores | Estimate delay, divide a cycle, and score a timing. |
| wave, ranking | Describe signals and bands, and rank a pair of bands. |
| search, widths, kept_signals, placing | Find the best bands at one cycle, and the offsets and turn orders that give them. |
| plan, keeping | Try each cycle that's allowed, and choose one. |
| report, sheet, diagram, overloads, shortfalls | Make the report. |
| safety, demand, bands, entered | Say what the claims mean by a safe time, capacity, a band, a present timing, a fixed arrow and a shortfall. |
| testing/, golden/ | Hold the tests' samples, generators, reader, checks and model, and their saved reports. |

The claims have their own copies of the numbers, in src/safety.stet, src/demand.stet and src/bands.stet, and so does src/testing/model.tests. That's so that one slip can't change both the code and its check, so a rule has to be changed there as well as in the code. The scripts in test/ run the built program on the examples and on very long avenues, and time it.
