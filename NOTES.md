# Notes

## Open questions
- If two cycles' bands are the same shares but swapped, should the one that gives the busier direction the wider win? At one cycle it would. The ticket says that such pairs rank "as today", and that delay settles a tie between cycles, so the one with less delay wins, as it did before.

## Rules that must always hold
1. Each intersection's intervals are whole seconds that add up exactly to the common cycle.
2. Conflicting movements never have protected green together, and a crosswalk is never open while protected traffic crosses it.
3. Pedestrian and clearance times are never shortened, whatever the traffic or the wave would gain.
4. A driver who is waiting for a gap to turn left never gets a yellow while oncoming traffic keeps its green.
5. With driving times rounded to the second, a car inside a printed band that drives at the wave's speeds meets green at every signal, and no other offsets of the unkept controllers, or orders of their free arrows, give a pair of bands that ranks higher (README.md, "How it chooses").
6. Every overloaded approach is listed with its excess traffic.
7. No `wave_speed` changes any yellow, red clearance, flashing don't-walk or shortest walk.
8. A wave never invites a speed that the yellows weren't timed for.
9. A kept controller's sheet is exactly its present timing, and no printed sheet, kept or not, has a shortfall.
10. A printed plan, entered as the present timing, scores the same delay, excess and bands.
11. No printed sheet runs an arrow in another order than its `arrow` gives.
12. No two intersections in a report have the same name.

## Other rules
- The controllers are fixed-time, with two rings and eight phases, and traffic keeps to the right.
- Pedestrian and clearance times follow the common North American formulas on level ground, which README.md lists.
- `speed` is the speed that drivers really approach at, and is the only one that sets the avenue's yellows and red clearances.
- In both directions, a block's wave runs at the block's own `wave_speed`. Without one, it runs at the block's speed, or at the avenue's `wave_speed` if that's lower. At any one cycle, no `wave_speed` changes a split, load, delay or overload.
- A file is refused if the avenue's `wave_speed` is above its `speed`, if an intersection's is above its block's speed, or if the first intersection has one. Equal speeds are accepted. The message names `wave_speed`, and the intersection if it's about one.
- Unless its controller is kept, both directions of a street share one yellow and one red clearance. Where the speed changes at an intersection, the faster block sets the yellow and the slower one the red. Beyond the avenue's ends, the speed is its usual one.
- Every intersection has four crosswalks, which are served in every cycle. Each opens with the through phase that has it on its right. A cross-street phase with no approach still runs, for its crosswalk.
- The walk stretches to fill any green that the flashing don't-walk doesn't need.
- The cross street's arrows always lead. A plan makes one on the avenue lag only if the oncoming left turn is protected or banned. A kept one may lag wherever that sets no yellow trap, with or without `arrow`.
- `arrow` fixes the order of its own approach's left arrow, and the others are free. At any one cycle, it changes no split, load, delay or overload. A present timing is scored as entered, and an order that differs from `arrow` is no shortfall.
- A file is refused if it has `arrow` on a cross-street approach, on one whose left turn isn't `protected`, or at a kept controller whose present timing runs that arrow in the other order. The message names the intersection and `arrow`. Any value but `leading` and `lagging` is refused too, even `null`.
- At an unkept controller, `"arrow": "lagging"` is refused with exit code 2 opposite any `permitted` left turn, even if no such turns were counted. The message says to protect or ban that turn.
- Green times are set for delay alone. The balance with the wave is in the cycle: of those whose delay is within 10% of the baseline's, or `--extra-delay`, the one with the best bands wins, unless there's only one intersection.
- When an intersection can't carry everything, the least delay decides who waits, so small movements can be overloaded to relieve a busy one.
- Two usable bands beat one, however wide it is: 5 s each way beats 22 s one way. But 18 s one way beats 4 s each way.
- Driving times are rounded to the second, and nothing is taken off the bands to allow for that.
- Of the plans with the best bands, the one with the fewest lagging arrows along the whole avenue is used, and then the one that best centers the bands in any spare green, the kept controllers' included. If none is kept, the first controller's offset is 0.
- A band of 0 s is printed as "none". If the kept controllers allow no band in either direction, the others get offset 0, and their free arrows lead.
- Time that would save no delay goes to the avenue's through traffic.
- Against a car that goes straight on, a right turn counts as 1.18 cars, a protected left as 1.05, and a permitted left as 1.1, 2, 3, 4 or 5, stepping up at 200, 600, 800 and 1,000 oncoming vehicles an hour. Only the green counts toward capacity.
- Overload is judged for an approach's left-turn lanes and for its other lanes separately. Excess is rounded up to a whole vehicle. Counts are used as given, even downstream of an overloaded approach.
- A column of the diagram shows the light at its first second, so a yellow that's shorter than a column may not show. A band that's narrower than a column is drawn one column wide, but where it shares a column with a yellow or a red, the light is shown.
- The table of cycles shows the shortest, the baseline, the chosen one and each multiple of 10 s.
- By itself, `present` changes nothing in the plan. It's scored at its own cycle, and its shortfalls go by what a plan needs there, so both directions of a street need the same yellow and red.
- A present timing has a yellow trap wherever a permitted left turn's green ends before the oncoming through green, on either street and even if no left turns were counted. Unequal yellows or reds can cause one, as a lagging arrow can.
- Where the oncoming approach doesn't exist, as at a T or on a one-way street, its phase runs only for its crosswalk. So no yellow trap is listed there, and such a timing can be kept.
- `"lagging": false` is accepted on any phase, and `"keep": false` without `present`. A yellow, red, flashing or walk of 0 is a shortfall, and not a mistake in the file.
- Only the first reason that controllers can't be kept is given, in this order: a shortfall, cycles that differ, a cycle outside the options (even the default `--max-cycle`), and no room at another intersection. It names the first kept intersection with a shortfall and all of its shortfalls, or the intersection that needs the longest cycle.
- Names that differ at all, even by a capital or a space, are different. A repeated one is refused before any mistake that would be given under an intersection's name. The message has the first name to be repeated, and both its places in the list.
- Numbers are refused outside these ranges: widths 1 to 1,000, distances 1 to 100,000, speeds and wave speeds 1 to 200, walking speeds from 0.1, counts 0 to 100,000, lane capacities 1 to 100,000, up to 20 lanes of each kind, and minimum times up to 600 s. The number of intersections has no limit.
