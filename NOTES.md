# Notes

## Rules that must always hold
1. Each intersection's intervals are whole seconds that add up exactly to the common cycle.
2. Conflicting movements never have protected green together, and a crosswalk is never open while protected traffic crosses it.
3. Pedestrian and clearance times are never shortened, whatever the traffic or the wave would gain. No printed sheet, kept or not, has a shortfall.
4. A driver who is waiting for a gap to turn left never gets a yellow while oncoming traffic keeps its green.
5. No `wave_speed` changes any yellow, red clearance, flashing don't-walk or shortest walk, and a wave never invites a speed that the yellows weren't timed for.
6. With driving times rounded to the second, a car inside a printed band that drives at the wave's speeds meets green at every signal. No other offsets of the unkept controllers, or orders of their free arrows, give a pair of bands that ranks higher (README.md, "How it chooses").
7. Every overloaded approach is listed with its excess traffic.
8. A kept controller's sheet is exactly its present timing.
9. No printed sheet runs an arrow in another order than its `arrow` gives.
10. A printed plan, entered as the present timing, scores the same delay, excess and bands.
11. No two intersections in a report have the same name.

## Other rules
These are the rules that neither SPEC.md nor README.md gives.

### Signals
- The controllers are fixed-time, and traffic keeps to the right.
- Every intersection has four crosswalks, which are served in every cycle. Each opens with the through phase that has it on its right, and its walk stretches to fill any green that the flashing don't-walk doesn't need. A cross-street phase with no approach still runs, for its crosswalk.
- Both directions of a street need the same yellow and red clearance, and get just those unless the controller is kept. Where the speed changes at an intersection, the faster block sets the yellow and the slower one the red. Beyond the avenue's ends, the speed is its usual one.
- The cross street's arrows always lead. A kept controller's arrow on the avenue may lag wherever that sets no yellow trap, with or without `arrow`.
- A `permitted` left turn can be caught in a yellow trap even if no such turns were counted. In a present timing, that goes by when the greens end, on either street, so unequal yellows or reds can set a trap, as a lagging arrow can. There's no trap where the oncoming approach doesn't exist, as at a T or on a one-way street.

### Traffic
- Against a car that goes straight on, a right turn counts as 1.18 cars, a protected left as 1.05, and a permitted left as 1.1, 2, 3, 4 or 5, stepping up at 200, 600, 800 and 1,000 oncoming vehicles an hour. Only the green counts toward capacity.
- Excess is rounded up to a whole vehicle. Counts are used as given, even downstream of an overloaded approach.
- When an intersection can't carry everything, the least delay decides who waits, so small movements can be overloaded to relieve a busy one.

### Ties
- Time that would save no delay goes to the avenue's through traffic.
- Of the plans with the best bands at one cycle, the one with the fewest lagging arrows along the whole avenue is used, and then the one that best centers the bands in any spare green, the kept controllers' included. If none is kept, the first controller's offset is 0.
- If the kept controllers allow no band in either direction, the others get offset 0, and their free arrows lead.
- If two cycles' bands are the same shares but swapped, the one with less delay wins.

### The report
- A band of 0 s is printed as "none".
- The table of cycles shows the shortest, the baseline, the chosen one and each multiple of 10 s.
- A present timing is scored at its own cycle.
- A column of the diagram shows the light at its first second, so a yellow that's shorter than a column may not show. A band that's narrower than a column is drawn one column wide, but where it shares a column with a yellow or a red, the light is shown.

### Refusals
- Numbers are refused outside these ranges: widths 1 to 1,000, distances 1 to 100,000, speeds and wave speeds 1 to 200, walking speeds from 0.1, counts 0 to 100,000, lane capacities 1 to 100,000, up to 20 lanes of each kind, and minimum times up to 600 s. The number of intersections has no limit.
- `"lagging": false` is accepted on any phase, and `"keep": false` without `present`, but `"arrow": null` is refused. A present yellow, red, flashing or walk of 0 is a shortfall, and not a mistake in the file.
- The message for a wrong `wave_speed` or `arrow` names that field, and the intersection if it's about one. If the arrow would set a yellow trap, it says to protect or ban the oncoming turn.
- Names that differ at all, even by a capital or a space, are different. A repeated one is refused before any mistake that would be given under an intersection's name. The message has the first name to be repeated, and both its places in the list.
- Only the first reason that controllers can't be kept is given, in this order: a shortfall, cycles that differ, a cycle outside the options, and no room at another intersection. It names the first kept intersection with a shortfall and all of its shortfalls, or the intersection that needs the longest cycle.
