# Notes

## Open questions
SPEC.md is a short brief, so these were decided without the owner.

- **Which standard sets the pedestrian and clearance times?** It names none. The program uses the common North American formulas on level ground (README.md lists them), and lets a file ask for longer times. An agency should compare them with its own policy.
- **Should the wave's speed set the yellows?** A file has one speed for both. So a technician who tries a slower wave also gets shorter yellows, with no warning: the example's first signal has 5 s at 45 mph and 3 s at 25. `min_yellow` prevents that. The alternative is a separate field for the speed that drivers really approach at.
- **Who waits when an intersection can't carry everything?** The least delay decides, so small movements can be overloaded to relieve a busy one. With 1,800 eastbound through vehicles at the example's Market Street, those all get through, and two of the left turns don't. The alternatives are the least excess, or equal loads.
- **How is delay balanced against the wave?** Green times are set for delay alone. The balance is in the cycle: of those whose delay is within 10% of the baseline (see README.md), the one with the best band wins.
- **What is "the widest band in both directions"?** The narrower of the two bands is made as wide as it can be, and then the other. So a direction is never given up for the sake of the other, even a busier one. That holds however narrow the bands get: 3 s each way beats 18 s one way, and even 1 s does, though no queue of cars could use it. The alternative is to count a band below some width as none.
- **Should a band allow for rounding?** Driving times are rounded to the second, like the intervals, and rule 5 holds for those times. At the exact speed, a car that enters the avenue at a band's very edge can be early for a green, or into a yellow, by half a second along `heading` and by up to a second the other way. Allowing for it would take about a second from each band.
- **Which controllers?** Fixed-time controllers with two rings and eight phases, where traffic keeps to the right.

## Rules that must always hold
1. Each intersection's intervals are whole seconds that add up exactly to the common cycle.
2. Conflicting movements never have protected green together, and a crosswalk is never open while protected traffic crosses it.
3. Pedestrian and clearance times are never shortened, whatever the traffic or the wave would gain.
4. A driver who is waiting for a gap to turn left never gets a yellow while oncoming traffic keeps its green.
5. With driving times rounded to the second, a car inside a printed band meets green at every signal, and no other offsets or turn orders give a wider band.
6. Every overloaded approach is listed with its excess traffic.

## Other rules
- Both directions of a street share one yellow and one red clearance. Where the speed changes at an intersection, the faster block sets the yellow and the slower one the red. Beyond the avenue's ends, the speed is its usual one.
- Every intersection has four crosswalks, which are served in every cycle. Each opens with the through phase that has it on its right. A cross-street phase with no approach still runs, for its crosswalk.
- The walk stretches to fill any green that the flashing don't-walk doesn't need.
- The cross street's arrows always lead. One on the avenue may lag only if the oncoming left turn is protected or banned.
- Of the plans with the widest bands, the one with the fewest lagging arrows along the whole avenue is used, and then the one that best centers the bands in any spare green. The first controller's offset is 0.
- If the two bands could be swapped, the direction with more through traffic gets the wider, or on a tie, the `heading`. If there's no two-way band, one direction gets a band and the other's is printed as "none".
- Time that would save no delay goes to the avenue's through traffic.
- Against a car that goes straight on, a right turn counts as 1.18 cars, a protected left as 1.05, and a permitted left as 1.1, 2, 3, 4 or 5, stepping up at 200, 600, 800 and 1,000 oncoming vehicles an hour. Only the green counts toward capacity.
- Overload is judged for an approach's left-turn lanes and for its other lanes separately. Excess is rounded up to a whole vehicle. Counts are used as given, even downstream of an overloaded approach.
- A column of the diagram shows the light at its first second, so a yellow that's shorter than a column may not show. A band that's narrower than a column is drawn one column wide.
- The table of cycles shows the shortest, the baseline, the chosen one and each multiple of 10 s.
- Numbers are refused outside these ranges: widths 1 to 1,000, distances 1 to 100,000, speeds 1 to 200, walking speeds from 0.1, counts 0 to 100,000, lane capacities 1 to 100,000, up to 20 lanes of each kind, and minimum times up to 600 s. The number of intersections has no limit.
