# Notes

## Open questions
SPEC.md is a short brief, so these were decided without the owner.

- **Which standard sets the pedestrian and clearance times?** It names none. The program uses the common North American formulas on level ground (README.md lists them), and lets a file ask for longer times. An agency should compare them with its own policy.
- **How is delay balanced against the wave?** Green times are set for delay alone. The balance is in the cycle: of those whose delay is within 10% of the least, the one with the best band wins.
- **What is "the widest band in both directions"?** The narrower of the two bands is made as wide as it can be, and then the other. So a direction is never given up for the sake of the other, even a busier one.
- **Which controllers?** Fixed-time controllers with two rings and eight phases, where traffic keeps to the right.

## Rules that must always hold
1. Each intersection's intervals are whole seconds that add up exactly to the common cycle.
2. Conflicting movements never have protected green together, and a crosswalk is never open while protected traffic crosses it.
3. Pedestrian and clearance times are never shortened, whatever the traffic or the wave would gain.
4. A driver who is waiting for a gap to turn left never gets a yellow while oncoming traffic keeps its green.
5. A car inside a printed band meets green at every signal, and no other offsets or turn orders give a wider band.
6. Every overloaded approach is listed with its excess traffic.
