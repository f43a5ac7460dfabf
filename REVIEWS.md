# Reviews

## 2027-01-09, at 5ee07f8
**No bug found.**

### What was tried
- **Whole reports** of 4,000 random avenues of 1 to 10 signals, against a separate model written from README.md and NOTES.md: safe times, ring sums, yellow traps, fixed arrows, delay, overloads, bands and the diagram's lights. The least delay was found by brute force at each avenue's first three signals, and the choice of cycle was redone for 400. Each avenue was also listed from its other end, and entered as its own present timing, with some controllers kept and then moved. There was one difference, which README.md allows: a driving time of exactly 37.5 s became 37, since each block is timed to the microsecond first.
- **Arrows and present timings** on 4,000 more. Fixing a free arrow the other way never changed a green, widened the bands, or kept them with fewer lagging arrows. Random present timings with cycles of 4 to 600 s got the model's shortfalls, scores and bands, and changed no plan.
- **Odd input:** fields given twice, a file cut short, doubled or deeply nested, a report piped back in, a byte-order mark, other encodings, huge and fractional numbers, `null`s, names in other scripts, options out of range, a link, a pipe, a folder, and a full or closed output. Each was read rightly or refused with its exit code, and nothing panicked.
- **Size:** 30 signals took 0.1 s, or 7.5 s with `--max-cycle 600`, and 2,000 took 18 s.

### For the owner to decide
Each of these follows a rule in README.md or NOTES.md, but could hurt a user.

1. **A permitted left turn is taken to find gaps in oncoming traffic that has none.** In examples/cedar.json, give Mill Street 130 eastbound `left` and 2,400 westbound `through`. The westbound lanes are overloaded by 375 an hour, so their queue never clears. Yet the left turns across them get a load of 0.96, and aren't listed as overloaded. Should their capacity depend on how full the oncoming lanes are?
2. **Two useless bands beat one good one.** Take two signals on an eastbound avenue at 35 mph, with `cross_speed` 25, `avenue_width` 60 and `cross_width` 36 ft. Each has 500 eastbound and 100 westbound `through` on two lanes, and 900 northbound on one. With a cycle fixed at 90 s and a distance of 950 ft, the busy direction gets a band of 19 s. At 900 ft, each direction gets 1 s, and nothing says that 19 s one way was possible. Rounded driving times can take most of such a band: one random avenue's 1 s was 0.3 s at the exact speed. Should a band of only a few seconds count as none?
3. **One hopeless approach overloads small ones.** In examples/alder.json, give Market Street 2,400 eastbound `through`. Besides its own excess of 464, three left turns there become overloaded, and the westbound one carries only 68 of its 120. They're all listed, but the queue could spill out of a turn bay. Should movements that can be carried be served first?
4. **A band that's narrower than a column can vanish at a signal.** In examples/cedar.json, change Tanner Lane's `offset` to 28. The eastbound band of 1 s is right, but the diagram runs it into a yellow at Tanner Lane, whose EB row shows no band. NOTES.md says both that such a band is drawn one column wide, and that a column shows the light at its first second. Here the light wins. Should the band?
5. **A lagging arrow is refused against a left turn that nobody makes** (the open question in NOTES.md). In examples/alder.json, take `left_turn` off School Lane's eastbound approach, which has no left turns, and fix the westbound arrow to lag. The exit code is 2. That's the safe answer, and the message says to protect or ban the turn.
