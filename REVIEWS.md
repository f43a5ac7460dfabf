# Reviews

## 2027-01-09, at 5ee07f8
**No bug found.**

### What was tried
- **Whole reports** of 4,000 random avenues of 1 to 10 signals, against a separate model written from README.md and NOTES.md: safe times, ring sums, yellow traps, fixed arrows, delay, overloads, bands and the diagram's lights. The least delay was found by brute force at each avenue's first three signals, and the choice of cycle was redone for 400. Each avenue was also listed from its other end, and entered as its own present timing, with some controllers kept and then moved. There was one difference, which README.md allows: a driving time of exactly 37.5 s became 37, since each block is timed to the microsecond first.
- **Arrows and present timings** on 4,000 more. Fixing a free arrow the other way never changed a green, widened the bands, or kept them with fewer lagging arrows. Random present timings with cycles of 4 to 600 s got the model's shortfalls, scores and bands, and changed no plan.
- **Odd input:** fields given twice, a file cut short, doubled or deeply nested, a report piped back in, a byte-order mark, other encodings, huge and fractional numbers, `null`s, names in other scripts, options out of range, a link, a pipe, a folder, and a full or closed output. Each was read rightly or refused with its exit code, and nothing panicked.
- **Size:** 30 signals took 0.1 s, or 7.5 s with `--max-cycle 600`, and 2,000 took 18 s.

### For the owner to decide
Each of these follows a rule in README.md or NOTES.md, but could hurt a user.

1. **A permitted left turn is taken to find gaps in oncoming traffic that has none.** In examples/cedar.json, give Mill Street 130 eastbound `left` and 2,400 westbound `through`. The westbound lanes are overloaded by 375 an hour, so their queue never clears. Yet the left turns across them get a load of 0.96, and aren't listed as overloaded. Should their capacity depend on how full the oncoming lanes are?
2. **Two useless bands beat one good one.** Take two signals on an eastbound avenue at 35 mph, with `cross_speed` 25, `avenue_width` 60 and `cross_width` 36 ft. Each has 500 eastbound and 100 westbound `through` on two lanes, and 900 northbound on one. With a cycle fixed at 90 s and a distance of 950 ft, the busy direction gets a band of 19 s. At 900 ft, each direction gets 1 s, and nothing says that 19 s one way was possible. Rounded driving times can take most of such a band: one random avenue's 1 s was 0.3 s at the exact speed. Should a band of only a few seconds count as none?
3. **One hopeless approach overloads small ones.** In examples/alder.json, give Market Street 2,400 eastbound `through`. Besides its own excess of 464, three left turns there become overloaded, and the westbound one carries only 68 of its 120. They're all listed, but the queue could spill out of a turn bay. Should movements that can be carried be served first?
4. **A band that's narrower than a column can vanish at a signal.** In examples/cedar.json, change Tanner Lane's `offset` to 28. The eastbound band of 1 s is right, but the diagram runs it into a yellow at Tanner Lane, whose EB row shows no band. NOTES.md says both that such a band is drawn one column wide, and that a column shows the light at its first second. Here the light wins. Should the band?
5. **A lagging arrow is refused against a left turn that nobody makes** (the open question in NOTES.md). In examples/alder.json, take `left_turn` off School Lane's eastbound approach, which has no left turns, and fix the westbound arrow to lag. The exit code is 2. That's the safe answer, and the message says to protect or ban the turn.

## 2027-01-09, at 70e808d
**One minor bug, of speed. No wrong answer was found.** The five questions above are still open.

### Bug: two heavy left turns make a search of long cycles take minutes
**Input:** an avenue with 1,000 left turns an hour at two neighboring signals, one each way, as at a freeway's ramps. Save what this prints, and run it with `--max-cycle 600`:

    import json
    def site(i):
        way = lambda heavy: dict(left=1000 if heavy else 60, through=700, lanes=2,
                                 left_lanes=2 if heavy else 1, left_turn="protected")
        return dict(name=f"S{i}", cross_speed=25, avenue_width=48, cross_width=30,
                    eastbound=way(i == 2), westbound=way(i == 3),
                    northbound=dict(through=100, lanes=1), **({"distance": 1000} if i > 1 else {}))
    print(json.dumps(dict(name="Long", units="us", heading="eastbound", speed=35,
                          intersections=[site(i) for i in range(1, 31)])))

**Right answer:** a report in seconds. README.md allows that option, and the same file with 60 in place of those two counts takes 12 s.

**What it did:** it took 81 s of processor time, and printed nothing until then. With 60 signals it took 163 s, against 26 s. Other counts took up to 132 s at 30 signals, and 44 s at only 10. It's minor because few will ask for such cycles: the file above takes 0.5 s by default, and 9 s with `--max-cycle 300`, which chooses the same cycle of 164 s.

### What was tried
- **Ties,** on 2,000 random avenues of 1 to 7 signals at their real cycles. A separate brute force found no setting with the same bands and fewer lagging arrows, or as few and better centering. For 1,604 of them, that was repeated with some controllers kept at random offsets, wherever those left a band.
- **Changing one thing** on those avenues. Every row of CYCLES COMPARED matched a run fixed at that cycle. Turning the map by a quarter changed no time. Moving every kept offset alike kept the bands, and moved the other offsets with them if there was a band.
- **The diagram's** time axis, distances, row spacing and bands between the signals, on 999 avenues with cycles up to 600 s.
- **Odd input:** lengths as strings, with exponents or with a third decimal; misspelled, null and mistyped fields inside `present`; a repeated field spelled with an escape; names with joiners, odd spaces or quotes; 16 shortfalls in one refusal; options repeated, shortened or huge; and files named `-x.json`, `/dev/stdin` or in bytes that aren't UTF-8. Each was read rightly or refused.
- **Time,** by the pattern of traffic and not only the number of signals. With the default options, the worst was 1 s for 30 signals and 18 s for 500.

### For the owner to decide
None of these breaks a written rule, but each could hurt a user.

6. **A one-way band can go to the much lighter direction.** Take two signals 1,400 ft apart on an eastbound avenue at 35 mph, with `cross_speed` 25, `avenue_width` 60 and `cross_width` 36 ft. Each has 400 eastbound and 100 westbound `through` on two lanes, 20 westbound `left` in a protected lane, and 900 northbound on one lane. With the cycle fixed at 120 s, westbound gets 31 s and eastbound gets none, though 19 s was possible. The wider band wins, and traffic only settles a tie. Where only one direction can have a band, should it be the busier?
7. **A lone signal pays for a wave that doesn't exist.** Make a file of examples/alder.json's Market Street alone, without its `distance`. It gets a cycle of 127 s with a delay of 41.0, and not the baseline's 103 s with 37.3, because its greens count as bands. `--extra-delay 0` avoids that. Should one intersection always get the baseline?
8. **Two intersections can share a name, and then the overload list can't tell them apart.** In examples/alder.json, rename Station Road to Market Street, and give it 2,600 eastbound `through`. The four overloads say only "Market Street", and so does the message for a misplaced `arrow` there. Only the sheets are numbered. A block that was copied and not renamed could send a technician to the wrong corner. Should a repeated name be refused, or numbered?
