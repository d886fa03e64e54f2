# Reviews

## 2027-01-07, at e696c15: no bug found

### What was tried
All of it was through the release build for C.
- 2.2 million calls in 8,800 random workshops, against a new model written from NOTES.md and the tickets. Every list, `changes_at`, refusal, progress and bath agreed. They had ties, times a microsecond from an edge, brief breaks, holidays, replaced hours, a clock set back, further dips and withdrawals. The caller ran under the sanitizers, left junk in its structs' unused bytes, and moved the workshop between calls.
- The first and last times, the longest steps, the greatest weights, spells of a microsecond and holidays that cover all time. No cloth was lost, and nothing panicked.
- Four threads asking for lists at once, the README's sample and shop.c.
- Size. 10,000 ready cloths take at most 0.5 s, and 1,000 among a million withdrawn ones 27 ms. The two slow cases that README.md names need more than a shop would have: 100,000 cloths that each need a bath take 55 s, and 100,000 holidays on the only long spell 7 s.

### For the owner to decide
These all follow README.md or NOTES.md, but could hurt a shop. The dye has a strength of 1000 g, is worth mixing for 600 g and stays fresh for 4 hours. Any hours are 08:00 to 16:00.
1. **A repeated `mix_bath` can overload a real bath.** Mix, immerse 900 g, send the same mix again, and immerse another 900 g. All four are accepted. You accepted this earlier. A repeat now also keeps `withdraw` from giving back the first cloth's weight, which is the open question in NOTES.md.
2. **A clock that's set back revives a stale bath.** With a bath mixed at 08:00, `immerse` is refused at 12:00, and then accepted at 11:00. You accepted this too.
3. **An approval doesn't say which shade it's for.** With the recipe dip, wax, dip, boil, a copy of the first approval that arrives after the second dip is accepted, and the cloth is listed for boiling. An immediate repeat is refused, so this only matters if reports can be delayed and sent again.
4. **A time that's out of range aborts the shop's program, and nothing is saved.** A due time of `INT64_MAX` does it, as does today's date in nanoseconds. Should those be refused instead?
5. **The plan assumes a tub for every batch.** Three 900 g cloths each need a one-hour dip, and are due at 16:00. Each has a latest start of 15:00, when three baths are listed. With one tub, two are late.
6. **Only the dipping lists keep to the hours.** At 15:50 a 40-minute boil is listed, and `immerse` accepts a two-hour dip.
7. **A late cloth that can't fit in the fresh bath can cost an extra bath.** The bath has 700 g left, a late cloth weighs 800 g, and two that can wait weigh 150 g and 650 g, in that order. The lists put 150 g in the fresh bath, and call for two more. One would do, with 650 g in the fresh bath and the other two together. The light cloth doesn't give way because the late one would be left out, though it's left out in either case.

### About the proofs
The generated batik.h lists the workshop's `every method` claims as "not proved". They are proved: in a scratch copy, `stet prove` refused both of two changes that broke only those claims. So the label seems to be the toolchain's mistake.
