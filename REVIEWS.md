# Reviews

## 2027-01-07, at e696c15: no bug found

### What was tried
All of it was through the release build for C.
- 2.2 million calls in 8,800 random workshops, against a new model written from NOTES.md and the tickets. Every list, `changes_at`, refusal, progress and bath agreed. They had ties, times a microsecond from an edge, brief breaks, holidays, replaced hours, a clock set back, further dips and withdrawals. The caller ran under the sanitizers, left junk in its structs' unused bytes, and moved the workshop between calls.
- The first and last times, the longest steps, the greatest weights, spells of a microsecond and holidays that cover all time. No cloth was lost, and nothing panicked.
- Four threads asking for lists at once, the README's sample and shop.c.
- Size. 10,000 ready cloths take at most 0.5 s, and 1,000 among a million withdrawn ones 27 ms. The two slow cases that README.md names need more than a shop would have: 100,000 cloths that each need a bath take 55 s, and 100,000 holidays on the only long spell 7 s.

### For the owner to decide
These all follow README.md or NOTES.md, but could hurt a shop. The dye has a strength of 1000 g, is worth mixing for 600 g and stays fresh for 4 hours. Any hours are 08:00 to 16:00.
1. **A repeated `mix_bath` can overload a real bath.** Mix, immerse 900 g, send the same mix again, and immerse another 900 g. All four are accepted. You accepted this earlier. A repeat now also keeps `withdraw` from giving back the first cloth's weight, which is the open question in NOTES.md.
2. **A clock that's set back revives a stale bath.** With a bath mixed at 08:00, `immerse` is refused at 12:00, and then accepted at 11:00. You accepted this too.
3. **An approval doesn't say which shade it's for.** With the recipe dip, wax, dip, boil, a copy of the first approval that arrives after the second dip is accepted, and the cloth is listed for boiling. An immediate repeat is refused, so this only matters if reports can be delayed and sent again.
4. **A time that's out of range aborts the shop's program, and nothing is saved.** A due time of `INT64_MAX` does it, as does today's date in nanoseconds. Should those be refused instead?
5. **The plan assumes a tub for every batch.** Three 900 g cloths each need a one-hour dip, and are due at 16:00. Each has a latest start of 15:00, when three baths are listed. With one tub, two are late.
6. **Only the dipping lists keep to the hours.** At 15:50 a 40-minute boil is listed, and `immerse` accepts a two-hour dip.
7. **A late cloth that can't fit in the fresh bath can cost an extra bath.** The bath has 700 g left, a late cloth weighs 800 g, and two that can wait weigh 150 g and 650 g, in that order. The lists put 150 g in the fresh bath, and call for two more. One would do, with 650 g in the fresh bath and the other two together. The light cloth doesn't give way because the late one would be left out, though it's left out in either case.

### About the proofs
The generated batik.h lists the workshop's `every method` claims as "not proved". They are proved: in a scratch copy, `stet prove` refused both of two changes that broke only those claims. So the label seems to be the toolchain's mistake.

## 2027-01-07, at 38dc330: no bug found

### What was tried
The last review compared single calls with a model. This one followed whole runs, and tried the C interface, again through the release build.
- 6,000 shops with random hours, holidays and spare time, whose crews immersed one cloth at a time, in any order, and asked again. Orders arrived during the run, with due times worked out forward, a third of them with no slack. None of the 93,000 cloths was late, and none of the 105,000 baths was overloaded or mixed for a little cloth that could wait. The lists stayed the same until `changes_at`, and differed then.
- A twin of each shop, with its clock shifted by up to 9,000 years, its week begun at another spell, its holidays split and repeated, its weights scaled, its dyes renumbered and a withdrawn cloth before each real one. A million pairs of lists agreed.
- Each time and duration argument at its limit and just past it, wild cloth, step and dye numbers, empty slices, and all 256 values for `batik_message`. Each was accepted, refused or stopped as README.md says.
- Running out of memory inside `batik_TRY`, at 5,000 limits. Each run stopped cleanly or gave the usual answer. Also eight workshops on threads with 96 KB stacks, and lists freed on another thread. The sanitizers found nothing. The header compiles as C99 and as C++.
- Other sizes. Planning takes 0.12 s for 10,000 dyes, and 0.5 s for 1,000 cloths of 30 dips in a week of 10,080 spells. Finished cloths are kept for good: a million take 157 MB, and add 18 ms to planning. A cloth can be given 255 further dips 1,000 times.

### For the owner to decide
These also follow the written rules, and are numbered on from those above. The dye is the same, and any hours are Monday to Saturday, 08:00 to 16:00.

8. **Spare time doesn't cover a short delay near closing.** With 2 hours of spare time, a 300 g cloth needs a 20-minute dip and 12 hours of drying, and is due on Wednesday at 10:00. It waits for company from Monday morning until Tuesday at 15:40. If the crew is 15 minutes behind, it's waiting for opening, and isn't dry until Wednesday at 20:20, over 10 hours late. Should each latest start leave some slack before closing?
9. **Opening for longer on one day can make a cloth late.** A 700 g cloth needs a 9-hour dip, and is due on Friday at 16:00. That's an overnight job, and it's listed on Monday. If Saturday's closing moves to 18:00, the dip has to lie within a Saturday, so the cloth waits for opening until the day after it's due. If that Saturday is a holiday, it waits another week. Should the recipe say which steps may run overnight?
10. **Mixing is assumed to take no time, which can waste a bath.** Two 400 g cloths each need a 2-hour dip, and at 14:14 a bath is listed for them. When it's reported mixed at 14:16, both are waiting for opening. It goes stale unused, and another is listed in the morning.
11. **A cloth with no deadline can be passed over indefinitely.** Among such cloths, the one with more work left counts as more urgent, whichever came first. A 550 g cloth needs only a dip, and each day another of 550 g arrives that needs a dip and drying. Each newcomer gets the bath.
12. **An immersion doesn't say which dip it's for, and can't be taken back.** This is like point 3. With the recipe dip, dry, dip, dry, a copy of the first `immerse` that arrives after the first drying is accepted. The cloth is then listed as being in a bath that it never entered. It only leaves that list if it's withdrawn, or its dip is reported finished.
