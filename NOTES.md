# Notes

## Open questions about the spec
- **Where does a cloth's latest starting time come from?** A recipe can have several dips, so one fixed time wouldn't fit them all. The shop gives a due time and how long each step takes, and the latest starting time is the due time less all the steps that are left.
- **How are strength and "enough cloths" measured?** Both are in grams of dry cloth, since a shawl uses less dye than a long kain. The shop sets both for each dye.
- **May a bath be mixed for less than `worth_mixing`, with no cloth late?** It may, if enough is ready and the batch uses more than half of its strength. With a strength of 1000 g and a `worth_mixing` of 600 g, cloths of 550 g and 950 g get a bath each. Being strict would save some dye, but any number of 550 g cloths would then wait until each one's latest start.
- **May the library ask for more reports than the spec lists?** It needs two: that a bath was mixed, which starts its freshness, and that a cloth went in, which uses up strength. If strength were only counted when a dip was finished, it could be promised to a second cloth while the first was soaking.
- **What does rain stop?** Only drying. Dips go on, since a bath goes stale whatever the weather.
- **When is a shade judged?** Once for each color, when its dips and drying are over, and not only before the boil. After that, wax or the next color covers it, and it can't be deepened.
- **What if the shop's clock is set back?** The library believes the time that each call gives, and remembers none. So a bath that had gone stale counts as fresh again. Refusing earlier times would instead let one wrong time in the future stop all dips.
- **What if a new bath is reported twice?** The second report counts as another bath, since two can really be mixed in one minute. If cloth went in between the two, the tub can then be overloaded. Numbering the baths, as steps are, would let a repeat be refused, but changes `mix_bath`.
- **Should a latest starting time leave any slack?** It leaves none. A cloth that waited until then is late after any rain, further dip or wait for the dyer. For now, the shop can give an earlier due time.
- **Can a cloth be withdrawn?** It can't. One that's spoiled or canceled stays on the lists, and calls for a bath at its latest start.

## Rules that must always hold
1. A cloth's steps are done in its recipe's order. None is skipped or counted twice, and further dips are the only thing that's ever added.
2. No wax is boiled off until the dyer has approved the shade that the cloth has now.
3. A bath never takes more cloth than its remaining strength allows, and takes none once it's stale.
4. A cloth at its latest starting time never waits for a fuller batch.
5. Dye isn't wasted: a bath is only called for when enough cloth is ready for it, or a cloth can't wait. Unless one in it can't wait, its batch weighs at least `worth_mixing` or uses more than half of its strength.
6. No cloth is forgotten: each unfinished one is on exactly one work list.
7. A report that's refused changes nothing.

## Other rules
- Any order of steps is a valid recipe. Every boil needs an approval of its own, even on a cloth that was never dipped.
- A recipe needs at least one step. A step may take no time, but not less.
- Dips in one dye make one shade, however long each takes, as long as there's only drying between them.
- A further dip repeats the cloth's latest dip and the drying that followed it, with the same times.
- The dyer may take back an approval by asking for further dips, until the cloth goes on to another step. That reopens a finished cloth whose recipe ended with a dip or its drying.
- A dye is refused if it has no strength, is never fresh, or needs more cloth to be worth mixing than a bath can take. There's no limit on the number of dyes.
- Each dye has one bath at a time. Mixing is accepted even if no list called for it, and what was left of the old bath is lost.
- A bath only has to be fresh when a cloth goes in. The dip may end after the bath has gone stale or been replaced.
- A cloth is refused if it weighs nothing, or more than a new bath of one of its dyes can take, since it would wait forever.
- A finished drying is accepted while it rains, since the cloth may have dried under a roof.
- Cloths with the same latest starting time are listed in the order they were added.
- A bath that's fresh takes any ready cloth that fits, however little. A new one is called for only if the cloth that's left over justifies it.
- A bath is filled in order of urgency. A lighter cloth goes ahead only where a heavier one wouldn't fit.
- If that would leave a bath at most half used, and with less than `worth_mixing`, the most urgent cloth that was shut out and would fit by itself goes in first. That isn't done if a cloth at its latest starting time would then be left out.
- The lists are advice on batching: any ready cloth may go into a fresh bath that has the strength for it.
