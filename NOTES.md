# Notes

## Open questions about the spec
There are none.

## Rules that must always hold
1. A cloth's steps are done in its recipe's order. None is skipped or counted twice, and further dips are the only thing that's ever added.
2. No wax is boiled off until the dyer has approved the shade that the cloth has now.
3. A bath never takes more cloth than its remaining strength allows, and takes none once it's stale.
4. A cloth at its latest starting time never waits for a fuller batch.
5. Dye isn't wasted: a bath is only called for when enough cloth is ready for it, or a cloth can't wait. Unless one in it can't wait, its batch weighs at least `worth_mixing` or uses more than half of its strength.
6. No cloth is forgotten: each unfinished one is on exactly one work list. A withdrawn cloth doesn't count as unfinished.
7. A report that's refused changes nothing.
8. Overnight dips aside, no cloth is listed for a bath that it would still be in 15 minutes after closing.
9. Without rain or further dips, waiting for a fuller batch never makes a cloth late in a shop that keeps its hours.
10. A withdrawn cloth is never listed again, counts toward no batch and calls for no bath.
11. Withdrawing one cloth changes no other cloth's progress.
12. If a cloth could be on time from its latest start, it still can after a delay shorter than the spare time, counted in open time. A latest start that's the earliest time there is can't be moved back to allow for that.
13. A cloth that can't wait never gives way to a less urgent one.
14. Cloths with no deadline are in the order they were added, on every list.

## Other rules
### Hours and spare time
- The shop is always open until it gives hours: when some week begins, that week's open spells, and any holidays. The week repeats every seven days, forward and back. The shop can't go back to being always open.
- A spell's opening and closing are counted from the week's beginning, and both instants count as open. There must be at least one spell. Each closes after it opens and before the next opens. The first opens at zero or later, and the last closes before seven days are up.
- A holiday ends later than it begins. It cancels, whole, each spell that opens at or after its beginning and before its end. Holidays may come in any order, and may overlap.
- Spare time is open time that's kept in hand for every cloth. It starts at zero, and can't be negative.
- Hours, with their holidays, replace the last hours, and spare time the last spare time. Both apply at once to cloths already taken on. A report that breaks these rules is refused with a reason that no other report gives.
- Reports are accepted at any hour, baths go stale by the clock, and only cloths that are ready for a dip change lists at closing.

### Latest starts
- The shop gives a due time and how long each step takes. A cloth's latest start is the last moment at which its next step may begin that meets both of these. It's never before the earliest time there is.
  - All its remaining steps, and then the spare time, can be over when it's due.
  - At least the spare time, counted in open time, lies between it and the latest start that the cloth would have with no spare time.
- The latest start of a cloth with no deadline is the no-deadline time itself, whatever its steps, the hours and the spare time. So such cloths come after all others. Light ones still give way to heavy ones.
- Every step begins while the shop is open, and there may be gaps between steps.
- Waxing uses only open time. Spare time counts as one last waxing, even when it's zero.
- Drying runs on while the shop is closed.
- A dip or a boil lies wholly within one spell. One that the recipe marks is an overnight job, whatever its length and the hours, and runs on like drying. So is an unmarked one that's longer than the week's longest spell. Holidays don't change which jobs those are.
- On waxing or drying, the mark changes nothing.
- Planning stays quick, however far off a due time is, and however long a step or a holiday.

### Dips near closing
- A ready cloth is listed for dipping only if its dip, begun now, would end less than 15 minutes after the closing of the spell that opened most recently. A canceled spell never opened, and an overnight dip takes no time for this test. Latest starts never count on those 15 minutes.
- Any other ready cloth is waiting for opening, on one list for all dyes. It goes into no bath, counts toward no batch and calls for no bath, even past its latest start.
- `changes_at` allows for cloths joining and leaving that list. It passes over a spell that's too short for their dips, and a break so brief that they stay listed.

### Cloths and baths
- A bath's strength and "enough cloths" are both in grams of dry cloth, and the shop sets them for each dye.
- The shop reports that a bath was mixed, which starts its freshness, and that a cloth went in, which uses up strength. A bath that's reported twice counts as two.
- The library believes the time that each call gives, and remembers none. If the clock is set back, a stale bath counts as fresh again.
- Rain stops only drying.
- A shade is judged once for each color, when its dips and drying are over, and not only before the boil.
- Any order of steps is a valid recipe. Every boil needs an approval of its own, even on a cloth that was never dipped.
- A recipe needs at least one step. A step may take no time, but not less.
- Dips in one dye make one shade, however long each takes and whichever are marked as overnight, as long as there's only drying between them.
- A further dip repeats the cloth's latest dip and the drying that followed it, with the same times and marks.
- The dyer may take back an approval by asking for further dips, until the cloth goes on to another step. That reopens a finished cloth whose recipe ended with a dip or its drying.
- A dye is refused if it has no strength, is never fresh, or needs more cloth to be worth mixing than a bath can take. There's no limit on the number of dyes.
- Each dye has one bath at a time. Mixing is accepted even if no list called for it, and what was left of the old bath is lost.
- A bath only has to be fresh when a cloth goes in. The dip may end after the bath has gone stale or been replaced.
- A cloth is refused if it weighs nothing, or more than a new bath of one of its dyes can take, since it would wait forever.
- A finished drying is accepted while it rains, since the cloth may have dried under a roof.
- Cloths with the same latest starting time are listed in the order they were added.
- A bath that's fresh takes any ready cloth that fits, however little. A new one is called for only if the cloth that's left over justifies it.
- A bath is filled in order of urgency. A lighter cloth goes ahead only where a heavier one wouldn't fit.
- If that would leave a bath at most half used, and with less than `worth_mixing`, the most urgent cloth that was shut out and would fit by itself goes in first. That isn't done if a cloth at its latest starting time would then be left out, unless that cloth is too heavy for the strength that's left, even by itself.
- The lists are advice on batching: any ready cloth may go into a fresh bath that has the strength for it.

### Withdrawing a cloth
- A cloth can be withdrawn from any list, and that can't be undone. Its progress keeps its steps and how many were finished, and says that it's withdrawn. Other cloths keep their numbers, and its number isn't used again.
- The report says whether the cloth was kept out of the dye. If it was, and it's listed as being in a bath, its weight is added back to the bath that it was immersed in, unless that has been replaced. Otherwise no bath changes.
- Only the dip that's under way is given back, and not an earlier one in the same bath. The bath goes stale when it would have, and one that's already stale stays so.
- A finished cloth can't be withdrawn, and the refusal has a reason of its own. A cloth that's waiting for its last judgment isn't finished, and nor is one that further dips have reopened.
- Every report about a withdrawn cloth, even another withdrawal, is refused because it's withdrawn, whatever else is wrong with the report.
