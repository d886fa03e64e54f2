# Notes

## Open questions about the spec
There are none.

## Rules that must always hold
1. A cloth's steps are done in its recipe's order. None is skipped or counted twice, and further dips are the only thing that's ever added.
2. No wax is boiled off until the dyer has approved the shade that the cloth has now.
3. A bath never takes more cloth than its remaining strength allows, and takes none once it's stale.
4. A cloth at its latest start never waits for a fuller batch, and never gives way to a less urgent one.
5. Dye isn't wasted: a bath is only called for when enough cloth is ready for it, or a cloth can't wait. Unless one in it can't wait, its batch weighs at least `worth_mixing` or uses more than half of its strength.
6. No cloth is forgotten: each one that's neither finished nor withdrawn is on exactly one work list.
7. A withdrawn cloth is never listed again, counts toward no batch and calls for no bath. Withdrawing it changes no other cloth's progress.
8. A report that's refused changes nothing.
9. Overnight dips aside, no cloth is listed for a bath that it would still be in 15 minutes after closing.
10. Without rain or further dips, waiting for a fuller batch never makes a cloth late in a shop that keeps its hours.
11. If a cloth could be on time from its latest start, it still can after a delay shorter than the spare time, counted in open time. A latest start that's the earliest time there is can't be moved back to allow for that.
12. On every list, cloths with no deadline come after all others, in the order they were added. Their latest start is the no-deadline time, whatever their steps, the hours and the spare time.

## Other rules
These are the ones that neither SPEC.md nor README.md gives.

### Valid reports
- A recipe needs at least one step, and any order of steps will do. A step may take no time, but not less.
- A cloth is refused if it weighs nothing, or more than a new bath of one of its dyes can take, since it would wait forever.
- A dye is refused if it has no strength, is never fresh, or needs more cloth to be worth mixing than a bath can take.
- A week needs at least one spell. Each closes after it opens and before the next opens. The first opens at zero or later, and the last closes before seven days are up.
- A holiday ends later than it begins. Holidays may come in any order, and may overlap.
- Spare time can't be negative.
- Hours, holidays or spare time that break these rules are refused with a reason that no other report gives.
- A finished drying is accepted while it rains, since the cloth may have dried under a roof.

### Hours and spare time
- Both ends of a spell count as open.
- A holiday cancels, whole, each spell that opens at or after its beginning and before its end.
- New hours replace the last ones, holidays and all, and the shop can't go back to being always open. Spare time starts at zero. A change to either applies at once to the cloths that are already taken on.

### How a latest start is counted
- Every step begins while the shop is open, and there may be gaps between steps.
- Waxing and spare time use only open time. Spare time begins while the shop is open even when it's zero, so the last step has to be over by some open moment at or before the due time.
- Drying and overnight jobs run on while the shop is closed. Any other dip or boil lies wholly within one spell. Holidays don't change which jobs are overnight ones.
- The 15 minutes after closing are never counted on.

### Dips near closing
- The 15 minutes run from the closing of the spell that opened most recently. A canceled spell never opened.
- `changes_at` passes over a spell that's too short for the dips that are waiting for opening, and a break so brief that the listed ones stay listed.

### Shades
- Every boil needs an approval of its own, even on a cloth that was never dipped.
- Dips in one dye make one shade, however long each takes and whichever are marked as overnight. A further dip and its drying have the times and marks of those that they repeat.
- Further dips reopen a finished cloth whose recipe ended with a dip or its drying.

### Baths
- Each dye has one bath at a time. Mixing is accepted even if no list called for it, and what was left of the old bath is lost.
- A bath only has to be fresh when a cloth goes in. The dip may end after the bath has gone stale or been replaced.
- If filling a bath by urgency would leave it at most half used, and with less than `worth_mixing`, the most urgent cloth that was shut out and would fit by itself goes in first. That isn't done if a cloth that can't wait would then be left out, unless that cloth is too heavy for the strength that's left, even by itself. Cloths with no deadline give way like any others.

### Withdrawing a cloth
- A cloth that's waiting for its last judgment, or that further dips have reopened, isn't finished, so it can be withdrawn. Its number is never used again.
- Only the dip that's under way is given back, and not an earlier one in the same bath. A bath that's already stale stays so.
