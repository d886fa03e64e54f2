# Batik dye day planner
A library for a batik workshop's C program. It says which cloths to wax, dip, dry or boil next, and gathers the ones that need the same dye into baths. It plans by the shop's opening hours, with time to spare. The program reports what happens and asks for work lists. It keeps the screen and the clock.

## Build it and try it
```sh
stet release batik.stet --lib c -o out
cc -O2 -iquote out hosts/c/shop.c out/batik_rt.c out/libbatik.a -pthread -o out/shop
out/shop
```
[hosts/c/shop.c](hosts/c/shop.c) plays out a day with three cloths, a pale shade and a shower. Part of it:
```text
08:30  mix a bath of indigo
08:30  dip parang
08:30  dip kawung
08:50  dry parang
08:50  dry kawung
09:00  dip truntum
```

## Call it
This builds in the same way, and prints `waiting: 1, ask again at minute 525`.
```c
#include "batik.h"
#include <stdio.h>

#define MINUTE INT64_C(60000000)

int main(void) {
  batik_Workshop shop;
  batik_Workshop_new(&shop);

  batik_Dye indigo = {.strength = 1000, .worth_mixing = 600, .stays_fresh = 240 * MINUTE};
  batik_IntOrRefusal dye = batik_Workshop_add_dye(&shop, &indigo);
  if (dye.kind != batik_IntOrRefusal_ok) return 1;

  batik_Step recipe[] = {
    {.action = {.kind = batik_Action_dip, .dip = dye.ok}, .takes = 15 * MINUTE},
    {.action = {.kind = batik_Action_dry}, .takes = 60 * MINUTE},
  };
  batik_IntOrRefusal cloth =
    batik_Workshop_add_cloth(&shop, (batik_StepSlice){recipe, 2}, 250, 600 * MINUTE);
  if (cloth.kind != batik_IntOrRefusal_ok) return 1;

  // 250 g isn't worth a bath, so the cloth waits for company until its latest starting time.
  batik_WorkLists lists = batik_Workshop_work_lists(&shop, 0);
  printf("waiting: %zu", lists.dips.data[dye.ok].waiting.size);
  if (lists.changes_at.is_some) printf(", ask again at minute %d", (int)(lists.changes_at.value / MINUTE));
  puts("");

  batik_drop_WorkLists(&lists);
  batik_drop_Workshop(&shop);
}
```
Each name below begins with `batik_Workshop_`, and out/batik.h has the details.

| Call | When |
|-|-|
| `add_dye` | To say how much cloth a bath can take, how much justifies mixing one, and how long it stays fresh |
| `add_cloth` | To give a cloth's recipe, weight and due time, which may be `batik_no_deadline` |
| `set_hours` | To give the moment at which some week begins, its open spells and any holidays. Until then, the shop is always open |
| `set_spare_time` | To say how much open time to keep in hand for every cloth, whether it's held up before its next step or after its last |
| `work_lists` | After each report, and at the `changes_at` of the last lists |
| `mix_bath` | A bath has been mixed |
| `immerse` | Just before a cloth goes into a bath. If it's refused, keep the cloth out |
| `finish_step` | A waxing, dip, drying or boil is over. Pass the job's `cloth` and `step` |
| `approve_shade`, `add_dips` | The dyer is content with a shade, or wants it deeper |
| `withdraw` | A cloth is spoiled or canceled. Say whether it was kept out of the dye |
| `set_raining` | Rain begins or ends. Drying waits while it rains |
| `progress`, `fresh_bath` | To show one cloth's steps, or what's left of a bath |

- A refused call returns its reason, and `batik_message` puts that in words.
- A withdrawn cloth is off the lists for good, and its progress has the need `batik_Need_withdrawn`. If cracked wax is noticed just after `immerse`, keep the cloth out and call `batik_Workshop_withdraw(&shop, cloth, true)`, so that another can have its place in the bath. If a new bath has been mixed since `immerse`, that one gains nothing.
- A ready cloth is on the list `waiting_for_opening`, and under no dye, unless its dip would end less than 15 minutes after closing. An overnight dip only has to begin by then. The other lists keep their cloths at any hour, so it's up to the shop not to begin a boil that won't fit. To open from 08:00 to 16:00 on Mondays, with `monday` at some Monday's 00:00:
  ```c
  batik_Spell spell = {.opens = 8 * 60 * MINUTE, .closes = 16 * 60 * MINUTE};
  batik_NothingOrRefusal answer =
    batik_Workshop_set_hours(&shop, monday, (batik_SpellSlice){&spell, 1}, (batik_HolidaySlice){NULL, 0});
  ```
- Set a step's `is_overnight` if it's a dip or a boil that can be left overnight. It then only has to begin while the shop is open, whatever its length and the hours. On waxing or drying, the mark changes nothing. It has to be 0 or 1, which isn't checked, so initialize the whole step.
- An unmarked dip or boil is an overnight job only while it's longer than the week's longest spell. So opening for longer can make its cloth late: once Saturday is open for 10 hours, an unmarked 9-hour dip waits for Saturday.
- Weights are grams of dry cloth. Times are microseconds, from any starting point. A time beyond ±2⁵⁹, a duration beyond ±2⁶⁰ or an action or refusal of no known kind aborts the process, as does running out of memory, unless the call is inside `batik_TRY`. Even then, don't use that workshop again.
- A cloth with `batik_no_deadline` has that as its latest start too. While it's waiting, `changes_at` can be thousands of years away, so cap it before you turn it into a timer's units.
- Free lists with `batik_drop_WorkLists`, and a cloth's progress with `batik_drop_Progress`. Nothing else may use a workshop while a report is being made to it.
- Nothing is saved. To survive a restart, log the accepted reports and make them again.
- Planning takes about 1 ms for 1,000 cloths. Its time grows with the number of ready cloths times the number of baths that they need, so 10,000 that each need a bath take about 0.1 s.
- With hours it takes about 5 ms for 1,000 cloths of 30 steps, however far off they're due and however long a step or a holiday is. But a dip or a boil passes one by one over spells that are too short for it, and over separate holidays that cancel the others. If 1,000 holidays in a row each cancel the week's only long enough spell, it takes 60 ms. Spare time can double these times, since each cloth is then planned with it and without.

[NOTES.md](NOTES.md) has the rules for hours, and the decisions that were made where the spec is silent.

## What's proved
These hold for any series of calls, with any number of cloths and dyes. A withdrawn cloth counts as neither unfinished nor ready, and the rules about batches leave out cloths that are waiting for opening. A cloth "can't wait" once its latest start has come.
- **Steps keep their order.** Only a cloth's next step can be finished, and only once. Its steps change only when the dyer asks for dips, which puts exactly that many repeats of its latest dip and drying ahead of the rest.
- **Each color is judged when it's complete, and not before.** That's when the cloth has at most been dried since a dip, and its next step is neither drying nor a dip in the same dye. Until it's approved, the cloth isn't waxed, dipped in another dye or counted as finished. Further dips can be asked for exactly while a color is complete, approved or not, unless the cloth is withdrawn.
- **Nothing is boiled, or listed for boiling, without approval.** Only `approve_shade` gives one. It's lost at a dip, a request for dips or a boil, and kept through waxing and drying.
- **A bath is never overloaded.** A ready cloth is let in exactly when the bath is fresh and has the strength for it, and the bath loses exactly that much. No dip is finished without that. Each listed batch fits its bath too.
- **A bath only gets back what it lost.** When a cloth that's listed as being in a bath is withdrawn as kept out, the bath that it was immersed in gains exactly its weight, and goes stale when it would have. No other withdrawal changes a bath, and none changes a bath that was mixed after the cloth went in.
- **A withdrawn cloth is never listed again,** so it counts toward no batch and calls for no bath. It keeps its number, its steps and how many were finished, and every later report about it is refused because it's withdrawn. Withdrawing it changes no other cloth. Any unfinished cloth can be withdrawn, and a finished one is refused for that reason.
- **The hours are the ones that were given.** The shop is open in the week's spells, every seven days forward and back, except for those that open during a holiday. Hours and spare time stay in force until they're replaced.
- **A latest start is the last moment that will do,** for a cloth with a deadline. From then, the remaining steps and the spare time can be over when the cloth is due, by the rules in NOTES.md, whether the spare time comes first or last. That's so of no later moment. If no moment will do, it's the earliest there is. With no hours, it's when the cloth is due, less its remaining steps and the spare time.
- **Spare time covers a delay.** Until the spare time has passed since a cloth's latest start, counted in open time, its remaining steps can still be over when it's due. That leaves out a cloth with no deadline, and a latest start that's the earliest time there is.
- **Cloths with no deadline come last, in the order they were added,** on every list and in every batch. Their latest start is the no-deadline time. A light one may still give way to a heavy one, as below.
- **A cloth at its latest starting time stops waiting.** If it's ready for a dip at that moment, it's listed for a bath, and the shop is open, unless the moment is the earliest time there is or the no-deadline time. At those two, and after any latest start, it's listed for a bath or is waiting for opening. That it's then finished on time is only tested.
- **A cloth is listed for a bath only if its dip, begun at once, would end less than 15 minutes after closing.** An overnight dip, which is one that's marked or is longer than any spell, only has to begin by then. A cloth that's ready for a dip is waiting for opening exactly when it fails this test. This is a rule for the lists alone, since `immerse` accepts a cloth at any hour.
- **A shop that sleeps until `changes_at` misses the latest start of no cloth that has a deadline and is waiting for a bath.** It also wakes when a bath that has cloths listed for it goes stale, and when a cloth joins or leaves those waiting for opening. `changes_at` is always in the future. It gives no warning of other latest starts, such as that of a cloth that's waiting for sun or for the dyer.
- **Baths are called for when they're justified, and only then.** A fresh bath is used until no ready cloth fits. Each new one needs enough ready cloth, or a cloth that can't wait, and the cloths that are left waiting are too few for another.
- **No bath is called for a little cloth that could wait.** Each new batch weighs at least `worth_mixing`, or has a cloth that can't wait, or uses more than half of the bath's strength. So it can still be lighter than `worth_mixing`.
- **A fresh bath isn't left scant for nothing.** If a cloth that it has the strength for is left out, then what it has taken and what's listed for it come to at least `worth_mixing` or more than half of its strength, or a cloth that's listed for it can't wait.
- **Urgent cloths come first.** Each list and batch is in order of latest start, and then of when the cloths were added. A cloth is left out of a bath only if it wouldn't fit beside the more urgent ones in it, with one exception. A cloth that can still wait may give way to one that weighs more than half of a bath's strength, if its own weight is at most half and less than `worth_mixing`.
- **Each unfinished cloth is on exactly one list,** under what it needs. Drying is held exactly while it rains.
- **Every valid report is accepted, and no other.** That includes dyes, recipes, new baths, hours and spare time, by the rules in NOTES.md.
- **A report changes only what it's about, and a refused one changes nothing.** So only `set_raining` begins or ends the rain.
- **`progress` and `fresh_bath` tell the truth.** They give the same steps, needs and baths that the rules above go by.
- **No call panics** on arguments that are within the ranges above, and planning always ends.

The proofs stop at the C interface, whose code Stet generates. They don't cover running out of memory or how long a call takes, and they take the shop's reports and its clock on trust. In particular, a `mix_bath` that's sent twice gives the bath its full strength again, and a clock that's set back can make a stale bath fresh.

out/batik.h labels the workshop's `every method` claims as not proved, but `stet prove` does prove them.

## What's checked at run time
- That the times, durations, actions and refusals that come from C are within the ranges above.

## What's only tested
- The reason that a refused report gives, apart from those above about withdrawing, and its message.
- Just when a light cloth gives way to a heavy one, and that asking again after each report doesn't leave the bath with too little in it after all.
- That the lists stay just the same until `changes_at`, and do differ then.
- That a crew with hands to spare, which follows the lists, is never refused, and finishes every cloth on time, with the spare time left, if there's no rain and no further dip. That's with hours or without. Each latest start and each set of lists is proved, but not a whole run of them. The library doesn't know how many people or tubs there are.
- That opening for longer never brings forward the latest start of a cloth whose dips and boils are all marked.
- That planning stays quick. test/hosts.sh plans 10,000 waxings that each span 18,000 years and 100,000 holidays, and withdraws 100,000 cloths.
- The C interface and the C programs. test/hosts.sh runs the C tests and the shop under the address and undefined-behavior sanitizers.

tests/model.tests also compares the library with a slow model that shares none of its code, over random days of right and wrong reports with up to six dyes. Its hours are in tests/calendar.tests, which only works forward and finds a latest start by trying.
