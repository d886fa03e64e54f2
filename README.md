# Batik dye day planner
This library plans the work in a batik workshop. It says which cloths to wax, dip, dry or boil next, and gathers the ones that need the same dye, so that no bath is mixed for a little cloth that could have waited.

It's written in Stet, for a shop's own C program to call. That program reports what happens and asks for work lists. It keeps the screen and the clock itself.

## How it plans
- Each cloth has a weight, a due time and a **recipe**, which is a list of steps. A step is a waxing, a dip, a drying or a boil. The dyer judges each color, and either approves it or asks for further dips.
- A **bath** of dye can take a certain weight of cloth, which is its **strength**, and goes stale some time after it's mixed. The cloths that go into one bath are a **batch**. The shop says how much cloth makes a bath worth mixing.
- The shop may give its opening hours as **spells**. A spell is one stretch of open time in the week, such as Monday from 08:00 to 16:00.
- The shop may also keep **spare time** in hand, in case a cloth is held up. It only counts while the shop is open.
- A cloth's **latest start** is the last moment at which its next step can begin, for it to be finished when it's due with the spare time in hand. The earlier that is, the more urgent the cloth.

A cloth that's ready for a dip goes into a fresh bath if there's one with room for it. Otherwise it waits for a fuller batch, until there's enough cloth or its latest start comes. From then on, it **can't wait**.

## Plan a first cloth
This program takes on one light cloth, and asks what to do with it. Save it as first.c in this folder.
```c
#include "batik.h"
#include <stdio.h>

#define MINUTE INT64_C(60000000)

int main(void) {
  batik_Workshop shop;
  batik_Workshop_new(&shop);

  batik_Dye indigo = {.strength = 1000, .worth_mixing = 600, .stays_fresh = 240 * MINUTE};
  batik_IntOrRefusal dye = batik_Workshop_add_dye(&shop, &indigo);
  if (dye.kind != batik_IntOrRefusal_ok) return 1;

  // The cloth weighs 250 g, needs 75 minutes of work, and is due at minute 600.
  batik_Step recipe[] = {
    {.action = {.kind = batik_Action_dip, .dip = dye.ok}, .takes = 15 * MINUTE},
    {.action = {.kind = batik_Action_dry}, .takes = 60 * MINUTE},
  };
  batik_IntOrRefusal cloth =
    batik_Workshop_add_cloth(&shop, (batik_StepSlice){recipe, 2}, 250, 600 * MINUTE);
  if (cloth.kind != batik_IntOrRefusal_ok) return 1;

  // Ask for the lists now, and again whenever they're going to change.
  batik_MomentOrNone now = {.is_some = true, .value = 0};
  while (now.is_some) {
    batik_WorkLists lists = batik_Workshop_work_lists(&shop, now.value);
    batik_Dips dips = lists.dips.data[dye.ok];
    printf("minute %d: %zu waiting, %zu to mix\n", (int)(now.value / MINUTE), dips.waiting.size,
           dips.new_baths.size);
    now = lists.changes_at;
    batik_drop_WorkLists(&lists);
  }

  batik_drop_Workshop(&shop);
}
```
Then build the library and the program, and run it.
```sh
stet release batik.stet --lib c -o out
cc -O2 -iquote out first.c out/batik_rt.c out/libbatik.a -pthread -o out/first
out/first
```
The cloth is too light to be worth a bath, so it waits. At its latest start, a bath is called for all the same.
```text
minute 0: 1 waiting, 0 to mix
minute 525: 0 waiting, 1 to mix
```
[hosts/c/shop.c](hosts/c/shop.c) builds in the same way. It plays out a whole day with three cloths, a pale shade and a shower, and reports each piece of work as it's done.

## The calls
Each name in the table begins with `batik_Workshop_`, and out/batik.h has the details. A call that's refused returns its reason, and `batik_message` puts that in words.

| Call | What it's for |
|-|-|
| `add_dye` | It says how much cloth a bath can take, how much is worth mixing one for, and how long it stays fresh. |
| `add_cloth` | It gives a cloth's recipe, weight and due time. The due time may be `batik_no_deadline`. |
| `set_hours` | It gives the moment at which some week begins, that week's spells and any holidays. |
| `set_spare_time` | It says how much spare time to keep for every cloth. |
| `work_lists` | It returns what to do next. Call it after each report, and at the `changes_at` of the last lists. |
| `mix_bath` | It reports that a bath has been mixed. |
| `immerse` | It asks to put a cloth in a bath, and uses up that much strength. Call it just before the cloth goes in, and keep the cloth out if it's refused. |
| `finish_step` | It reports that a waxing, dip, drying or boil is over. Pass the `cloth` and `step` from the work list. |
| `approve_shade` | It reports that the dyer is content with a shade. |
| `add_dips` | It reports that the dyer wants a shade to be deeper. |
| `withdraw` | It takes a spoiled or canceled cloth off the lists for good. |
| `set_raining` | It reports that rain has begun or ended. Rain holds up drying, and nothing else. |
| `progress` | It returns a cloth's steps, how many are finished and what the cloth needs next. |
| `fresh_bath` | It returns what's left of a dye's bath. |

[NOTES.md](NOTES.md) has the finer rules, such as which reports are valid and how each kind of step fits into the hours.

### Opening hours
The shop is always open until it gives hours. Spells are counted from the week's beginning, so this opens it from 08:00 to 16:00 on Mondays, if `monday` is 00:00 on any Monday.
```c
batik_Spell spell = {.opens = 8 * 60 * MINUTE, .closes = 16 * 60 * MINUTE};
batik_NothingOrRefusal answer =
  batik_Workshop_set_hours(&shop, monday, (batik_SpellSlice){&spell, 1}, (batik_HolidaySlice){NULL, 0});
```
A cloth is only listed for a bath if its dip, begun at once, would end less than 15 minutes after closing. Otherwise it's **waiting for opening**, even past its latest start. All dyes share that list, which is `waiting_for_opening`.

An **overnight job** is a dip or a boil that only has to begin while the shop is open. An overnight dip is listed until 15 minutes after closing. Set a step's `is_overnight` to mark it as one, whatever its length and the hours. On waxing or drying, the mark changes nothing.

An unmarked dip or boil is an overnight job only while it's longer than the week's longest spell. So opening for longer can make its cloth late. Once Saturday is open for 10 hours, an unmarked 9-hour dip waits for Saturday.

### Withdrawing a cloth
Tell `withdraw` whether the cloth was kept out of the dye. If cracked wax is noticed just after `immerse`, keep the cloth out and call `batik_Workshop_withdraw(&shop, cloth, true)`, so that another can have its place in the bath. The cloth's progress then has the need `batik_Need_withdrawn`.

### Units and ranges
- Weights are in grams of dry cloth. Times are in microseconds, from any starting point.
- A time has to be within ±2⁵⁹, which is about 18,000 years, and a duration within ±2⁶⁰. An action or a refusal has to be of a known kind. These are checked on every call, and a value that's out of range aborts the process.
- `is_overnight` has to be 0 or 1. That isn't checked, so initialize the whole step.
- `batik_no_deadline` is the latest time there is. While a cloth with no deadline is waiting, `changes_at` can be thousands of years away, so cap it before you turn it into a timer's units.

### Memory and threads
- Free lists with `batik_drop_WorkLists`, a cloth's progress with `batik_drop_Progress`, and the workshop with `batik_drop_Workshop`.
- Nothing else may use a workshop while a report is being made to it.
- Running out of memory aborts the process, as a value that's out of range does. Inside `batik_TRY`, either of those only stops the call, but don't use that workshop again.

## Limits
- **Nothing is saved.** To survive a restart, log the accepted reports and make them again.
- **Finished cloths are kept for good.** A million of them take about 160 MB, and add about 18 ms to planning.
- **A late copy of an approval or an immersion counts for the cloth's next shade or dip.** Neither report says which one it's for. An immediate repeat is refused, but one that arrives when the cloth is ready for the next is accepted.
- **A `mix_bath` that's sent twice counts as two baths,** so it gives the bath its full strength again.
- **The library believes the time that each call gives,** and remembers none. A clock that's set back can make a stale bath fresh.
- **Mixing is taken to need no time.** A bath that's listed just before the cutoff for its dips can go unused. If the shop closes at 16:00, a bath for 2-hour dips is still listed at 14:14, but by 14:16 its cloths are waiting for opening.
- **Only the lists for dipping keep to the hours.** The others keep their cloths at any hour, so it's up to the shop not to begin a boil that won't fit. Reports are accepted at any hour too, and a bath goes on aging while the shop is closed.
- **The library doesn't know how many people or tubs there are.** It assumes that everything on the lists can begin at once.

## Speed
- Planning takes about 1 ms for 1,000 cloths. Its time grows with the number of ready cloths times the number of baths that they need, so 10,000 that each need a bath take about 0.1 s.
- With hours it takes about 5 ms for 1,000 cloths of 30 steps, however far off they're due and however long a step or a holiday is.
- A dip or a boil does pass one by one over spells that are too short for it, and over separate holidays that cancel the others. If 1,000 holidays in a row each cancel the week's only long enough spell, planning takes 60 ms.
- With both hours and spare time, each cloth is planned twice, and planning can take two to three times as long. [hosts/c/far.c](hosts/c/far.c) goes from 24 ms to 61 ms.

## What's proved
These rules hold for any series of calls, with any number of cloths and dyes. A withdrawn cloth counts as neither unfinished nor ready, and the rules about batches leave out cloths that are waiting for opening.

The proofs stop at the C interface, whose code Stet generates. They don't cover running out of memory or how long a call takes, and they take the shop's reports and its clock on trust. out/batik.h labels the workshop's `every method` claims as not proved, but `stet prove` does prove them.

### Steps and shades
- **Steps keep their order.** Only a cloth's next step can be finished, and only once.
- **A recipe changes only when the dyer asks for dips.** That puts exactly so many repeats of the latest dip and its drying ahead of the remaining steps. They can be asked for exactly while a color is complete, approved or not, unless the cloth is withdrawn.
- **Each color is judged when it's complete, and not before.** It's complete when the cloth has at most been dried since a dip, and its next step is neither drying nor a dip in the same dye. Until it's approved, the cloth isn't waxed, dipped in another dye or counted as finished.
- **Nothing is boiled, or listed for boiling, without approval.** Only `approve_shade` gives one. It's lost at a dip, a request for dips or a boil, and kept through waxing and drying.

### Baths
- **A bath is never overloaded.** Any ready cloth is let in exactly when the bath is fresh and has the strength for it, and the bath loses exactly that much. No dip is finished without that. Each listed batch fits its bath too.
- **Baths are called for when they're justified, and only then.** A fresh bath is used until no ready cloth fits. Each new one needs enough ready cloth, or a cloth that can't wait. The cloths that are left waiting are too few for another.
- **No bath is called for a little cloth that could wait.** Each new batch weighs at least `worth_mixing`, or has a cloth that can't wait, or uses more than half of the bath's strength.
- **A fresh bath isn't left nearly unused for nothing.** If it leaves out a cloth that it has the strength for, then either a cloth that's listed for it can't wait, or it's well used. That means that what it has taken and what's listed for it come to at least `worth_mixing`, or to more than half of its strength.

### The lists
- **Each unfinished cloth is on exactly one list,** under what it needs. Drying is held exactly while it rains.
- **Urgent cloths come first.** Each list and batch is in order of latest start, and then of when the cloths were added. So cloths with no deadline, whose latest start is `batik_no_deadline`, come last and in the order they were added.
- **A cloth is left out of a bath only if it wouldn't fit beside the more urgent ones in it,** with one exception. A cloth that can still wait may give way to one that weighs more than half of a bath's strength, if its own weight is at most half and less than `worth_mixing`.
- **`changes_at` wakes the shop in time.** It's always in the future. It's no later than the latest start of a cloth that has a deadline and is waiting for a bath, unless that has passed. It's also no later than when a bath that has cloths listed for it goes stale, or when a cloth joins or leaves those waiting for opening. It gives no warning of other latest starts, such as that of a cloth that's waiting for sun or for the dyer.

### Hours and latest starts
- **The hours are the ones that were given.** The shop is open in the week's spells, every seven days forward and back, except for those that open during a holiday. Hours and spare time stay in force until they're replaced.
- **A ready cloth is waiting for opening exactly when it fails the 15-minute test** under [Opening hours](#opening-hours). It's then listed for no bath.
- **A latest start is the last moment that will do,** for a cloth with a deadline. From then, the remaining steps and the spare time can be over when the cloth is due, whether the spare time comes first or last. If no moment will do, it's the earliest time there is. With no hours, it's the due time less the remaining steps and the spare time.
- **Spare time covers a delay.** Until the spare time has passed since a cloth's latest start, counted in open time, its remaining steps can still be over when it's due.
- **A cloth stops waiting at its latest start.** If it's ready for a dip at that moment, the shop is open and it's listed for a bath. At any later time, it's listed for a bath or is waiting for opening.

The last two leave out a cloth with no deadline, and a latest start that's the earliest time there is. From its latest start on, such a cloth is still either listed for a bath or waiting for opening.

### Withdrawing
- **Any unfinished cloth can be withdrawn,** and no other cloth changes. A finished one is refused for that reason.
- **A withdrawn cloth is never listed again,** so it counts toward no batch and calls for no bath. It keeps its number, its steps and how many were finished. Every later report about it is refused because it's withdrawn.
- **A bath only gets back what it lost.** If a cloth that's listed as being in a bath is withdrawn as kept out, that bath gains exactly its weight, and goes stale when it would have. A bath that was mixed after the cloth went in gains nothing, and no other withdrawal changes a bath.

### Every call
- **Every valid report is accepted, and no other.** That includes dyes, recipes, new baths, hours and spare time, by the rules in NOTES.md.
- **A report changes only what it's about, and a refused one changes nothing.**
- **`progress` and `fresh_bath` tell the truth.** They give the same steps, needs and baths that the rules above go by.
- **No call panics** on arguments that are within the ranges above, and planning always ends.

## What's only tested
- A crew with hands to spare, which follows the lists, is never refused and finishes every cloth on time, with the spare time left. That's with hours or without, if there's no rain and no further dip. Each latest start and each set of lists is proved, but a whole run of them isn't.
- A light cloth gives way to a heavy one just when NOTES.md says, and asking again after each report doesn't leave the bath with too little in it after all.
- The lists stay just the same until `changes_at`, and do differ then.
- Opening for longer never brings forward the latest start of a cloth whose dips and boils are all marked.
- A refused report gives the right reason and message. Only the reasons under [Withdrawing](#withdrawing) are proved.
- Planning stays quick. test/hosts.sh plans 10,000 waxings that each span 18,000 years and 100,000 holidays, and withdraws 100,000 cloths.
- The C interface and the C programs work. test/hosts.sh runs the C tests, the shop and the first program above under the address and undefined-behavior sanitizers.

tests/model.tests also compares the library with a slow model that shares none of its code, over random days of right and wrong reports with up to six dyes. To check all of this, run `stet prove --thorough` and then `stet test --thorough --scripts`.
