// Plans for cloths whose waxing takes all of the 18,000 years until they're due, in a shop with a
// great many spells and holidays. A planner that walked the weeks would take hours over this. The
// arguments are the numbers of cloths, of spells in a week and of holidays.
#include "batik.h"

#include <assert.h>
#include <stdio.h>
#include <stdlib.h>
#include <time.h>

#define WEEK INT64_C(604800000000)

int main(int argc, char **argv) {
  assert(argc == 4);
  int64_t count = atol(argv[1]), spell_count = atol(argv[2]), holiday_count = atol(argv[3]);

  // The shop is open half of the time, and each holiday cancels a week.
  int64_t period = WEEK / spell_count, weeks_apart = batik_no_deadline / WEEK / holiday_count;
  batik_Spell *spells = calloc(spell_count, sizeof *spells);
  batik_Holiday *holidays = calloc(holiday_count, sizeof *holidays);
  assert(spells && holidays && WEEK % (2 * spell_count) == 0 && weeks_apart >= 2);
  for (int64_t i = 0; i < spell_count; i++) spells[i] = (batik_Spell){i * period, i * period + period / 2};
  for (int64_t i = 0; i < holiday_count; i++) {
    int64_t begins = ((holiday_count - 1 - i) * weeks_apart + 1) * WEEK;
    holidays[i] = (batik_Holiday){begins, begins + WEEK};
  }

  batik_Workshop shop;
  batik_Workshop_new(&shop);
  batik_Dye dye = {.strength = 300 * (uint32_t)count, .worth_mixing = 300, .stays_fresh = 1};
  batik_IntOrRefusal added = batik_Workshop_add_dye(&shop, &dye);
  assert(added.kind == batik_IntOrRefusal_ok);

  // The waxing takes all the open time from the second spell on, so the dip has to fill the first.
  int64_t weeks = batik_no_deadline / WEEK;
  batik_Step recipe[] = {
    {.action = {.kind = batik_Action_dip}, .takes = period / 2},
    {.action = {.kind = batik_Action_wax}, .takes = (weeks - holiday_count) * (WEEK / 2) - period / 2},
  };
  for (int64_t i = 0; i < count; i++) {
    added = batik_Workshop_add_cloth(&shop, (batik_StepSlice){recipe, 2}, 300, weeks * WEEK);
    assert(added.kind == batik_IntOrRefusal_ok);
  }

  clock_t start = clock();
  batik_NothingOrRefusal answer = batik_Workshop_set_hours(
    &shop, 0, (batik_SpellSlice){spells, spell_count}, (batik_HolidaySlice){holidays, holiday_count});
  assert(answer.kind == batik_NothingOrRefusal_ok);
  batik_WorkLists lists = batik_Workshop_work_lists(&shop, 0);
  printf("Planned %s cloths in %.1f ms.\n", argv[1], 1000.0 * (clock() - start) / CLOCKS_PER_SEC);

  batik_JobListList baths = lists.dips.data[0].new_baths;
  assert(baths.size == 1 && baths.data[0].size == (size_t)count);
  for (int64_t i = 0; i < count; i++) assert(baths.data[0].data[i].latest_start == 0);
  batik_drop_WorkLists(&lists);

  // With spare time, each cloth is planned twice. A spell of it moves the dip to the spell before.
  answer = batik_Workshop_set_spare_time(&shop, period / 2);
  assert(answer.kind == batik_NothingOrRefusal_ok);
  start = clock();
  lists = batik_Workshop_work_lists(&shop, 0);
  printf("With spare time, it took %.1f ms.\n", 1000.0 * (clock() - start) / CLOCKS_PER_SEC);

  baths = lists.dips.data[0].new_baths;
  assert(baths.size == 1 && baths.data[0].size == (size_t)count);
  for (int64_t i = 0; i < count; i++) assert(baths.data[0].data[i].latest_start == -period);

  batik_drop_WorkLists(&lists);
  batik_drop_Workshop(&shop);
  free(spells);
  free(holidays);
}
