// Tests the library as a C program sees it. test/hosts.sh builds this with the sanitizers on, so
// a leak or a bad free fails it too.
#include "batik.h"

#include <stdio.h>
#include <stdlib.h>
#include <string.h>

#define CHECK(condition) ((condition) ? (void)0 : fail(__LINE__, #condition))
#define ACCEPTED(call) CHECK((call).kind == batik_NothingOrRefusal_ok)
#define REFUSED(call, reason) \
  do { \
    batik_NothingOrRefusal answer = (call); \
    CHECK(answer.kind == batik_NothingOrRefusal_failed && answer.failed == batik_Refusal_##reason); \
  } while (0)
#define RECIPE(steps) ((batik_StepSlice){steps, sizeof steps / sizeof *steps})
#define MINUTES(count) ((count) * INT64_C(60000000))

static const batik_Step wax = {.action = {.kind = batik_Action_wax}, .takes = MINUTES(120)};
static const batik_Step dry = {.action = {.kind = batik_Action_dry}, .takes = MINUTES(60)};
static const batik_Step boil = {.action = {.kind = batik_Action_boil}, .takes = MINUTES(30)};
static const batik_Dye indigo = {.strength = 1000, .worth_mixing = 600, .stays_fresh = MINUTES(240)};

static batik_Step dip(int64_t dye) {
  return (batik_Step){.action = {.kind = batik_Action_dip, .dip = dye}, .takes = MINUTES(15)};
}

static void fail(int line, const char *condition) {
  fprintf(stderr, "tests.c:%d: expected %s\n", line, condition);
  exit(1);
}

static int64_t number(batik_IntOrRefusal answer) {
  CHECK(answer.kind == batik_IntOrRefusal_ok);
  return answer.ok;
}

static void test_steps_keep_their_order(void) {
  batik_Workshop shop;
  batik_Workshop_new(&shop);
  batik_Step steps[] = {wax, dry};
  int64_t cloth = number(batik_Workshop_add_cloth(&shop, RECIPE(steps), 300, batik_no_deadline));
  memset(steps, 0, sizeof steps);  // The library has its own copy.

  REFUSED(batik_Workshop_finish_step(&shop, cloth, 1), out_of_order);
  ACCEPTED(batik_Workshop_finish_step(&shop, cloth, 0));
  REFUSED(batik_Workshop_finish_step(&shop, cloth, 0), out_of_order);
  REFUSED(batik_Workshop_finish_step(&shop, INT64_MIN, 0), unknown_cloth);

  batik_ProgressOrRefusal progress = batik_Workshop_progress(&shop, cloth);
  CHECK(progress.kind == batik_ProgressOrRefusal_ok);
  CHECK(progress.ok.done == 1 && progress.ok.need.kind == batik_Need_dry);
  CHECK(progress.ok.steps.size == 2 && progress.ok.steps.data[1].takes == dry.takes);
  batik_drop_Progress(&progress.ok);
  batik_drop_Workshop(&shop);
}

static void test_a_pale_cloth_is_dipped_again_before_its_boil(void) {
  batik_Workshop shop;
  batik_Workshop_new(&shop);
  int64_t dye = number(batik_Workshop_add_dye(&shop, &indigo));
  batik_Step steps[] = {dip(dye), boil};
  int64_t cloth = number(batik_Workshop_add_cloth(&shop, RECIPE(steps), 600, batik_no_deadline));

  ACCEPTED(batik_Workshop_mix_bath(&shop, dye, MINUTES(0)));
  ACCEPTED(batik_Workshop_immerse(&shop, cloth, MINUTES(0)));
  ACCEPTED(batik_Workshop_finish_step(&shop, cloth, 0));
  REFUSED(batik_Workshop_finish_step(&shop, cloth, 1), not_approved);

  ACCEPTED(batik_Workshop_add_dips(&shop, cloth, 1));
  REFUSED(batik_Workshop_immerse(&shop, cloth, MINUTES(20)), bath_too_weak);
  ACCEPTED(batik_Workshop_mix_bath(&shop, dye, MINUTES(20)));
  ACCEPTED(batik_Workshop_immerse(&shop, cloth, MINUTES(20)));
  ACCEPTED(batik_Workshop_finish_step(&shop, cloth, 1));
  ACCEPTED(batik_Workshop_approve_shade(&shop, cloth));
  ACCEPTED(batik_Workshop_finish_step(&shop, cloth, 2));
  batik_drop_Workshop(&shop);
}

static void test_a_lone_cloth_waits_until_its_latest_start(void) {
  batik_Workshop shop;
  batik_Workshop_new(&shop);
  int64_t dye = number(batik_Workshop_add_dye(&shop, &indigo));
  batik_Step steps[] = {dip(dye), dry};
  int64_t cloth = number(batik_Workshop_add_cloth(&shop, RECIPE(steps), 200, MINUTES(100)));

  batik_WorkLists lists = batik_Workshop_work_lists(&shop, MINUTES(0));
  CHECK(lists.dips.data[dye].waiting.size == 1 && lists.dips.data[dye].new_baths.size == 0);
  CHECK(lists.changes_at.is_some && lists.changes_at.value == MINUTES(25));
  batik_drop_WorkLists(&lists);

  lists = batik_Workshop_work_lists(&shop, MINUTES(25));
  batik_drop_Workshop(&shop);  // The lists don't borrow from it.
  batik_Dips dips = lists.dips.data[dye];
  CHECK(dips.waiting.size == 0 && dips.new_baths.size == 1 && !lists.changes_at.is_some);
  CHECK(dips.new_baths.data[0].size == 1 && dips.new_baths.data[0].data[0].cloth == cloth);
  batik_drop_WorkLists(&lists);
}

static void test_a_light_cloth_gives_way_to_a_heavy_one(void) {
  batik_Workshop shop;
  batik_Workshop_new(&shop);
  int64_t dye = number(batik_Workshop_add_dye(&shop, &indigo));
  batik_Step steps[] = {dip(dye)};
  int64_t scarf = number(batik_Workshop_add_cloth(&shop, RECIPE(steps), 100, MINUTES(100)));
  int64_t kain = number(batik_Workshop_add_cloth(&shop, RECIPE(steps), 950, batik_no_deadline));

  batik_WorkLists lists = batik_Workshop_work_lists(&shop, MINUTES(0));
  batik_Dips dips = lists.dips.data[dye];
  CHECK(dips.new_baths.size == 1 && dips.new_baths.data[0].data[0].cloth == kain);
  CHECK(dips.waiting.size == 1 && dips.waiting.data[0].cloth == scarf);
  CHECK(dips.reordered_until.is_some && dips.reordered_until.value == MINUTES(85));
  batik_drop_WorkLists(&lists);
  batik_drop_Workshop(&shop);
}

static void test_each_dye_has_its_own_bath_and_list(void) {
  batik_Workshop shop;
  batik_Workshop_new(&shop);
  for (int64_t dye = 0; dye < 4; dye++) {
    CHECK(number(batik_Workshop_add_dye(&shop, &indigo)) == dye);
    batik_Step steps[] = {dip(dye)};
    CHECK(number(batik_Workshop_add_cloth(&shop, RECIPE(steps), 200, MINUTES(100 - dye))) == dye);
  }

  ACCEPTED(batik_Workshop_mix_bath(&shop, 3, MINUTES(0)));
  ACCEPTED(batik_Workshop_immerse(&shop, 3, MINUTES(0)));
  batik_BathOrNoneOrRefusal bath = batik_Workshop_fresh_bath(&shop, 3, MINUTES(0));
  CHECK(bath.kind == batik_BathOrNoneOrRefusal_ok && bath.ok.is_some);
  CHECK(bath.ok.value.strength_left == 800 && bath.ok.value.stale_at == MINUTES(240));
  bath = batik_Workshop_fresh_bath(&shop, 2, MINUTES(0));
  CHECK(bath.kind == batik_BathOrNoneOrRefusal_ok && !bath.ok.is_some);

  batik_WorkLists lists = batik_Workshop_work_lists(&shop, MINUTES(0));
  CHECK(lists.soak.size == 1 && lists.soak.data[0].need.kind == batik_Need_soak);
  CHECK(lists.dips.size == 4 && lists.dips.data[2].waiting.size == 1);
  CHECK(lists.changes_at.is_some && lists.changes_at.value == MINUTES(100 - 2 - 15));
  batik_drop_WorkLists(&lists);
  batik_drop_Workshop(&shop);
}

static void test_a_cloth_that_was_kept_out_gives_its_place_to_another(void) {
  batik_Workshop shop;
  batik_Workshop_new(&shop);
  int64_t dye = number(batik_Workshop_add_dye(&shop, &indigo));
  batik_Step steps[] = {dip(dye), dry};
  int64_t cracked = number(batik_Workshop_add_cloth(&shop, RECIPE(steps), 700, batik_no_deadline));
  int64_t other = number(batik_Workshop_add_cloth(&shop, RECIPE(steps), 500, batik_no_deadline));

  ACCEPTED(batik_Workshop_mix_bath(&shop, dye, MINUTES(0)));
  ACCEPTED(batik_Workshop_immerse(&shop, cracked, MINUTES(10)));
  ACCEPTED(batik_Workshop_withdraw(&shop, cracked, true));
  REFUSED(batik_Workshop_withdraw(&shop, cracked, true), already_withdrawn);

  batik_WorkLists lists = batik_Workshop_work_lists(&shop, MINUTES(11));
  batik_JobList batch = lists.dips.data[dye].into_fresh_bath;
  CHECK(lists.soak.size == 0 && batch.size == 1 && batch.data[0].cloth == other);
  batik_drop_WorkLists(&lists);

  batik_ProgressOrRefusal progress = batik_Workshop_progress(&shop, cracked);
  CHECK(progress.kind == batik_ProgressOrRefusal_ok && progress.ok.need.kind == batik_Need_withdrawn);
  CHECK(progress.ok.steps.size == 2 && progress.ok.done == 0);
  batik_drop_Progress(&progress.ok);

  ACCEPTED(batik_Workshop_immerse(&shop, other, MINUTES(11)));
  ACCEPTED(batik_Workshop_finish_step(&shop, other, 0));
  ACCEPTED(batik_Workshop_finish_step(&shop, other, 1));
  ACCEPTED(batik_Workshop_approve_shade(&shop, other));
  REFUSED(batik_Workshop_withdraw(&shop, other, false), already_finished);
  batik_drop_Workshop(&shop);
}

#define HOURS(count) MINUTES((count) * 60)

static void test_a_dip_waits_for_the_opening_after_a_holiday(void) {
  batik_Workshop shop;
  batik_Workshop_new(&shop);
  batik_Step steps[] = {dip(number(batik_Workshop_add_dye(&shop, &indigo)))};
  int64_t cloth = number(batik_Workshop_add_cloth(&shop, RECIPE(steps), 700, HOURS(48 + 9)));

  batik_Spell spells[6];
  for (int day = 0; day < 6; day++) spells[day] = (batik_Spell){HOURS(24 * day + 8), HOURS(24 * day + 16)};
  batik_Holiday tuesday = {.begins = HOURS(24), .ends = HOURS(48)};
  batik_HolidaySlice holidays = {&tuesday, 1};
  ACCEPTED(batik_Workshop_set_hours(&shop, 0, (batik_SpellSlice){spells, 6}, holidays));
  ACCEPTED(batik_Workshop_set_spare_time(&shop, HOURS(2)));
  memset(spells, 0, sizeof spells);  // The library has its own copy.
  REFUSED(batik_Workshop_set_hours(&shop, 0, (batik_SpellSlice){spells, 6}, holidays), empty_spell);
  REFUSED(batik_Workshop_set_hours(&shop, 0, (batik_SpellSlice){NULL, 0}, holidays), no_spells);
  REFUSED(batik_Workshop_set_spare_time(&shop, -1), negative_spare_time);

  batik_WorkLists lists = batik_Workshop_work_lists(&shop, HOURS(16));
  CHECK(lists.waiting_for_opening.size == 1 && lists.waiting_for_opening.data[0].cloth == cloth);
  CHECK(lists.waiting_for_opening.data[0].latest_start == HOURS(15) - MINUTES(15));
  CHECK(lists.dips.data[0].new_baths.size == 0);
  CHECK(lists.changes_at.is_some && lists.changes_at.value == HOURS(48 + 8));
  batik_drop_WorkLists(&lists);
  batik_drop_Workshop(&shop);
}

static void test_a_marked_dip_is_left_overnight(void) {
  batik_Workshop shop;
  batik_Workshop_new(&shop);
  batik_Step steps[] = {dip(number(batik_Workshop_add_dye(&shop, &indigo)))};
  int64_t unmarked = number(batik_Workshop_add_cloth(&shop, RECIPE(steps), 700, batik_no_deadline));
  steps[0].is_overnight = true;
  int64_t marked = number(batik_Workshop_add_cloth(&shop, RECIPE(steps), 700, batik_no_deadline));
  batik_Spell monday = {HOURS(8), HOURS(16)};
  ACCEPTED(batik_Workshop_set_hours(&shop, 0, (batik_SpellSlice){&monday, 1}, (batik_HolidaySlice){NULL, 0}));

  batik_WorkLists lists = batik_Workshop_work_lists(&shop, HOURS(16));
  CHECK(lists.waiting_for_opening.size == 1 && lists.waiting_for_opening.data[0].cloth == unmarked);
  batik_JobListList baths = lists.dips.data[0].new_baths;
  CHECK(baths.size == 1 && baths.data[0].data[0].cloth == marked);
  batik_drop_WorkLists(&lists);

  batik_ProgressOrRefusal progress = batik_Workshop_progress(&shop, marked);
  CHECK(progress.kind == batik_ProgressOrRefusal_ok && progress.ok.steps.data[0].is_overnight);
  batik_drop_Progress(&progress.ok);
  batik_drop_Workshop(&shop);
}

#define LAST_TIME (INT64_C(1) << 59)
#define LONGEST_DURATION (INT64_C(1) << 60)

static void test_the_furthest_times_do_not_wrap_around(void) {
  batik_Workshop shop;
  batik_Workshop_new(&shop);
  batik_Dye lasting = {.strength = 1000, .worth_mixing = 600, .stays_fresh = LONGEST_DURATION};
  batik_Step endless = dip(number(batik_Workshop_add_dye(&shop, &lasting)));
  endless.takes = LONGEST_DURATION;
  batik_Step steps[] = {endless, endless};
  int64_t cloth = number(batik_Workshop_add_cloth(&shop, RECIPE(steps), 200, -LAST_TIME));

  batik_WorkLists lists = batik_Workshop_work_lists(&shop, -LAST_TIME);
  CHECK(lists.dips.data[0].new_baths.size == 1);
  batik_drop_WorkLists(&lists);

  ACCEPTED(batik_Workshop_mix_bath(&shop, 0, LAST_TIME - 1));
  ACCEPTED(batik_Workshop_immerse(&shop, cloth, LAST_TIME - 1));
  batik_drop_Workshop(&shop);
}

// The proofs assume that arguments are in range, so any others mustn't reach the library's code.
static bool stops_add_cloth(batik_Step step, batik_Moment due) {
  batik_Heap heap = {0};
  batik_Workshop shop;
  CHECK(batik_TRY(&heap, batik_Workshop_new(&shop)) == batik_RETURNED);
  batik_StepSlice recipe = {&step, 1};
  if (batik_TRY(&heap, batik_Workshop_add_cloth(&shop, recipe, 300, due)) != batik_RETURNED) {
    return true;
  }

  CHECK(batik_TRY(&heap, batik_drop_Workshop(&shop)) == batik_RETURNED);
  return false;
}

static void test_an_argument_out_of_range_stops_the_call(void) {
  CHECK(!stops_add_cloth(wax, LAST_TIME));
  CHECK(stops_add_cloth(wax, LAST_TIME + 1));
  CHECK(stops_add_cloth(wax, -LAST_TIME - 1));
  CHECK(stops_add_cloth((batik_Step){.action = wax.action, .takes = LONGEST_DURATION + 1}, 0));
  CHECK(stops_add_cloth((batik_Step){.action = {.kind = 99}}, 0));
}

static void test_a_refusal_has_a_message(void) {
  const char *expected = "the recipe has no steps";
  batik_Str message = batik_message(batik_Refusal_empty_recipe);
  CHECK(message.size == strlen(expected) && memcmp(message.data, expected, message.size) == 0);
}

int main(void) {
  test_steps_keep_their_order();
  test_a_pale_cloth_is_dipped_again_before_its_boil();
  test_a_lone_cloth_waits_until_its_latest_start();
  test_a_light_cloth_gives_way_to_a_heavy_one();
  test_each_dye_has_its_own_bath_and_list();
  test_a_cloth_that_was_kept_out_gives_its_place_to_another();
  test_a_dip_waits_for_the_opening_after_a_holiday();
  test_a_marked_dip_is_left_overnight();
  test_the_furthest_times_do_not_wrap_around();
  test_an_argument_out_of_range_stops_the_call();
  test_a_refusal_has_a_message();
  puts("The C tests passed.");
}
