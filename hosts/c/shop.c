// A small shop program. It plays out a day in a workshop with hands to spare, by doing whatever the
// lists say and reporting it back. A real one would show the lists, and report what people tap.
#include "batik.h"

#include <stdio.h>
#include <stdlib.h>

#define MINUTE INT64_C(60000000)
#define TIME(hour, minute) (((hour) * 60 + (minute)) * MINUTE)
#define COUNT(array) (sizeof array / sizeof *array)

enum { INDIGO, SOGA };

static const char *const dye_names[] = {"indigo", "soga"};
static const batik_Dye dyes[] = {
  [INDIGO] = {.strength = 1000, .worth_mixing = 600, .stays_fresh = TIME(3, 0)},
  [SOGA] = {.strength = 900, .worth_mixing = 700, .stays_fresh = TIME(4, 0)},
};

#define WAX(minutes) {.action = {.kind = batik_Action_wax}, .takes = (minutes) * MINUTE}
#define DIP(dye) {.action = {.kind = batik_Action_dip, .dip = (dye)}, .takes = 20 * MINUTE}
#define DRY {.action = {.kind = batik_Action_dry}, .takes = 40 * MINUTE}
#define BOIL {.action = {.kind = batik_Action_boil}, .takes = 30 * MINUTE}

static const batik_Step parang[] = {WAX(60), DIP(INDIGO), DRY, WAX(30), DIP(SOGA), DRY, BOIL};
static const batik_Step kawung[] = {WAX(90), DIP(INDIGO), DRY, BOIL};
static const batik_Step truntum[] = {WAX(120), DIP(INDIGO), DRY, BOIL};

static struct {
  const char *name;
  batik_StepSlice recipe;
  uint32_t grams;
  batik_Moment due;
  bool comes_out_pale;
  // The step that somebody is working on, if any.
  bool is_busy;
  int64_t step;
  batik_Moment ends;
} cloths[] = {
  {.name = "parang", .recipe = {parang, COUNT(parang)}, .grams = 400, .due = TIME(15, 0)},
  {.name = "kawung", .recipe = {kawung, COUNT(kawung)}, .grams = 250, .due = TIME(17, 0),
   .comes_out_pale = true},
  {.name = "truntum", .recipe = {truntum, COUNT(truntum)}, .grams = 100, .due = TIME(17, 0)},
};

static batik_Workshop shop;
static batik_Moment now = TIME(7, 0);

static void say(const char *what, const char *name) {
  printf("%02d:%02d  %s %s\n", (int)(now / MINUTE / 60), (int)(now / MINUTE % 60), what, name);
}

static void give_up(batik_Refusal refusal) {
  batik_Str message = batik_message(refusal);
  fprintf(stderr, "refused: %.*s\n", (int)message.size, message.data);
  exit(1);
}

static void check(batik_NothingOrRefusal answer) {
  if (answer.kind == batik_NothingOrRefusal_failed) give_up(answer.failed);
}

static void check_added(batik_IntOrRefusal answer) {
  if (answer.kind == batik_IntOrRefusal_failed) give_up(answer.failed);
}

// Further dips aren't in the recipe above, so this asks the library how long the step takes.
static batik_Duration time_for(batik_Job job) {
  batik_ProgressOrRefusal progress = batik_Workshop_progress(&shop, job.cloth);
  if (progress.kind == batik_ProgressOrRefusal_failed) give_up(progress.failed);
  batik_Duration takes = progress.ok.steps.data[job.step].takes;
  batik_drop_Progress(&progress.ok);
  return takes;
}

static void begin(const char *what, batik_JobList jobs) {
  for (size_t i = 0; i < jobs.size; i++) {
    batik_Job job = jobs.data[i];
    if (cloths[job.cloth].is_busy) continue;
    if (job.need.kind == batik_Need_dip) check(batik_Workshop_immerse(&shop, job.cloth, now));
    say(what, cloths[job.cloth].name);
    cloths[job.cloth].is_busy = true;
    cloths[job.cloth].step = job.step;
    cloths[job.cloth].ends = now + time_for(job);
  }
}

static void begin_what_is_listed(void) {
  batik_WorkLists lists = batik_Workshop_work_lists(&shop, now);
  begin("wax", lists.wax);
  for (size_t dye = 0; dye < lists.dips.size; dye++) {
    batik_Dips dips = lists.dips.data[dye];
    begin("dip", dips.into_fresh_bath);
    for (size_t i = 0; i < dips.new_baths.size; i++) {
      say("mix a bath of", dye_names[dye]);
      check(batik_Workshop_mix_bath(&shop, (int64_t)dye, now));
      begin("dip", dips.new_baths.data[i]);
    }
  }
  begin("dry", lists.dry);
  begin("boil", lists.boil);
  batik_drop_WorkLists(&lists);
}

static void call_the_dyer(void) {
  batik_WorkLists lists = batik_Workshop_work_lists(&shop, now);
  for (size_t i = 0; i < lists.judge.size; i++) {
    int64_t cloth = lists.judge.data[i].cloth;
    if (cloths[cloth].comes_out_pale) {
      say("the dyer wants another dip for", cloths[cloth].name);
      check(batik_Workshop_add_dips(&shop, cloth, 1));
      cloths[cloth].comes_out_pale = false;
    } else {
      say("the dyer approves", cloths[cloth].name);
      check(batik_Workshop_approve_shade(&shop, cloth));
    }
  }
  batik_drop_WorkLists(&lists);
}

static void report_finished_steps(void) {
  for (size_t cloth = 0; cloth < COUNT(cloths); cloth++) {
    if (!cloths[cloth].is_busy || cloths[cloth].ends > now) continue;
    check(batik_Workshop_finish_step(&shop, (int64_t)cloth, cloths[cloth].step));
    cloths[cloth].is_busy = false;
  }
}

static void report_the_weather(void) {
  if (now != TIME(9, 40) && now != TIME(10, 45)) return;
  bool is_raining = now == TIME(9, 40);
  say("the rain", is_raining ? "begins" : "ends");
  batik_Workshop_set_raining(&shop, is_raining);
}

int main(void) {
  batik_Workshop_new(&shop);

  // The library numbers dyes and cloths from 0, so its numbers are positions in these arrays.
  for (size_t i = 0; i < COUNT(dyes); i++) check_added(batik_Workshop_add_dye(&shop, &dyes[i]));
  for (size_t i = 0; i < COUNT(cloths); i++) {
    check_added(batik_Workshop_add_cloth(&shop, cloths[i].recipe, cloths[i].grams, cloths[i].due));
  }

  for (; now <= TIME(17, 0); now += MINUTE) {
    report_the_weather();
    report_finished_steps();
    call_the_dyer();
    begin_what_is_listed();
  }

  batik_drop_Workshop(&shop);
}
