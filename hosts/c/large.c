// Plans for far more cloths than a workshop has, all of them late and ready for the same dye. That
// makes the most baths, and so the slowest lists. It then dips them all, and withdraws them. The
// arguments are the number of cloths, and how many of them fit in a bath.
#include "batik.h"

#include <assert.h>
#include <stdio.h>
#include <stdlib.h>
#include <time.h>

int main(int argc, char **argv) {
  assert(argc == 3);
  size_t count = strtoul(argv[1], NULL, 10), per_bath = strtoul(argv[2], NULL, 10);

  batik_Workshop shop;
  batik_Workshop_new(&shop);
  batik_Dye dye = {.strength = 300 * (uint32_t)per_bath, .worth_mixing = 300, .stays_fresh = 1};
  batik_IntOrRefusal added = batik_Workshop_add_dye(&shop, &dye);
  assert(added.kind == batik_IntOrRefusal_ok);

  batik_Step recipe[30];
  for (size_t i = 0; i < 30; i++) {
    recipe[i] = (batik_Step){.action = {.kind = i % 2 ? batik_Action_dry : batik_Action_dip}, .takes = 1};
  }
  for (size_t i = 0; i < count; i++) {
    added = batik_Workshop_add_cloth(&shop, (batik_StepSlice){recipe, 30}, 300, -(int64_t)(i % 97));
    assert(added.kind == batik_IntOrRefusal_ok);
  }

  clock_t start = clock();
  batik_WorkLists lists = batik_Workshop_work_lists(&shop, 0);
  printf("Planned %zu cloths in %.1f ms.\n", count, 1000.0 * (clock() - start) / CLOCKS_PER_SEC);

  batik_JobListList baths = lists.dips.data[0].new_baths;
  assert(baths.size == (count + per_bath - 1) / per_bath);
  size_t dipped = 0;
  for (size_t i = 0; i < baths.size; i++) {
    batik_NothingOrRefusal answer = batik_Workshop_mix_bath(&shop, 0, 0);
    assert(answer.kind == batik_NothingOrRefusal_ok);
    for (size_t j = 0; j < baths.data[i].size; j++, dipped++) {
      answer = batik_Workshop_immerse(&shop, baths.data[i].data[j].cloth, 0);
      assert(answer.kind == batik_NothingOrRefusal_ok);
    }
  }
  assert(dipped == count);
  batik_drop_WorkLists(&lists);

  start = clock();
  for (size_t i = 0; i < count; i++) {
    batik_NothingOrRefusal answer = batik_Workshop_withdraw(&shop, (int64_t)i, true);
    assert(answer.kind == batik_NothingOrRefusal_ok);
  }
  printf("Withdrew them in %.1f ms.\n", 1000.0 * (clock() - start) / CLOCKS_PER_SEC);

  // The last bath gets back what its own cloths took, and nothing for those of the earlier baths.
  batik_BathOrNoneOrRefusal bath = batik_Workshop_fresh_bath(&shop, 0, 0);
  assert(bath.kind == batik_BathOrNoneOrRefusal_ok && bath.ok.is_some);
  assert(bath.ok.value.strength_left == dye.strength);

  lists = batik_Workshop_work_lists(&shop, 0);
  assert(lists.soak.size == 0 && !lists.changes_at.is_some);
  batik_drop_WorkLists(&lists);
  batik_drop_Workshop(&shop);
}
